// A whole game that earns every honor. It was found by a separate program, written from the same
// rules in another language, and the figures below are that program's.
import ./brood { Cycle }
import ./forest { Site }
import ./game { Deed, Entry, Game, Journal }
import ./grove { Share }
import ./helpers { game_of }
import ./honors
import ./ledger { ledger_of }
import ./outlook

// Each is "year:plant:grove" or "year:share:cycle:from:to", with a grove's initial for its name.
const moves = """
  1:plant:D 1:plant:F 1:half:5:B:A 7:half:7:A:E 7:all:7:A:B 11:all:9:A:C 11:half:5:B:C
  13:half:4:E:C 14:half:7:B:D 16:all:8:A:D 20:half:9:C:D 21:all:11:E:F 21:half:11:F:D
  21:all:12:B:F 29:all:13:C:F 32:all:19:D:B 33:half:12:F:E 35:all:7:D:A 35:all:10:D:E 42:all:7:A:D
  45:all:4:E:D 51:all:14:B:F 56:all:17:D:A 56:all:8:D:C 61:all:5:B:C 68:all:13:F:B 68:half:13:B:C
  68:half:13:C:A 76:half:5:C:D 81:all:8:C:E 89:all:8:E:B 90:plant:E 90:all:17:A:F 94:all:13:B:C
  98:half:11:F:A 101:all:5:D:E 107:half:17:F:E 107:half:17:E:A 109:half:11:A:B 120:all:11:F:C
  120:half:11:A:E 130:plant:A 141:all:5:E:A 142:half:11:B:D 142:half:11:B:F 145:all:8:B:F
  146:all:13:C:D 146:all:18:A:C 153:all:3:F:D 156:all:5:A:C 159:all:13:D:A 159:all:16:D:E
  159:half:10:D:F 164:all:11:C:A 165:plant:B 171:all:5:C:B 171:half:5:B:D 175:all:17:F:E
  177:all:8:F:B 192:all:17:E:B 193:half:8:B:E 197:all:11:A:E 200:plant:C 201:all:13:B:E
  201:all:5:B:C 209:all:9:B:F 221:plant:F 224:all:13:A:B 240:plant:D 241:all:19:E:D 251:all:5:C:A
  252:all:11:E:C 263:half:13:B:A 276:all:8:A:D 276:all:18:A:D 276:all:13:B:C 285:all:11:C:B
  310:plant:E 311:all:17:B:E 340:all:11:B:C 350:plant:A 354:all:13:C:A 373:all:11:C:D 385:plant:B
  406:all:11:D:A 412:all:19:D:B 420:plant:C 441:plant:F 480:plant:D 481:all:17:E:B 497:all:13:A:C
  516:all:11:A:D 530:plant:E 532:all:17:B:E 564:all:19:B:D 570:plant:A 588:all:13:C:A 605:plant:B
  615:all:11:D:A 640:plant:C 640:all:13:A:B 659:all:19:D:A 680:plant:F 702:all:17:E:B
  718:all:13:B:C 720:plant:D 735:all:19:A:B 736:all:11:A:B 760:plant:E 773:all:19:B:C
  780:all:11:B:D 787:all:17:B:C 800:plant:A 809:all:13:C:A 811:all:19:C:A 821:all:17:C:A
  835:all:13:A:D 840:plant:B 855:all:17:A:B 880:plant:C 890:all:11:D:A 900:all:13:D:B 920:plant:F
  939:all:13:B:C 960:plant:D 963:all:19:A:B 967:all:11:A:B
  """

pub fn long_game_until(year: Int) -> Journal {
  Journal { year: 1000, entries: entries_of(moves) }.turned_back_to(year)
}

pub fn long_game_in(year: Int) -> Game { game_of(long_game_until(year)) }

// Reads moves that are written as those above are.
pub fn entries_of(written: Str) -> List<Entry> { written.words().list().map(entry_of) }

fn entry_of(move: Str) -> Entry {
  parts = move.split(':').list()
  deed: Deed = match parts {
    [_, "plant", site] => :plant(site_of(site))
    [_, share, cycle, from, to] => :carry(
      site_of(from),
      site_of(to),
      Cycle(cycle.to_int() else panic("no cycle")),
      Share.from_name(share) else panic("no share"),
    )
    else => panic("not a move")
  }

  Entry { year: parts[0].to_int() else panic("no year"), deed }
}

fn site_of(initial: Str) -> Site { Site(Int(initial[0] - 'A')) }

test "a thousand years end with the very birds and broods that the other program found" {
  game = long_game_in(1000)
  expect game.is_over() and not game.forest.is_silent()
  expect game.forest.groves.map(grove => Int(grove.birds)) == [123, 345, 49, 40, 40, 40]
  expect game.forest.groves.flat_map(
    grove => grove.broods.map(brood => (Int(brood.cycle), brood.laid, Int(brood.count)))
  ) == [(19, 982, 40000), (17, 991, 40000), (11, 1000, 40000), (13, 991, 40000)]
  expect ledger_of(game).map(lineage => (Int(lineage.cycle), lineage.swarms)) == [
    (2, 7), (3, 18), (4, 24), (5, 89), (6, 4), (7, 15), (8, 43), (9, 11), (10, 7), (11, 108),
    (12, 8), (13, 86), (14, 3), (15, 1), (16, 9), (17, 59), (18, 9), (19, 42),
  ]
}

test "every honor can be earned" {
  game = long_game_in(1000)
  standings = honors.standings(game, [])
  expect standings.all(standing => standing.is_earned)
  expect standings.filter_map(standing => standing.year)
    == [28, 1, 1, 65, 55, 107, 298, 298, 107, 1000]
}

test "the thousand summers are on course only if eggs are foreseen that outlast them" {
  game = long_game_in(981)
  expect honors.standings(game, []).last()?.year is none
  expect honors.standings(game, outlook.forecast(game.forest)).last()?.year == 1000
}
