// Why a plan can be tried on one grove alone.
part of plans

// In a game whose only further move is the carry, its wood has the summers that it has by itself.
proof fn goes_on_with(now: Game, carry: Carry, year: Int) {
  spec entries = now.entries + [Entry { year: carry.year, deed: carry.deed() }]

  require now.forest.year <= carry.year <= year and played(entries, year) is not none
  decreases year - carry.year

  claim played(entries, year) is some(later)
    and left_alone(now.forest, carry.year - now.forest.year) is some(then)
    and after_deed(then, carry.deed()) is some(moved)
    and later.forest.groves.size == 6
    and later.history.size == year
    and grove_after(moved.groves[carry.to], year - carry.year) == later.forest.groves[carry.to]
    and every past in carry.year + 1..=year {
      later.history[past - 1].summers.size == 6
        and summer_with(now.forest, carry, past) == later.history[past - 1].summers[carry.to]
    }

  if year > carry.year {
    goes_on_with(now, carry, year - 1)
  } else {
    prove entries[..entries.size - 1] == now.entries
    outlook.goes_on_alone(now, year)
  }
}
