// Why a journal can be played again.
part of game

// A game that has ended has no later years.
proof fn stays_ended(entries: [Entry], year: Int, later: Int) {
  decreases max(later - year, 0)
  claim if played(entries, year) is some(now) and has_ended(now.forest) and later > year {
    played(entries, later) is none
  }

  if later > year + 1 { stays_ended(entries, year, later - 1) }
}

// In a journal that can be played, each entry's year is reached, and its deed is then allowed.
proof fn passes_each_deed(entries: [Entry], year: Int, at: Int) {
  require 0 <= at < entries.size
  decreases entries.size + max(year, 0)
  claim if played(entries, year) is not none {
    played(entries[..at], entries[at].year) is some(before)
      and after_deed(before.forest, entries[at].deed) is not none
  }

  if played(entries, year) is none { return }
  if entries[entries.size - 1].year < year {
    passes_each_deed(entries, year - 1, at)
  } else if at < entries.size - 1 {
    passes_each_deed(entries[..entries.size - 1], year, at)
  }
}

// A journal that can be played can be stopped at the start of any of its years.
proof fn passes_each_year(entries: [Entry], year: Int, back: Int) {
  require 1 <= back <= year and played(entries, year) is not none
  decreases entries.size + year
  claim played(entries, year) is some(now)
    and played(entries.filter(entry => entry.year < back), back) is some(earlier)
    and earlier.history == now.history[..back]

  if entries.last() is some(last) and last.year == year {
    passes_each_year(entries[..entries.size - 1], year, back)
  } else if back < year {
    passes_each_year(entries, year - 1, back)
  } else {
    // Every entry is from an earlier year, so none is left out.
    filter_all(entries, entry => entry.year < back)
  }
}
