// Carries her decisions from one text to another.
import ../reading/sheet { Row }
import ./decisions { Decisions }

// How many rows above this one have the very same text.
spec fn copies_above(rows: [Row], at: Int) -> Int {
  require 0 <= at < rows.size

  rows[..at].count(row => row.text == rows[at].text)
}

// Two texts have the same row if it's spelled the same, and is the same copy of that in each.
spec fn is_same_row(from: [Row], was: Int, to: [Row], now: Int) -> Bool {
  0 <= was < from.size
    and 0 <= now < to.size
    and from[was].text == to[now].text
    and copies_above(from, was) == copies_above(to, now)
}

// When she pastes a corrected or a longer download, each decision follows its row to its new line.
// Copies of a row are matched in order, so that excluding the second never excludes the first.
pub fn carried_decisions(decisions: Decisions, from: [Row], to: [Row]) -> Decisions {
  // A decision lands only on its own row, with its verdict and its reason unchanged.
  claim every line, decision in result.by_line {
    any now in 0..to.size {
      any was in 0..from.size {
        to[now].line == line
          and is_same_row(from, was, to, now)
          and decisions.by_line.get(from[was].line) == decision
      }
    }
  }

  // None is lost while its row is still there.
  claim if to.all_distinct(row => row.line) {
    every now in 0..to.size {
      every was in 0..from.size {
        if is_same_row(from, was, to, now) {
          result.by_line.get(to[now].line) == decisions.by_line.get(from[was].line)
        }
      }
    }
  }

  sources = sources_of(from, to)
  var moved = Decisions {}
  for done, source in sources {
    invariant every line, decision in moved.by_line {
      any now in 0..done {
        to[now].line == line
          and sources[now] is some(k)
          and decisions.by_line.get(from[k].line) == decision
      }
    }

    invariant if to.all_distinct(row => row.line) {
      every now in 0..done {
        if sources[now] is some(k) {
          moved.by_line.get(to[now].line) == decisions.by_line.get(from[k].line)
        }
      }
    }

    was = source else continue
    if decisions.by_line.get(from[was].line) is some(decision) {
      moved.by_line[to[done].line] = decision
    }
  }

  moved
}

// A download that only adds rows at the end keeps every decision, and gives none to the new rows.
pub proof fn longer_download_changes_nothing(decisions: Decisions, from: [Row], to: [Row]) {
  require from.size <= to.size, to.all_distinct(row => row.line)
  require every at, row in from { to[at].text == row.text }

  claim every at, row in to {
    carried_decisions(decisions, from, to).by_line.get(row.line)
      == if at < from.size { decisions.by_line.get(from[at].line) } else { none }
  }

  prove every now in from.size..to.size {
    every was in 0..from.size { not is_same_row(from, was, to, now) }
  } by {
    later_copy_has_more_above(to, was, now)
  }
}

proof fn later_copy_has_more_above(rows: [Row], earlier: Int, later: Int) {
  require 0 <= earlier < later < rows.size
  claim if rows[earlier].text == rows[later].text {
    copies_above(rows, earlier) < copies_above(rows, later)
  }
}

// Where each new row was among the old ones, if it was there.
fn sources_of(from: [Row], to: [Row]) -> List<Int?> {
  claim result.size == to.size
  claim every now, source in result {
    every was: Int { (source == was) == is_same_row(from, was, to, now) }
  }

  places = places_by_text(from)
  var seen = Map<Text, Int>(), sources = List<Int?>()
  for at, row in to {
    invariant every text: Text {
      (seen.get(text) else 0) == to[..at].count(it => it.text == text)
    }

    invariant sources.size == at
    invariant every now, source in sources {
      source == places.get(to[now].text)?.get(copies_above(to, now))
    }

    edit copies = seen.get_or_insert(row.text, 0)
    sources.push(places.get(row.text)?.get(copies))
    copies += 1
  }

  sources
}

// Where the copies of each row are, in order.
fn places_by_text(rows: [Row]) -> Map<Text, List<Int>> {
  claim lists_copies(result, rows, rows.size)

  var places = Map<Text, List<Int>>()
  for at, row in rows {
    invariant every text: Text {
      (places.get(text)?.size else 0) == rows[..at].count(it => it.text == text)
    }

    invariant lists_copies(places, rows, at)

    places.get_or_insert(row.text, []).push(at)
  }

  places
}

// Each of the first `count` rows is listed under its text, and nothing else is.
spec fn lists_copies(places: Map<Text, List<Int>>, rows: [Row], count: Int) -> Bool {
  require count <= rows.size

  (every at in 0..count { places.get(rows[at].text)?.get(copies_above(rows, at)) == at })
    and every text, listed in places {
      every number, at in listed {
        0 <= at < count and rows[at].text == text and copies_above(rows, at) == number
      }
    }
}
