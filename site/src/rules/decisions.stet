// What the biologist has decided, and so what becomes of each row. Decisions are kept beside the
// pasted text, by line, and never change it.
import json { Json }
import ../reading/sheet { Row }
import ./deployment { Deployment }
import ./marks { Dop, Marked, excess_dop }

pub type Verdict = keep | exclude
pub Verdict is Json

// `finding` is how the fix was marked when she decided, which a new top speed may later change.
// `reason` is in her own words.
pub data Decision { verdict: Verdict, finding: Text = "", reason: Text = "" }
pub Decision is Json

pub data Decisions { by_line: Map<Int, Decision> = Map() }
pub Decisions is Json

pub fn Decisions.verdict(self, line: Int) -> Verdict? { @by_line.get(line)?.verdict }

pub fn Decisions.excludes(self, line: Int) -> Bool { @verdict(line) == :exclude }

pub fn Decisions.has_reason(self, line: Int) -> Bool {
  @by_line.get(line) is some(decision) and not decision.reason.is_blank()
}

spec fn Decisions.differs_only_at(self, line: Int, before: Decisions) -> Bool {
  every other: Int {
    other == line or @by_line.get(other) == before.by_line.get(other)
  }
}

// A reason that she gave for the opposite verdict would be misleading, so it doesn't carry over.
pub fn Decisions.decide(edit self, line: Int, verdict: Verdict, finding: Str) {
  claim @verdict(line) == verdict
  claim @differs_only_at(line, old self)
  claim if old @verdict(line) == verdict {
    identical(self, old self)
  } else {
    @by_line.get(line)?.reason == ""
  }

  if @verdict(line) != verdict { @by_line[line] = Decision { verdict, finding } }
}

pub fn Decisions.reopen(edit self, line: Int) {
  claim not @by_line.has(line)
  claim @differs_only_at(line, old self)

  _ = @by_line.swap_remove(line)
}

pub fn Decisions.explain(edit self, line: Int, reason: Str) {
  claim @verdict(line) == old @verdict(line)
  claim if @by_line.get(line) is some(explained) { explained.reason == reason }
  claim @differs_only_at(line, old self)

  if edit @by_line.get(line) is some(decision) { decision.reason = reason }
}

// Takes back the change from `before` to `after`, unless she has since decided something else. Just
// pressing her old verdict again doesn't count, since that doesn't bring back its reason.
pub fn Decisions.undo(edit self, line: Int, before: Decisions, after: Decisions) {
  spec is_untouched = old @by_line.get(line) == after.by_line.get(line)
  claim if is_untouched { @by_line.get(line) == before.by_line.get(line) }
  claim @differs_only_at(line, old self)

  // It never erases a reason that she has written since, or overrules a later verdict.
  claim if not is_untouched and old @has_reason(line) { identical(self, old self) }
  claim if not is_untouched { @verdict(line) == old @verdict(line) }

  is_pressed_again = @verdict(line) == before.verdict(line) and not @has_reason(line)
  if @by_line.get(line) != after.by_line.get(line) and not is_pressed_again { return }
  if before.by_line.get(line) is some(decision) { @by_line[line] = decision } else { @reopen(line) }
}

// The doubtful fixes that await a decision.
pub fn open_doubts(track: [Marked], decisions: Decisions) -> List<Marked> {
  // Stillness, like any other notice, isn't enough. Nor is a decision of hers ever overruled.
  claim every marked in result {
    marked.doubt is not none and not decisions.by_line.has(marked.fix.line)
  }

  // None is missed, and none is there twice.
  claim identical(
    result,
    track.filter(it => it.doubt is not none and not decisions.by_line.has(it.fix.line)),
  )

  claim if track.all_distinct(it => it.fix.line) { result.all_distinct(it => it.fix.line) }

  track.filter(it => it.doubt is not none and decisions.verdict(it.fix.line) is none)
}

spec fn is_mere_repeat(marked: Marked, highest_dop: Dop?) -> Bool {
  marked.doubt is some(:repeat(_, _)) and excess_dop(marked.fix, highest_dop) is none
}

// The fix that stands for this time is a High DOP or is excluded, and isn't a leap.
spec fn is_time_at_risk(time: Moment, track: [Marked], decisions: Decisions) -> Bool {
  every it in track {
    if it.fix.time == time and it.doubt is not some(:repeat(_, _)) {
      it.doubt is not some(:leap(_))
        and (it.doubt is some(:high_dop(_)) or decisions.excludes(it.fix.line))
    }
  }
}

// The page offers to exclude these all at once, and never proposes any others.
pub fn excludable_doubts(track: [Marked], decisions: Decisions, highest_dop: Dop?) -> List<Marked> {
  // They're all the open doubts, except the repeats that may be the best fix left at their time.
  claim identical(result, open_doubts(track, decisions).filter(it => {
    not (is_mere_repeat(it, highest_dop) and is_time_at_risk(it.fix.time, track, decisions))
  }))

  claim if track.all_distinct(it => it.fix.line) { result.all_distinct(it => it.fix.line) }

  settled = Set.of(track.filter(it => settles_its_time(it, decisions)).map(it => it.fix.time))
  prove every time: Moment {
    settled.has(time) == not is_time_at_risk(time, track, decisions)
  }

  open_doubts(track, decisions).filter(it => {
    it.doubt is not some(:repeat(_, _))
      or excess_dop(it.fix, highest_dop) is not none
      or settled.has(it.fix.time)
  })
}

// A repeat fits the track no better than the fix that stands for it, so a leap's can go with it.
fn settles_its_time(marked: Marked, decisions: Decisions) -> Bool {
  match marked.doubt {
    none => not decisions.excludes(marked.fix.line)
    some(:leap(_)) => true
    some(:repeat(_, _) | :high_dop(_)) => false
  }
}

// "Exclude undecided" never takes the last fix at a time merely for being a repeat, unless it
// repeats a leap. Some other fix at that time is still kept afterwards.
pub proof fn no_time_is_lost(track: [Marked], decisions: Decisions, highest_dop: Dop?) {
  require track.all_distinct(it => it.fix.line)

  spec taken = excludable_doubts(track, decisions, highest_dop)
  claim every marked in taken {
    if is_mere_repeat(marked, highest_dop) {
      any twin in track {
        twin.fix.time == marked.fix.time
          and (twin.doubt is some(:leap(_))
            or (not decisions.excludes(twin.fix.line)
              and every it in taken { it.fix.line != twin.fix.line }))
      }
    }
  }
}

pub type Fate = kept | excluded | unreadable

pub fn fate_of(row: Row, decisions: Decisions, deployment: Deployment) -> Fate {
  claim (result == :unreadable) == (row.reading is :unreadable(_))

  // No mark excludes a fix. Only a decision does, or the deployment.
  claim (result == :excluded)
    == (row.reading is :fix(fix)
      and (decisions.by_line.get(row.line)?.verdict == :exclude
        or deployment.side_of(fix.time) != :inside))

  match row.reading {
    :unreadable(_) => :unreadable
    :fix(fix) if deployment.side_of(fix.time) != :inside => :excluded
    :fix(_) => if decisions.excludes(row.line) { :excluded } else { :kept }
  }
}

pub data Tally { kept: Int = 0, excluded: Int = 0, unreadable: Int = 0 }

pub fn tally_of(rows: [Row], decisions: Decisions, deployment: Deployment) -> Tally {
  claim result.kept + result.excluded + result.unreadable == rows.size
  claim result.kept == rows.count(row => fate_of(row, decisions, deployment) == :kept)
  claim result.excluded == rows.count(row => fate_of(row, decisions, deployment) == :excluded)

  var tally = Tally {}
  for row in rows {
    match fate_of(row, decisions, deployment) {
      :kept => tally.kept += 1
      :excluded => tally.excluded += 1
      :unreadable => tally.unreadable += 1
    }
  }

  tally
}

// How many rows above this one have the very same text.
spec fn copies_above(rows: [Row], at: Int) -> Int {
  require 0 <= at < rows.size

  rows[..at].count(row => row.text == rows[at].text)
}

// Two texts have the same row if it's spelled the same, and is the same copy of that in each.
spec fn is_same_row(from: [Row], was: Int, to: [Row], now: Int) -> Bool {
  0 <= was < from.size
    and 0 <= now < to.size
    and from[was].text == to[now].text
    and copies_above(from, was) == copies_above(to, now)
}

// When she pastes a corrected or a longer download, each decision follows its row to its new line.
// Copies of a row are matched in order, so that excluding the second never excludes the first.
pub fn Decisions.carried(self, from: [Row], to: [Row]) -> Decisions {
  // A decision lands only on its own row, with its verdict and its reason unchanged.
  claim every line, decision in result.by_line {
    any now in 0..to.size {
      any was in 0..from.size {
        to[now].line == line
          and is_same_row(from, was, to, now)
          and @by_line.get(from[was].line) == decision
      }
    }
  }

  // None is lost while its row is still there.
  claim if to.all_distinct(row => row.line) {
    every now in 0..to.size {
      every was in 0..from.size {
        if is_same_row(from, was, to, now) {
          result.by_line.get(to[now].line) == @by_line.get(from[was].line)
        }
      }
    }
  }

  sources = sources_of(from, to)
  var moved = Decisions {}
  for done, source in sources {
    invariant every line, decision in moved.by_line {
      any now in 0..done {
        to[now].line == line and sources[now] is some(k) and @by_line.get(from[k].line) == decision
      }
    }

    invariant if to.all_distinct(row => row.line) {
      every now in 0..done {
        if sources[now] is some(k) {
          moved.by_line.get(to[now].line) == @by_line.get(from[k].line)
        }
      }
    }

    was = source else continue
    if @by_line.get(from[was].line) is some(decision) { moved.by_line[to[done].line] = decision }
  }

  moved
}

// A download that only adds rows at the end keeps every decision, and gives none to the new rows.
pub proof fn longer_download_changes_nothing(decisions: Decisions, from: [Row], to: [Row]) {
  require from.size <= to.size, to.all_distinct(row => row.line)
  require every at, row in from { to[at].text == row.text }

  claim every at, row in to {
    decisions.carried(from, to).by_line.get(row.line)
      == if at < from.size { decisions.by_line.get(from[at].line) } else { none }
  }

  prove every now in from.size..to.size {
    every was in 0..from.size { not is_same_row(from, was, to, now) }
  } by {
    later_copy_has_more_above(to, was, now)
  }
}

proof fn later_copy_has_more_above(rows: [Row], earlier: Int, later: Int) {
  require 0 <= earlier < later < rows.size
  claim if rows[earlier].text == rows[later].text {
    copies_above(rows, earlier) < copies_above(rows, later)
  }
}

// Where each new row was among the old ones, if it was there.
fn sources_of(from: [Row], to: [Row]) -> List<Int?> {
  claim result.size == to.size
  claim every now, source in result {
    every was: Int { (source == was) == is_same_row(from, was, to, now) }
  }

  places = places_by_text(from)
  var seen = Map<Text, Int>(), sources = List<Int?>()
  for at, row in to {
    invariant every text: Text {
      (seen.get(text) else 0) == to[..at].count(it => it.text == text)
    }

    invariant sources.size == at
    invariant every now, source in sources {
      source == places.get(to[now].text)?.get(copies_above(to, now))
    }

    edit copies = seen.get_or_insert(row.text, 0)
    sources.push(places.get(row.text)?.get(copies))
    copies += 1
  }

  sources
}

// Where the copies of each row are, in order.
fn places_by_text(rows: [Row]) -> Map<Text, List<Int>> {
  claim lists_copies(result, rows, rows.size)

  var places = Map<Text, List<Int>>()
  for at, row in rows {
    invariant every text: Text {
      (places.get(text)?.size else 0) == rows[..at].count(it => it.text == text)
    }

    invariant lists_copies(places, rows, at)

    places.get_or_insert(row.text, []).push(at)
  }

  places
}

// Each of the first `count` rows is listed under its text, and nothing else is.
spec fn lists_copies(places: Map<Text, List<Int>>, rows: [Row], count: Int) -> Bool {
  require count <= rows.size

  (every at in 0..count { places.get(rows[at].text)?.get(copies_above(rows, at)) == at })
    and every text, listed in places {
      every number, at in listed {
        0 <= at < count and rows[at].text == text and copies_above(rows, at) == number
      }
    }
}
