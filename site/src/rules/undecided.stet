// The doubtful fixes that she hasn't decided about, and which of them "Exclude undecided" takes.
import ./decisions { Decisions }
import ./marks { Dop, Marked, excess_dop }

// The doubtful fixes that await a decision.
pub fn open_doubts(track: [Marked], decisions: Decisions) -> List<Marked> {
  // Stillness, like any other notice, isn't enough. Nor is a decision of hers ever overruled.
  claim every marked in result {
    marked.doubt is not none and not decisions.by_line.has(marked.fix.line)
  }

  // None is missed, and none is there twice.
  claim identical(
    result,
    track.filter(it => it.doubt is not none and not decisions.by_line.has(it.fix.line)),
  )

  claim if track.all_distinct(it => it.fix.line) { result.all_distinct(it => it.fix.line) }

  track.filter(it => it.doubt is not none and decisions.verdict(it.fix.line) is none)
}

// Why a repeat is left for her. Its twin is the fix that stands for its time.
pub type WhyLeft = twin_is_excluded(line: Int) | twin_has_high_dop(line: Int)

// What "Exclude undecided" would take, and the repeats that it would leave, by their lines.
pub data Proposal { taken: List<Marked>, left: Map<Int, WhyLeft> }

spec fn is_mere_repeat(marked: Marked, highest_dop: Dop?) -> Bool {
  marked.doubt is some(:repeat(_, _)) and excess_dop(marked.fix, highest_dop) is none
}

// The fix that stands for this time is a High DOP or is excluded, and isn't a leap.
spec fn is_time_at_risk(time: Moment, track: [Marked], decisions: Decisions) -> Bool {
  every it in track {
    if it.fix.time == time and it.doubt is not some(:repeat(_, _)) {
      it.doubt is not some(:leap(_))
        and (it.doubt is some(:high_dop(_)) or decisions.excludes(it.fix.line))
    }
  }
}

// The reason names this repeat's own twin, and what it says of that fix is so.
spec fn is_true_of(why: WhyLeft, repeat: Marked, track: [Marked], decisions: Decisions) -> Bool {
  some(:repeat(twin, _)) = repeat.doubt else return false
  if decisions.excludes(twin) { return why == :twin_is_excluded(twin) }
  why == :twin_has_high_dop(twin) and every it in track {
    if it.fix.line == twin
        and it.fix.time == repeat.fix.time
        and it.doubt is not some(:repeat(_, _)) {
      it.doubt is some(:high_dop(_))
    }
  }
}

// The page offers to exclude those that are taken all at once, and never proposes any others.
pub fn proposal_of(track: [Marked], decisions: Decisions, highest_dop: Dop?) -> Proposal {
  // They're all the open doubts, except the repeats that may be the best fix left at their time.
  claim identical(result.taken, open_doubts(track, decisions).filter(it => {
    not (is_mere_repeat(it, highest_dop) and is_time_at_risk(it.fix.time, track, decisions))
  }))

  claim if track.all_distinct(it => it.fix.line) { result.taken.all_distinct(it => it.fix.line) }

  // Each of those repeats has a reason for being left, and no other fix has one.
  claim every it in open_doubts(track, decisions) {
    if is_mere_repeat(it, highest_dop) and is_time_at_risk(it.fix.time, track, decisions) {
      result.left.has(it.fix.line)
    }
  }

  claim every line, why in result.left {
    any it in open_doubts(track, decisions) {
      it.fix.line == line
        and is_mere_repeat(it, highest_dop)
        and is_time_at_risk(it.fix.time, track, decisions)
        and is_true_of(why, it, track, decisions)
    }
  }

  settled = Set.of(track.filter(it => settles_its_time(it, decisions)).map(it => it.fix.time))
  prove every time: Moment {
    settled.has(time) == not is_time_at_risk(time, track, decisions)
  }

  open = open_doubts(track, decisions)
  var left = Map<Int, WhyLeft>()
  for marked in open {
    if why_left(marked, settled, decisions, highest_dop) is some(why) {
      left[marked.fix.line] = why
    }
  }

  Proposal { taken: open.filter(it => why_left(it, settled, decisions, highest_dop) is none), left }
}

// `settled` has the times whose repeats can go. At any other, the twin is excluded or a High DOP.
fn why_left(
  marked: Marked,
  settled: Set<Moment>,
  decisions: Decisions,
  highest_dop: Dop?,
) -> WhyLeft? {
  some(:repeat(twin, _)) = marked.doubt else return none
  if excess_dop(marked.fix, highest_dop) is not none or settled.has(marked.fix.time) { return none }
  if decisions.excludes(twin) { :twin_is_excluded(twin) } else { :twin_has_high_dop(twin) }
}

// A repeat fits the track no better than the fix that stands for it, so a leap's can go with it.
fn settles_its_time(marked: Marked, decisions: Decisions) -> Bool {
  match marked.doubt {
    none => not decisions.excludes(marked.fix.line)
    some(:leap(_)) => true
    some(:repeat(_, _) | :high_dop(_)) => false
  }
}

// "Exclude undecided" never takes the last fix at a time merely for being a repeat, unless it
// repeats a leap. Some other fix at that time is still kept afterwards.
pub proof fn no_time_is_lost(track: [Marked], decisions: Decisions, highest_dop: Dop?) {
  require track.all_distinct(it => it.fix.line)

  spec taken = proposal_of(track, decisions, highest_dop).taken
  claim every marked in taken {
    if is_mere_repeat(marked, highest_dop) {
      any twin in track {
        twin.fix.time == marked.fix.time
          and (twin.doubt is some(:leap(_))
            or (not decisions.excludes(twin.fix.line)
              and every it in taken { it.fix.line != twin.fix.line }))
      }
    }
  }
}
