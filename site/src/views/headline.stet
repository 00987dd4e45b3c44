// Says in one sentence what the doubtful fixes do to the range.
import ../formats
import ../rules/deployment { Side }
import ../rules/outline { area_of }
import ../session

pub view Headline() {
  <hgroup class="headline">
    <h1>
      if session.is_none_inside {
        "No fix is inside the deployment"
      } else {
        {
          sentence(
            session.open.size,
            area_of(session.outlines.settled),
            area_of(session.outlines.current),
            session.pasted_area,
          )
        }
      }
    </h1>
    if not session.readable.is_empty() {
      <p>
        if session.is_sample { <strong>"An invented lynx, to try things on. "</strong> }
        if session.fixes.first() is some(first) and session.fixes.last() is some(last) {
          "{session.fixes.size.with_noun("fix", "fixes")} from {formats.day_and_year(first.time)} "
          "to {formats.day_and_year(last.time)}. "
        }
        if session.deployment.is_set() {
          "{count_on(:before).with_noun("fix falls", "fixes fall")} before the deployment, "
          "and {count_on(:after).with_commas()} after. "
        }
        "Times are UTC."
        if session.tally.unreadable > 0 {
          " {session.tally.unreadable.with_noun("row", "rows")} couldn’t be read."
        }
      </p>
    }
    if session.is_unsaved {
      <p role="alert">
        <strong>"This browser couldn’t save your work, so copy it out before you leave."</strong>
      </p>
    }
  </hgroup>
}

fn count_on(side: Side) -> Int {
  session.readable.count(fix => session.deployment.side_of(fix.time) == side)
}

fn sentence(open: Int, settled: F64, current: F64, pasted: F64) -> Text {
  now = formats.area(current)
  if open == 0 {
    // With a deployment, the two are measured on different maps, and rounding can tip either way.
    change = if pasted < current or formats.area(pasted) == now {
      ""
    } else {
      ", down from {formats.area_number(pasted)} as pasted"
    }

    return "This range covers {now}{change}"
  }

  fixes = open.with_noun("doubtful fix", "doubtful fixes")
  if formats.area(settled) == now { return "This range covers {now}, with or without {fixes}" }
  verb = if open == 1 { "stretches" } else { "stretch" }
  "{fixes} {verb} this range from {formats.area_number(settled)} to {now}"
}
