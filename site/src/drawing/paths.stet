// The map's lines, as SVG paths. Each kind is one path, so a long track is still a few elements.
import ../rules/decisions { Decisions }
import ../rules/marks { Marked }
import ../rules/outline { Point }
import ./frame { Frame }

// Past this many, dots would only blacken the track.
const most_dots = 2000

pub data Paths {
  steps: Text = "",
  doubtful_steps: Text = "",  // To or from a doubtful fix that awaits a decision.
  silent_steps: Text = "",
  dots: Text = "",
  excluded_dots: Text = "",
}

pub fn paths_of(track: [Marked], points: [Point], decisions: Decisions, frame: Frame) -> Paths {
  var paths = Paths {}, previous = "", was_open = false, is_silent = false
  for i, marked in track {
    here = frame.pixel(points[i]).written()
    verdict = decisions.verdict(marked.fix.line)
    is_silent = is_silent or marked.notices.any(notice => notice is :silence(_))
    if verdict == :exclude {
      paths.excluded_dots.add("M{here}h0")
      continue
    }

    is_open = marked.doubt is not none and verdict is none
    if not previous.is_empty() {
      paths.add_step("M{previous}L{here}", is_open or was_open, is_silent)
    }

    if track.size <= most_dots { paths.dots.add("M{here}h0") }
    (previous, was_open, is_silent) = (here, is_open, false)
  }

  paths
}

fn Paths.add_step(edit self, step: Str, is_doubtful: Bool, is_silent: Bool) {
  if is_doubtful {
    @doubtful_steps.add(step)
  } else if is_silent {
    @silent_steps.add(step)
  } else {
    @steps.add(step)
  }
}

pub fn outline_path(outline: [Point], frame: Frame) -> Text {
  if outline.is_empty() { return "" }
  "M{outline.map(corner => frame.pixel(corner).written()).join("L")}Z"
}
