import ../rules/marks { Limits, mark }
import ../rules/walks { timed }
import ./frame { Canvas }

// Line 3 is a leap, and a silence comes before line 5. Each fix is drawn at its line across.
fn drawn(decisions: Decisions) -> Paths {
  track = mark(timed([(0, 0.0), (1, 1.0), (2, 30.0), (3, 2.0), (50, 3.0)]), Limits {})
  frame = Frame {
    canvas: Canvas { width: 0.0, height: 0.0 },
    east: 0.0,
    north: 0.0,
    meters_a_pixel: 1.0,
  }

  paths_of(track, track.map(marked => Point { x: marked.fix.line, y: 0 }), decisions, frame)
}

fn lines_in(path: Str) -> Text { path.replace(".00 0.00", "") }

test "each step is drawn once, in the way that suits it" {
  paths = drawn(Decisions {})
  expect lines_in(paths.steps) == "M1L2"
  expect lines_in(paths.doubtful_steps) == "M2L3M3L4"
  expect lines_in(paths.silent_steps) == "M4L5"
}

test "the track closes up over an excluded fix" {
  var decisions = Decisions {}
  decisions.decide(3, :exclude, "")
  paths = drawn(decisions)
  expect lines_in(paths.steps) == "M1L2M2L4" and paths.doubtful_steps.is_empty()
  expect lines_in(paths.dots) == "M1h0M2h0M4h0M5h0" and lines_in(paths.excluded_dots) == "M3h0"
}
