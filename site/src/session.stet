// What the page knows: the pasted text, the limits and the decisions. All else follows from those.
import ./reading/guess { guess_layout }
import ./reading/sheet { Layout, read_sheet }
import ./rules/decisions { Decisions, Verdict, open_doubts }
import ./rules/events { events_of }
import ./rules/marks { Limits, mark }
import ./rules/outline { outline_of }
import ./rules/projection { flatten }
import ./rules/survey { outlines_of, rank }
import ./sample
import ./wording { finding }

pub data Source { text: Text, layout: Layout }

pub const sample_source = Source { text: sample.text, layout: guess_layout(sample.text) }

pub var source = sample_source
pub var limits = Limits {}
pub var decided = Decisions {}

pub live is_sample = @source.text == sample.text
pub live sheet = read_sheet(@source.text, @source.layout)
pub live fixes = @sheet.track()
pub live points = flatten(@fixes.map(fix => fix.place))
pub live pasted_outline = outline_of(@points)
pub live track = mark(@fixes, @limits)
pub live outlines = outlines_of(@track, @points, @decided)
pub live open = open_doubts(@track, @decided)
pub live ranking = rank(@track, @points, @outlines.sound)
pub live noticed = events_of(@track)

// Where each line's fix is in the track.
pub live positions = Map.of(List.filled_by(@fixes.size, i => i), i => (@fixes[i].line, i))

// Lines that are unreadable are passed over.
pub fn decide(lines: [Int], verdict: Verdict) {
  for line in lines {
    position = @positions.get(line) else continue
    @decided.decide(line, verdict, finding(@track[position]))
  }
}

pub fn reopen(lines: [Int]) {
  for line in lines { @decided.reopen(line) }
}

pub fn explain(line: Int, reason: Str) { @decided.explain(line, reason) }

pub fn set_limits(chosen: Limits) { @limits = chosen }

// `carried` has the decisions that still apply, by their lines in the new text.
pub fn load(next: Source, carried: Decisions) {
  @source = next
  @decided = carried
}
