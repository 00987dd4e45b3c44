// What the page knows: the pasted text, the limits and the decisions. All else follows from those.
import ./reading/guess { guess_layout }
import ./reading/sheet { read_sheet }
import ./rules/decisions { Decisions, open_doubts }
import ./rules/marks { Limits, mark }
import ./rules/outline { outline_of }
import ./rules/projection { flatten }
import ./rules/survey { outlines_of }
import ./sample

pub var limits = Limits {}
pub var decided = Decisions {}

pub live sheet = read_sheet(sample.text, guess_layout(sample.text))
pub live fixes = @sheet.track()
pub live points = flatten(@fixes.map(fix => fix.place))
pub live pasted_outline = outline_of(@points)
pub live track = mark(@fixes, @limits)
pub live outlines = outlines_of(@track, @points, @decided)
pub live open = open_doubts(@track, @decided)
