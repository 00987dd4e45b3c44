// What the page knows: the pasted text, the limits, the deployment and the decisions. All else
// follows from those.
import json { Json }
import page
import storage
import ./ledger { ledger_of }
import ./older_work { repaired_decisions, repaired_layout }
import ./reading/guess { guess_layout }
import ./reading/heading { with_heading }
import ./reading/sheet { Layout, read_sheet }
import ./rules/decisions { Decisions, Verdict }
import ./rules/deployment { Deployment, unbounded }
import ./rules/events { events_of }
import ./rules/fates { tally_of }
import ./rules/marks { Limits, mark }
import ./rules/outline { area_of, outline_of }
import ./rules/projection { flatten, flatten_beside }
import ./rules/survey { outlines_of, rank }
import ./rules/undecided { open_doubts, proposal_of }
import ./sample
import ./wording { lasting_finding }

pub data Source { text: Text, layout: Layout }
pub Source is Json

// The text is saved apart from the decisions, so that typing a reason doesn't rewrite megabytes.
// Either save can fail alone, so an id stops decisions and the deployment from ever being applied
// to other text.
data SavedSource {
  id: Text,
  source: Source,
  is_glued: Bool = true,  // Older work counts its columns in another way. See older_work.stet.
}

SavedSource is Json

fn SavedSource.mended(self) -> Source {
  layout = repaired_layout(@source.text, @source.layout, @is_glued)
  Source { text: @source.text, layout: with_heading(@source.text, layout) }
}

data SavedDecisions {
  source_id: Text = "",
  decisions: Decisions = Decisions {},
  deployment: Deployment = unbounded,
}

SavedDecisions is Json

pub const sample_source = Source { text: sample.text, layout: guess_layout(sample.text) }

live saved_source =
  storage.slot("source", SavedSource { id: "sample", source: sample_source }, shows_notice: false)

live saved_decisions = storage.slot("decisions", SavedDecisions {}, shows_notice: false)
live saved_limits = storage.slot("limits", Limits {}, shows_notice: false)

// Decisions about text that couldn't be saved. Saving them would erase those about the text that
// was.
var held_back: SavedDecisions? = none

pub live is_unsaved =
  @saved_source.has_failed or @saved_decisions.has_failed or @saved_limits.has_failed

pub live source_id = @saved_source.value.id
pub live source = @saved_source.value.mended()
pub live limits = @saved_limits.value

live work = if @held_back is some(held) and held.source_id == @source_id {
  held
} else if @saved_decisions.value.source_id == @source_id {
  @saved_decisions.value
} else {
  SavedDecisions {}
}

pub live decided = repaired_decisions(@work.decisions)
pub live deployment = @work.deployment

pub live is_sample = @source.text == sample.text
pub live sheet = read_sheet(@source.text, @source.layout)
pub live readable = @sheet.track()

// Every mark, rank and area comes from these, except the area as pasted.
pub live fixes = @deployment.fixes_inside(@readable)
pub live outside_count = @readable.size - @fixes.size
pub live is_none_inside = @deployment.is_set() and @fixes.is_empty()
live places = @fixes.map(fix => fix.place)
pub live points = flatten(@places)
pub live inside_outline = outline_of(@points)
pub live track = mark(@fixes, @limits)
pub live outlines = outlines_of(@track, @points, @decided)
pub live open = open_doubts(@track, @decided)
pub live proposal = proposal_of(@track, @decided, @limits.highest_dop)
pub live ranking = rank(@track, @points, @outlines.sound)
pub live tally = tally_of(@sheet.rows, @decided, @deployment)
pub live entries = ledger_of(@sheet.rows, @track, @decided, @deployment)
pub live noticed = events_of(@track)

// The area as pasted is measured on a map of its own, so that the deployment can't change it. Its
// outline is drawn on the map of the fixes inside, if there are any.
live pasted_places = @readable.map(fix => fix.place)

live pasted_alone = if @outside_count == 0 {
  @inside_outline
} else {
  outline_of(flatten(@pasted_places))
}

pub live pasted_area = area_of(@pasted_alone)

pub live pasted_outline = if @outside_count == 0 or @fixes.is_empty() {
  @pasted_alone
} else {
  outline_of(flatten_beside(@pasted_places, @places))
}

// Where each line's fix is in the track.
pub live positions = Map.of(List.filled_by(@fixes.size, i => i), i => (@fixes[i].line, i))

// Lines that are unreadable, or outside the deployment, are passed over.
pub fn decide(lines: [Int], verdict: Verdict) {
  var next = @decided
  for line in lines {
    position = @positions.get(line) else continue
    next.decide(line, verdict, lasting_finding(@track[position]))
  }

  save(next, @deployment)
}

pub fn reopen(line: Int) {
  var next = @decided
  next.reopen(line)
  save(next, @deployment)
}

pub fn undo(lines: [Int], before: Decisions, after: Decisions) {
  var next = @decided
  for line in lines { next.undo(line, before, after) }
  save(next, @deployment)
}

pub fn explain(lines: [Int], reason: Str) {
  var next = @decided
  for line in lines {
    if @positions.has(line) { next.explain(line, reason) }
  }

  save(next, @deployment)
}

pub fn set_deployment(chosen: Deployment) { save(@decided, chosen) }

pub fn set_limits(chosen: Limits) {
  // No limit makes, changes or loses a decision, since only `save` writes those.
  claim never uses save

  @saved_limits.set(chosen)
}

// `carried` has the decisions that still apply, by their lines in the new text, and `bounds` is
// the deployment that does.
pub fn load(next: Source, carried: Decisions, bounds: Deployment) {
  @saved_source.set(SavedSource { id: page.uuid(), source: next, is_glued: false })
  @held_back = if @saved_source.has_failed {
    SavedDecisions { source_id: @source_id }
  } else {
    none
  }

  save(carried, bounds)
}

fn save(take decisions: Decisions, bounds: Deployment) {
  next = SavedDecisions { source_id: @source_id, decisions, deployment: bounds }
  if @held_back?.source_id == @source_id { @held_back = next } else { @saved_decisions.set(next) }
}
