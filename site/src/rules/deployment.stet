// When the collar was on the animal. Only the fixes inside that time are checked.
import json { Json }
import time
import ../reading/sheet { Row }
import ./fixes { Fix, is_in_order }

// A date alone takes in that whole day, in UTC.
pub type Bound = day(time.Date) | instant(Moment)
pub Bound is Json

fn Bound.first(self) -> Moment {
  match self {
    :day(date) => date.start_of_day()
    :instant(moment) => moment
  }
}

// A Moment counts microseconds.
fn Bound.last(self) -> Moment {
  match self {
    :day(date) => date.start_of_day() + 24h - 1us
    :instant(moment) => moment
  }
}

spec fn is_before(moment: Moment, start: Bound?) -> Bool {
  match start {
    none => false
    some(:day(date)) => moment < date.start_of_day()
    some(:instant(exact)) => moment < exact
  }
}

spec fn is_after(moment: Moment, end: Bound?) -> Bool {
  match end {
    none => false
    some(:day(date)) => moment >= date.start_of_day() + 24h
    some(:instant(exact)) => moment > exact
  }
}

fn are_in_order(start: Bound?, end: Bound?) -> Bool {
  (some(from), some(to)) = (start, end) else return true
  from.first() <= to.last()
}

pub type Deployment { pub readonly start: Bound? = none, pub readonly end: Bound? = none }
  claim are_in_order(@start, @end)

pub Deployment is Json

pub const unbounded = Deployment {}

// Returns none if the start is later than the end.
pub fn Deployment.between(start: Bound?, end: Bound?) -> Deployment? {
  claim if result is some(made) { made.start == start and made.end == end }
  claim (result is none)
    == every moment: Moment { is_before(moment, start) or is_after(moment, end) }

  if are_in_order(start, end) { Deployment { start, end } } else { none }
}

pub fn Deployment.is_set(self) -> Bool { @start is not none or @end is not none }

pub type Side = before | inside | after

pub fn Deployment.side_of(self, moment: Moment) -> Side {
  claim (result == :before) == is_before(moment, @start)
  claim (result == :after) == is_after(moment, @end)

  // The fix that she starts or ends at is never lost, and with no bounds, none is.
  claim if @start == Bound.instant(moment) or @end == Bound.instant(moment) { result == :inside }
  claim if @start is none and @end is none { result == :inside }

  if @start is some(start) and moment < start.first() { return :before }
  if @end is some(end) and moment > end.last() { return :after }
  :inside
}

pub fn Deployment.fixes_inside(self, track: [Fix]) -> List<Fix> {
  claim identical(
    result,
    track.filter(fix => not is_before(fix.time, @start) and not is_after(fix.time, @end)),
  )
  claim if is_in_order(track) { is_in_order(result) }
  claim if track.all_distinct(fix => fix.line) { result.all_distinct(fix => fix.line) }

  track.filter(fix => @side_of(fix.time) == :inside)
}

// Wherever an outside fix is put in a track, and however wild it is, what's checked is the same.
pub proof fn outside_fix_has_no_say(
  deployment: Deployment,
  earlier: [Fix],
  fix: Fix,
  later: [Fix],
  with_it: [Fix],
  without_it: [Fix],
) {
  require deployment.side_of(fix.time) != :inside
  require identical(with_it, earlier + [fix] + later), identical(without_it, earlier + later)
  claim identical(deployment.fixes_inside(with_it), deployment.fixes_inside(without_it))
}

// New text that shares no fix with the old may be another animal's.
pub fn Deployment.carried(self, from: [Row], to: [Row]) -> Deployment {
  spec shares_a_fix = any now in to {
    now.reading is :fix(_) and any was in from { was.text == now.text }
  }

  claim if shares_a_fix {
    identical(result, self)
  } else {
    result.start is none and result.end is none
  }

  if not @is_set() { return self }
  spellings = Set.of(from.map(row => row.text))
  if to.any(row => row.reading is :fix(_) and spellings.has(row.text)) { self } else { unbounded }
}

// This is stricter than the reading of her rows, since nothing says whether a day or a month would
// come first here.
pub fn Bound.read(text: Str) -> Bound? {
  (date_text, clock_text) = text.trim().cut(' ')
  date = try time.Date.parse(date_text)
  clock = clock_text?.trim() else return :day(date)
  _ = try time.TimeOfDay.parse(clock)
  seconds = if clock.size == "16:00".size { ":00" } else { "" }
  :instant(try time.parse("{date}T{clock}{seconds}Z"))
}

// As she would type it. Nothing is rounded, so it reads back as the same bound.
pub fn Bound.written(self) -> Text {
  match self {
    :day(date) => "{date}"
    :instant(moment) => {
      stamp = "{time.Timestamp.of(moment)}".replace("T", " ")
      stamp.strip_suffix(":00Z") else stamp.replace("Z", "")
    }
  }
}
