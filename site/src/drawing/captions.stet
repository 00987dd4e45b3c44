// Chooses what the map's captions are about, and words them.
import ../formats { area, day, distance, span, speed }
import ../rules/decisions { Verdict }
import ../rules/events { Event }
import ../rules/marks { Notice }
import ../rules/survey { Ranked }
import ../wording { notice_name }

pub const line_height = 15.0
pub const padding = 4.0

// This is a little over the average letter, so that text needn't be measured.
const letter_width = 6.5

// `position` is where its fix is in the track, and the first line is its title.
pub data Caption { position: Int, lines: List<Text>, is_accented: Bool = false }

pub fn Caption.width(self) -> F64 {
  letter_width * F64(@lines.map(line => line.char_count()).max() else 0) + 2.0 * padding
}

pub fn Caption.height(self) -> F64 { line_height * F64(@lines.size) + 2.0 * padding }

pub fn doubt_caption(entry: Ranked, time: Moment, verdict: Verdict?) -> Caption {
  title = match entry.doubt {
    :leap(step) => "A leap of {distance(step.meters)}"
    :repeat(_, meters) => if meters == 0.0 { "One fix, sent twice" } else { "Two places at once" }
    :high_dop(dop) => "A DOP of {dop}"
  }

  outcome = match verdict {
    some(:keep) => "kept"
    some(:exclude) => "excluded"
    none => if entry.added > 0.0 { "adds {area(entry.added)}" } else { "adds nothing" }
  }

  Caption {
    position: entry.position,
    lines: [title, "{day(time)}, {outcome}"],
    is_accented: verdict is none,
  }
}

pub fn event_caption(event: Event, time: Moment) -> Caption {
  lines: List<Text> = match event.notice {
    :silence(hours) => ["Silent for {span(hours)}", "until {day(time)}"]
    :stillness(_, hours) => ["Still for {span(hours)}", "A den, a death or", "a dropped collar?"]
    :fast_step(step) => ["A step at {speed(step.speed)}", "on {day(time)}"]
  }

  Caption { position: event.position, lines }
}

// The greatest event of each kind.
pub fn most_notable(events: [Event]) -> List<Event> {
  var greatest = Map<Text, Event>()
  for event in events.sorted_by(it => size_of(it.notice)) {
    greatest[notice_name(event.notice)] = event
  }

  greatest.values()
}

fn size_of(notice: Notice) -> F64 {
  match notice {
    :silence(hours) | :stillness(_, hours) => hours
    :fast_step(step) => step.meters
  }
}
