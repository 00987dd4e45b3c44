// What each mark is called, and the sentence that explains it.
import ./formats { distance, span, speed }
import ./rules/deployment { Side }
import ./rules/marks { Doubt, Marked, Notice }
import ./rules/undecided { WhyLeft }

pub table doubt_name(doubt: Doubt) -> Str {
  :leap(_)      => "Impossible leap"
  :repeat(_, _) => "Repeated time"
  :high_dop(_)  => "High DOP"
}

pub table notice_name(notice: Notice) -> Str {
  :silence(_)      => "Long silence"
  :stillness(_, _) => "Stillness"
  :fast_step(_)    => "Fast step"
}

// Saved decisions hold these words, and the notices', as they were when she decided. Rewording them
// doesn't change those, so the table would show an earlier decision's old words beside the new.
pub fn doubt_detail(doubt: Doubt, cites_line: Bool = true) -> Text {
  match doubt {
    :leap(step) => "{distance(step.meters)} off the track, at {speed(step.speed)}"
    :repeat(line, meters) => {
      twin: Text = if cites_line { "line {line}" } else { "another fix" }
      if meters == 0.0 {
        "same time and place as {twin}"
      } else {
        "same time as {twin}, but {distance(meters)} away"
      }
    }
    :high_dop(dop) => "the collar reported {dop}"
  }
}

pub fn notice_detail(notice: Notice) -> Text {
  match notice {
    :silence(hours) => "first fix in {span(hours)}"
    :stillness(_, hours) => "hardly moved for {span(hours)}"
    :fast_step(step) => "came {distance(step.meters)} at {speed(step.speed)}"
  }
}

// All of a fix's marks, as sentences. It's empty if there are none.
pub fn finding(marked: Marked, cites_line: Bool = true) -> Text {
  var sentences = List<Text>()
  if marked.doubt is some(doubt) {
    sentences.push("{doubt_name(doubt)}: {doubt_detail(doubt, cites_line: cites_line)}.")
  }

  for notice in marked.notices {
    sentences.push("{notice_name(notice)}: {notice_detail(notice)}.")
  }

  sentences.join(" ")
}

// The finding that a decision keeps, as its reason if she gives none. That may be carried to other
// text, so it cites no line.
pub fn lasting_finding(marked: Marked) -> Text { finding(marked, cites_line: false) }

pub fn left_detail(why: WhyLeft) -> Text {
  match why {
    :twin_is_excluded(line) => "line {line} is excluded, so this may be the last fix at that time."
    :twin_has_high_dop(line) =>
      "line {line} has a high DOP, so this may be the better fix at that time."
  }
}

// Why a fix is excluded, if it's outside the deployment.
pub table outside_reason(side: Side) -> Str? {
  :before => "Before the deployment."
  :inside => none
  :after  => "After the deployment."
}

pub table notice_advice(notice: Notice) -> Str {
  :silence(_)      => "The animal may have gone farther than the outline shows."
  :stillness(_, _) => "It could be a den, a death or a dropped collar."
  :fast_step(_)    => "That’s over your top speed, but no fix is clearly to blame."
}
