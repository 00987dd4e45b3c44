// The silences, stillness and fast steps. This list has no way to exclude anything, on purpose.
import ../formats
import ../rules/events { Event }
import ../rules/marks { Limits }
import ../session { set_limits }
import ../spotlight
import ../wording { notice_advice, notice_detail, notice_name }

const batch_size = 6

pub view Attention() {
  claim never uses session.decide

  var shown = batch_size

  <section class="attention">
    <header><h2>"For your attention"</h2></header>
    if session.noticed.is_empty() {
      <p class="hint">"No long silence or stillness was found, by the limits below."</p>
    } else {
      <p class="hint">"These are only flagged. What they mean is for you to say."</p>
    }
    <ul class="entries">
      for i, noticed in session.noticed[..min(@shown, session.noticed.size)] key i {
        <Entry noticed={noticed}/>
      }
    </ul>
    if session.noticed.size > @shown {
      <button class="link" on.click={@shown *= 2}>
        "Show more of the {session.noticed.size} flags"
      </button>
    }
    <LimitFields limits={session.limits}/>
  </section>
}

view Entry(noticed: Event) {
  fix = session.fixes.get(noticed.position) else return
  lines = if noticed.first_line == noticed.last_line {
    "line {noticed.first_line}"
  } else {
    "lines {noticed.first_line} to {noticed.last_line}"
  }

  <li class.chosen={spotlight.line == fix.line}>
    <button class="plain subject" on.click={spotlight.show(fix.line)}>
      <span><strong>{notice_name(noticed.notice)}</strong>" at {lines}"</span>
      <small>
        "{formats.day(fix.time)}: {notice_detail(noticed.notice)}. {notice_advice(noticed.notice)}"
      </small>
    </button>
  </li>
}

view LimitFields(limits: Limits) {
  <div class="limits">
    <label class="limit">
      "Silence is a gap over"
      <input
        aria-label="Hours of silence"
        inputmode="numeric"
        value={limits.silence_hours}
        on.change={set_limits(Limits { ..session.limits, silence_hours: value })}
      />
      "h"
    </label>
    <div class="limit">
      "Stillness is within"
      <input
        aria-label="Meters of stillness"
        inputmode="numeric"
        value={limits.still_meters}
        on.change={set_limits(Limits { ..session.limits, still_meters: value })}
      />
      "m for"
      <input
        aria-label="Hours of stillness"
        inputmode="numeric"
        value={limits.still_hours}
        on.change={set_limits(Limits { ..session.limits, still_hours: value })}
      />
      "h"
    </div>
  </div>
}
