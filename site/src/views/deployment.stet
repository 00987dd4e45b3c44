// The controls for saying when the collar was on the animal.
import ../rules/deployment { Bound, Deployment }
import ../session
import ./refusal { Refusal }

table Edge | field: Str          | button: Str {
  start    | "Deployment starts" | "Start here"
  end      | "Deployment ends"   | "End here"
}

// Returns why the change is refused, if it is.
fn move_edge(edge: Edge, bound: Bound?) -> Text? {
  (start, end) = match edge {
    :start => (bound, session.deployment.end)
    :end => (session.deployment.start, bound)
  }

  next = Deployment.between(start, end)
    else return "The deployment can’t start at {written(start)}, since that’s later than its end, {written(end)}."

  session.set_deployment(next)
  none
}

fn written(bound: Bound?) -> Text { bound?.written() else "" }

pub view DeploymentFields() {
  var refusal: Text? = none

  task forget {
    restart on session.deployment

    @refusal = none
  }

  fn enter(edge: Edge, text: Str) {
    bound = Bound.read(text)
    @refusal = if bound is none and not text.is_blank() {
      "“{text.trim()}” isn’t a real date or UTC time, written like 2026-05-02 or 2026-05-02 16:00."
    } else {
      move_edge(edge, bound)
    }
  }

  <section class="deployment">
    <header><h2>"When the collar was on"</h2></header>
    <div class="bounds">
      for (edge, bound) in [
        (Edge.start, session.deployment.start),
        (Edge.end, session.deployment.end),
      ]
          key edge.name {
        <label>
          {edge.field}
          <input
            placeholder="YYYY-MM-DD HH:MM"
            autocomplete="off"
            value={written(bound)}
            on.change={enter(edge, value)}
          />
        </label>
      }
    </div>
    <Refusal sentence={@refusal}/>
    <p class="hint">
      "Times are UTC, and a date alone takes in that whole day. Fixes outside are excluded, and have no say in the rest."
    </p>
  </section>
}

// `time` is the chosen fix's.
pub view BoundButtons(time: Moment) {
  var refusal: Text? = none

  task forget {
    restart on session.deployment

    @refusal = none
  }

  <div class="row here">
    <span>"Deployment"</span>
    for edge in Edge.all {
      <button class="small" on.click={@refusal = move_edge(edge, Bound.instant(time))}>
        {edge.button}
      </button>
    }
  </div>
  <Refusal sentence={@refusal}/>
}
