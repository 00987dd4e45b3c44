// The control for the top speed, over a chart of how fast each step was.
import ../drawing/speeds { rise_of, stroke_speeds }
import ../formats
import ../rules/fixes { Speed }
import ../rules/marks { Limits }
import ../session

// The slider's stops run from a tortoise to a falcon.
const stops: List<Speed> = [
  0.1, 0.2, 0.3, 0.4, 0.5, 0.7, 1.0, 1.5, 2.0, 3.0, 4.0, 5.0, 6.0, 8.0, 10.0, 15.0, 20.0, 30.0,
  50.0, 80.0, 120.0, 200.0,
]

const grid_speeds: List<F64> = [0.1, 1.0, 10.0, 100.0]
const fastest_charted = 250.0
const chart_left = 48.0
const chart_width = 560.0
const chart_height = 76.0

fn set_top_speed(top_speed: Speed) { session.set_limits(Limits { ..session.limits, top_speed }) }

pub view TopSpeed() {
  top_speed: Speed = session.limits.top_speed
  stop: Int = stops.find_last_where(it => it <= top_speed) else 0

  <section>
    <header>
      <h2>"Believable top speed"</h2>
      <input
        type="range"
        aria-label="Top speed slider"
        aria-valuetext={formats.speed(top_speed)}
        min="0"
        max={stops.size - 1}
        value={stop}
        on.input={set_top_speed(stops[value])}
      />
      <label class="limit">
        <input
          aria-label="Top speed in km/h"
          inputmode="decimal"
          value={top_speed}
          on.change={set_top_speed(value)}
        />
        "km/h"
      </label>
    </header>
    <SpeedChart top_speed={top_speed}/>
  </section>
}

fn level_of(speed: F64, ceiling: F64) -> F64 {
  ((chart_height - 1.0) * (1.0 - rise_of(speed, ceiling))).round_to(1)
}

view SpeedChart(top_speed: F64) {
  live speeds = stroke_speeds(session.fixes)
  live ceiling = 2.0 * max(top_speed, min(@speeds.max() else 0.0, fastest_charted))

  <svg
    class="speeds"
    viewBox="0 0 {chart_width} {chart_height}"
    role="img"
    aria-label="The speed of each step"
  >
    for i, speed in grid_speeds.filter(it => it <= @ceiling) key i {
      y = level_of(speed, @ceiling)
      <line class="grid" x1={chart_left} x2={chart_width} y1={y} y2={y}/>
      <text x={chart_left - 4.0} y={y + 3.0} text-anchor="end">{formats.speed(speed)}</text>
    }
    for i, speed in @speeds key i {
      x = chart_left + (chart_width - chart_left) * (F64(i) + 0.5) / F64(@speeds.size)
      y = level_of(speed, @ceiling)
      <line class.over={speed > top_speed} x1={x} x2={x} y1={chart_height} y2={y}/>
    }
    limit = level_of(top_speed, @ceiling)
    <line class="top" x1={chart_left} x2={chart_width} y1={limit} y2={limit}/>
  </svg>
  <p class="hint">
    "Straight-line speed from each fix to the next, "
    if session.deployment.is_set() { "inside the deployment. " } else { "as pasted. " }
    "The dashed line is your limit."
  </p>
}
