// What's written over the map: numbered pins, captions on leader lines, and the scale.
import ../drawing/captions {
  Caption, doubt_caption, event_caption, line_height, most_notable, padding,
}
import ../drawing/frame { Frame, Pixel, round_length }
import ../drawing/placing { Paper, Rect, Spot }
import ../formats
import ../rules/survey { Ranked }
import ../session
import ../spotlight

const most_pins = 200
const most_numbered_pins = 10
const width_per_doubt_caption = 180.0
const most_steps_to_avoid = 1000
pub const pin_radius = 8.0
const corner_box = Rect { left: 0.0, top: 0.0, width: 140.0, height: 52.0 }

pub view Annotations(frame: Frame) {
  live pixels = session.points.map(point => frame.pixel(point))
  live placed = placed_captions(frame, @pixels)

  for i, (caption, spot) in @placed key i {
    <Callout caption={caption} anchor={@pixels[caption.position]} spot={spot}/>
  }
  for i, noticed in session.noticed key i {
    if noticed.notice is :stillness(_, _) {
      <circle
        class="still"
        cx={@pixels[noticed.position].x}
        cy={@pixels[noticed.position].y}
        r="5"
      />
    }
  }

  // The worst is drawn last, so that it's on top.
  for i in reverse 0..min(most_pins, session.ranking.size) {
    <Pin entry={session.ranking[i]} place={i + 1} at={@pixels[session.ranking[i].position]}/>
  }
  if spotlight.position is some(position) {
    <circle class="spotlight" cx={@pixels[position].x} cy={@pixels[position].y} r="12"/>
  }
  <ScaleBar meters_a_pixel={frame.meters_a_pixel}/>
}

fn placed_captions(frame: Frame, pixels: [Pixel]) -> List<(Caption, Spot)> {
  var paper = drawn_paper(frame, pixels), placed = List<(Caption, Spot)>()
  for caption in captions_in(frame, pixels) {
    spot = paper.place(pixels[caption.position], caption.width(), caption.height()) else continue
    placed.push((caption, spot))
  }

  placed
}

fn captions_in(frame: Frame, pixels: [Pixel]) -> List<Caption> {
  var doubts = session.ranking.filter(it => frame.canvas.shows(pixels[it.position]))
  doubts.truncate((frame.canvas.width / width_per_doubt_caption).to_int_clamped(0))
  events = most_notable(session.noticed.filter(it => frame.canvas.shows(pixels[it.position])))
  doubts.map(
    it => doubt_caption(it, session.fixes[it.position].time, session.decided.verdict(it.line))
  ) + events.map(it => event_caption(it, session.fixes[it.position].time))
}

// This has every fix that's inside the deployment, so that captions don't hop about at each
// decision.
fn drawn_paper(frame: Frame, pixels: [Pixel]) -> Paper {
  var paper = Paper(frame.canvas)
  stride = 1 + pixels.size / most_steps_to_avoid
  for i in stride..pixels.size by stride { paper.ink(pixels[i - stride], pixels[i]) }
  for outline in [session.inside_outline, session.outlines.sound] {
    for i, corner in outline {
      paper.ink(frame.pixel(corner), frame.pixel(outline[(i + 1) % outline.size]))
    }
  }

  for entry in session.ranking[..min(most_numbered_pins, session.ranking.size)] {
    paper.reserve(Rect.around(pixels[entry.position], pin_radius))
  }

  // The scale and the zoom buttons are in opposite corners.
  paper.reserve(corner_box)
  paper.reserve(Rect {
    ..corner_box,
    left: frame.canvas.width - corner_box.width,
    top: frame.canvas.height - corner_box.height,
  })

  paper
}

view Callout(caption: Caption, anchor: Pixel, spot: Spot) {
  // The text lines up on the side where its leader arrives.
  share = (spot.tip.x - spot.box.left) / spot.box.width
  x = spot.box.left + padding + share * (spot.box.width - 2.0 * padding)

  <g
    class="caption"
    class.accented={caption.is_accented}
    class.centered={0.25 < share < 0.75}
    class.flush-right={share >= 0.75}
  >
    <line x1={anchor.x} y1={anchor.y} x2={spot.tip.x} y2={spot.tip.y}/>
    <circle cx={anchor.x} cy={anchor.y} r="2"/>
    for i, line in caption.lines key i {
      <text class.title={i == 0} x={x} y={spot.box.top + line_height * F64(i + 1)}>{line}</text>
    }
  </g>
}

view Pin(entry: Ranked, place: Int, at: Pixel) {
  verdict = session.decided.verdict(entry.line)

  <g class="pin" class.decided={verdict is not none} class.excluded={verdict == :exclude}>
    <circle cx={at.x} cy={at.y} r={if place <= most_numbered_pins { pin_radius } else { 2.5 }}/>
    if place <= most_numbered_pins { <text x={at.x} y={at.y + 3.7}>{place}</text> }
  </g>
}

view ScaleBar(meters_a_pixel: F64) {
  meters = round_length(100.0 * meters_a_pixel)

  <g class="scale">
    <path d="M8 25v-15m-3 5l3 -5l3 5"/>
    <text x="8" y="38" text-anchor="middle">"N"</text>
    <path class="bar" d="M28 21v4h{(meters / meters_a_pixel).to_fixed(1)}v-4"/>
    <text x="28" y="38">{formats.distance(meters)}</text>
  </g>
}
