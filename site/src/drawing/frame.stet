// Fits a track into a picture, at one scale across and down, with north at the top.
import ../rules/outline { Point }

// This share of the picture is left clear on each side.
const margin = 0.07
const smallest_span_meters = 200.0

// Excluded fixes stay in the picture unless they'd shrink the rest by more than this.
const most_shrinking = 3.0

pub data Pixel { x: F64, y: F64 }
pub data Canvas { width: F64, height: F64 }

// `east` and `north` are the meters at the middle of the picture.
pub data Frame { canvas: Canvas, east: F64, north: F64, meters_a_pixel: F64 }

// Holding the frame still lets her watch the outline tighten. But once a fix on another continent
// is excluded, she wants to see the range.
pub fn frame_for(all: [Point], kept: [Point], canvas: Canvas) -> Frame {
  (wide, close) = (fitted(all, canvas), fitted(kept, canvas))
  is_dwarfed = not kept.is_empty() and wide.meters_a_pixel > most_shrinking * close.meters_a_pixel
  if is_dwarfed { close } else { wide }
}

fn fitted(points: [Point], canvas: Canvas) -> Frame {
  (east, width) = middle_and_span(points.map(point => point.x))
  (north, height) = middle_and_span(points.map(point => point.y))
  meters_a_pixel = max(width / canvas.width, height / canvas.height) / (1.0 - 2.0 * margin)
  Frame { canvas, east, north, meters_a_pixel }
}

fn middle_and_span(meters: [Int]) -> (F64, F64) {
  (low, high) = (meters.min() else 0, meters.max() else 0)
  (F64(low + high) / 2.0, max(F64(high - low), smallest_span_meters))
}

pub fn Frame.pixel(self, point: Point) -> Pixel {
  Pixel {
    x: @canvas.width / 2.0 + (F64(point.x) - @east) / @meters_a_pixel,
    y: @canvas.height / 2.0 - (F64(point.y) - @north) / @meters_a_pixel,
  }
}

// The frame that enlarges this one, and has this pixel at its middle.
pub fn Frame.zoomed(self, middle: Pixel, scale: F64) -> Frame {
  Frame {
    canvas: @canvas,
    east: @east + (middle.x - @canvas.width / 2.0) * @meters_a_pixel,
    north: @north - (middle.y - @canvas.height / 2.0) * @meters_a_pixel,
    meters_a_pixel: @meters_a_pixel / scale,
  }
}

pub fn Canvas.shows(self, pixel: Pixel) -> Bool {
  0.0 <= pixel.x <= @width and 0.0 <= pixel.y <= @height
}

pub fn Pixel.distance_to(self, other: Pixel) -> F64 { (@x - other.x).hypot(@y - other.y) }

pub fn Pixel.toward(self, other: Pixel, share: F64) -> Pixel {
  Pixel { x: @x + (other.x - @x) * share, y: @y + (other.y - @y) * share }
}

// As it's written in an SVG path.
pub fn Pixel.written(self) -> Text { "{@x.to_fixed(2)} {@y.to_fixed(2)}" }

// The longest round distance that fits in this many meters.
pub fn round_length(most: F64) -> F64 {
  power = F64(10).pow(most.log10().floor())
  power * ([5.0, 2.0].first_where(step => step * power <= most) else 1.0)
}
