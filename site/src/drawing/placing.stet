// Finds room for each caption on blank paper, near the fix that it's about.
import ./frame { Canvas, Pixel }

const cell_size = 12.0
const directions = 16
const leader_lengths: List<F64> = [26.0, 48.0, 76.0, 110.0, 150.0]

// Costs are in pixels of leader line that would be as bad.
const cost_of_inked_cell = 25.0
const cost_of_crossing = 400.0

pub data Rect { left: F64, top: F64, width: F64, height: F64 }

pub fn Rect.around(middle: Pixel, radius: F64) -> Rect {
  Rect {
    left: middle.x - radius,
    top: middle.y - radius,
    width: 2.0 * radius,
    height: 2.0 * radius,
  }
}

fn Rect.overlaps(self, other: Rect) -> Bool {
  @left < other.left + other.width
    and other.left < @left + @width
    and @top < other.top + other.height
    and other.top < @top + @height
}

// The leader line runs from the fix to `tip`, which is on the edge of `box`.
pub data Spot { box: Rect, tip: Pixel }

// A caption avoids the cells that are inked, and never covers what's taken.
pub type Paper { canvas: Canvas, inked: Set<(Int, Int)> = Set(), taken: List<Rect> = [] }

pub fn Paper.new(canvas: Canvas) -> Paper { Paper { canvas } }

pub fn Paper.reserve(edit self, box: Rect) { @taken.push(box) }

pub fn Paper.ink(edit self, from: Pixel, to: Pixel) {
  for pixel in along(from, to) {
    if @canvas.shows(pixel) { @inked.add((cell_of(pixel.x), cell_of(pixel.y))) }
  }
}

// Takes the best spot for a caption of this size, or returns none if there's no room.
pub fn Paper.place(edit self, anchor: Pixel, width: F64, height: F64) -> Spot? {
  free = spots_around(anchor, width, height).filter(spot => @has_room(spot.box))
  best = copy try free.min_by(spot => @cost(anchor, spot))
  @reserve(best.box)
  @ink(anchor, best.tip)
  best
}

fn spots_around(anchor: Pixel, width: F64, height: F64) -> List<Spot> {
  var spots = List<Spot>()
  for length in leader_lengths {
    for direction in 0..directions {
      angle = (360.0 * F64(direction) / F64(directions)).to_radians()
      tip = Pixel { x: anchor.x + length * angle.cos(), y: anchor.y + length * angle.sin() }
      (left, top) =
        (tip.x - width * share_behind(angle.cos()), tip.y - height * share_behind(angle.sin()))
      spots.push(Spot { box: Rect { left, top, width, height }, tip })
    }
  }

  spots
}

// A box extends away from its fix, and is centered on a leader that runs straight across or down.
fn share_behind(heading: F64) -> F64 {
  if heading > 0.1 { 0.0 } else if heading < -0.1 { 1.0 } else { 0.5 }
}

fn Paper.has_room(self, box: Rect) -> Bool {
  @canvas.shows(Pixel { x: box.left, y: box.top })
    and @canvas.shows(Pixel { x: box.left + box.width, y: box.top + box.height })
    and not @taken.any(other => other.overlaps(box))
}

fn Paper.cost(self, anchor: Pixel, spot: Spot) -> F64 {
  leader = along(anchor, spot.tip).map(pixel => Rect.around(pixel, 2.0))
  crossings = @taken.count(box => leader.any(part => part.overlaps(box)))
  anchor.distance_to(spot.tip)
    + cost_of_inked_cell * F64(@inked_cells_in(spot.box))
    + cost_of_crossing * F64(crossings)
}

fn Paper.inked_cells_in(self, box: Rect) -> Int {
  var count = 0
  for column in cell_of(box.left)..=cell_of(box.left + box.width) {
    for row in cell_of(box.top)..=cell_of(box.top + box.height) {
      if @inked.has((column, row)) { count += 1 }
    }
  }

  count
}

fn cell_of(pixels: F64) -> Int { (pixels / cell_size).floor().to_int_clamped() }

fn along(from: Pixel, to: Pixel) -> List<Pixel> {
  steps = (from.distance_to(to) / cell_size).ceil().to_int_clamped(1, 100)
  List.filled_by(steps + 1, step => from.toward(to, F64(step) / F64(steps)))
}
