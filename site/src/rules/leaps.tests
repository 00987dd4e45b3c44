import random
import ./walks { amble, hourly, moved, timed }

// Draws an X for each leap at 4 km/h.
fn blame(track: [Fix]) -> Text {
  find_leaps(track, 4.0).map(is_leap => if is_leap { "X" } else { "." }).join("")
}

test "a lone wild fix is blamed alone, even next to an end" {
  expect blame(hourly([0, 1, 30, 2, 3])) == "..X.."
  expect blame(hourly([0, 30, 1])) == ".X."
}

test "a sound fix between two wild ones is spared" {
  expect blame(hourly([0, 1, 30, 2, 31, 3, 4])) == "..X.X.."
  expect blame(hourly([0, 30, 1, 31, 2, 30, 3, 4])) == ".X.X.X.."
  expect blame(hourly([0, 0, 20, -2, 18, 0, 20, 0, 0])) == "..X.X.X.."
  expect blame(hourly([30, 1, 31, 2, 3, 4])) == "X.X..."
  expect blame(hourly([4, 3, 2, 31, 1, 30])) == "...X.X"
}

test "up to three wild fixes in a row are a leap, and four are a visit" {
  expect blame(hourly([0, 1, 30, 31, 2, 3])) == "..XX.."
  expect blame(hourly([0, 1, 30, -30, 60, 2, 3])) == "..XXX.."
  expect blame(hourly([0, 0, 0, 1, 30, 31, 30, 31, 2, 3, 3, 3])) == "............"
}

test "a wild fix beside a silence is caught by its one fast step" {
  expect blame(timed([(0, 0.0), (1, 1.0), (50, 30.0), (51, 2.0), (52, 3.0)])) == "..X.."
  expect blame(timed([(0, 0.0), (1, 1.0), (2, 30.0), (51, 2.0), (52, 3.0)])) == "..X.."
}

// She has moved on to 10 km and stays there, but one fix puts her back near where she was.
test "a wild fix with one fast step is blamed, though its neighbor sticks out too" {
  stops = [(0, 0.0), (1, 0.0), (10, 10.0), (11, 2.0), (14, 10.0), (15, 10.0), (16, 10.0)]
  expect blame(timed(stops)) == "...X..."
}

test "a wild fix is still blamed when its neighbors were a little over the top speed" {
  expect blame(hourly([0, 1, 500, 10, 11])) == "..X.."
}

test "a wild fix's neighbor isn't swept up with it for having a fast step on its other side" {
  expect blame(hourly([0, 0, 0, 500, 3, -2, 1, 1, 1])) == "...X.X..."
}

test "a wild first or last fix is blamed, and not the one beside it" {
  expect blame(hourly([900, 0, 1, 2, 30])) == "X...X"
  expect blame(hourly([900, 900, 0, 1, 2])) == "XX..."
}

test "nobody is blamed when nothing says which end is wrong" {
  expect blame(hourly([0, 30])) == ".."
  expect blame(hourly([0, 1, 0, 1, 30, 31, 30, 31])) == "........"
  expect blame(hourly([0, 1, 2, 3, 8, 9, 10, 11])) == "........"
  expect blame([]) == ""
}

test "a fix that fits the sound track isn't blamed along with a tangle around it" {
  expect blame(hourly([0, -4, 0, -7, -4, 1]))[2] == '.'
}

type Stride = Int where -3 <= it <= 3
type Throw = Int where 20 <= it <= 5000

test "just the thrown fixes of any walk are marked" (steps: List<(Stride, Throw?)>) {
  var kilometers: List<Int> = [0, 0], here = 0, expected = ".."
  for (stride, throw) in steps {
    if throw is some(distance) {
      kilometers.push(here + distance)
      expected.add("X")
    }

    here += stride
    kilometers.push(here)
    expected.add(".")
  }

  expect blame(hourly(kilometers)) == expected
}

test "at any spacing, a fix whose steps are the fastest gets no other fix blamed" (seed: u32) {
  var rng = random.new(seed)
  sound = amble(edit rng)
  for wild in 1..sound.size - 1 {
    var track = copy sound
    track[wild] = moved(sound[wild], 4.0 + 16.0 * rng.float(), edit rng)
    if [wild - 1, wild + 1].any(i => speed_between(track[i], track[wild]) <= 1.0) { continue }
    for i, is_leap in find_leaps(track, 4.0) { expect i == wild or not is_leap }
  }
}

// The walk may have a fast step of its own, so the thrown fix isn't always one that's proved of.
test "a wild fix gets no fix blamed that wouldn't be without it" (seed: u32) {
  var rng = random.new(seed)
  var walk = amble(edit rng)
  hurried = rng.below(walk.size)
  walk[hurried] = moved(walk[hurried], 8.0 * rng.float(), edit rng)
  for wild in 1..walk.size - 1 {
    if is_too_fast(walk[wild - 1], walk[wild + 1], 4.0) { continue }
    var without = find_leaps(walk[..wild] + walk[wild + 1..], 4.0)
    without.insert(wild, true)
    leaps = find_leaps(walk[..wild] + [moved(walk[wild], 500.0, edit rng)] + walk[wild + 1..], 4.0)
    expect leaps[wild]
    for i, is_leap in leaps { expect without[i] or not is_leap }
  }
}
