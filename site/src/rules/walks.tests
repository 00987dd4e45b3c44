// Builds tracks on the equator, where distances can be worked out by hand, and rows of text.
import random
import ../reading/sheet { Layout, Row, read_sheet }
import ./fixes { Fix, Place }

pub const km_per_degree = 111.19508

pub fn fix_at(line: Int, hour: F64, east_km: F64, north_km: F64 = 0.0) -> Fix {
  time =
    Moment.checked_from_ms((hour * 3_600_000.0).round().to_int_clamped()) else panic("too late")
  Fix {
    line,
    time,
    place: Place { latitude: north_km / km_per_degree, longitude: east_km / km_per_degree },
  }
}

// One fix an hour, at each of these kilometers along the equator.
pub fn hourly(kilometers: [Int]) -> List<Fix> {
  List.filled_by(kilometers.size, i => fix_at(i + 1, F64(i), F64(kilometers[i])))
}

// A fix for each pair of an hour and a kilometer.
pub fn timed(stops: [(Int, F64)]) -> List<Fix> {
  List.filled_by(stops.size, i => fix_at(i + 1, F64(stops[i].0), stops[i].1))
}

const gaps: List<Int> = [1, 1, 2, 4, 12, 24]

// Nine fixes at uneven times, with no step over 1 km/h.
pub fn amble(edit rng: random.Rng) -> List<Fix> {
  var track: List<Fix> = [fix_at(1, 0.0, 0.0)]
  for line in 2..=9 {
    (last, hours) = (track[track.size - 1], gaps[rng.below(gaps.size)])
    later = Fix { ..last, line, time: last.time + 1h * hours }
    track.push(moved(later, F64(hours) * rng.float(), edit rng))
  }

  track
}

pub fn moved(fix: Fix, kilometers: F64, edit rng: random.Rng) -> Fix {
  (degrees, bearing) = (kilometers / km_per_degree, (360.0 * rng.float()).to_radians())
  latitude = fix.place.latitude + degrees * bearing.cos()
  Fix { ..fix, place: Place { latitude, longitude: fix.place.longitude + degrees * bearing.sin() } }
}

// A row for each hour. One that no day has makes its row unreadable.
pub fn rows_at(hours: [Int]) -> List<Row> {
  read_sheet(hours.map(hour => "2026-03-04 {hour}:00,61,10").join("\n"), Layout {}).rows
}
