// A fix is one position that the collar reported.

pub const earth_radius_meters = 6_371_008.8

pub data Place { latitude: F64, longitude: F64 }

// A fix is known everywhere by its line in the pasted text, counting from 1. `dop` is the dilution
// of precision, if the collar gave one, which is high for a poor position.
pub data Fix { key line: Int, time: Moment, place: Place, dop: F64? = none }

pub spec fn is_in_order(track: [Fix]) -> Bool {
  every later in 0..track.size {
    every earlier in 0..later { track[earlier].time <= track[later].time }
  }
}

// In kilometers an hour.
pub type Speed = F64 where 0.1 <= it <= 500.0, "Enter a speed from 0.1 to 500."

// A receiver that's standing still can wander this far, which would look fast between fixes that
// are seconds apart.
const receiver_noise_meters = 50.0

// The distance over the globe, by the haversine formula.
pub fn meters_between(a: Fix, b: Fix) -> F64 {
  (from, to) = (a.place.latitude.to_radians(), b.place.latitude.to_radians())
  north = ((to - from) / 2.0).sin()
  east = ((b.place.longitude - a.place.longitude).to_radians() / 2.0).sin()
  half_chord = (north * north + from.cos() * to.cos() * east * east).sqrt()
  2.0 * earth_radius_meters * min(half_chord, 1.0).asin()
}

pub fn hours_between(a: Fix, b: Fix) -> F64 { (b.time - a.time).float_seconds().abs() / 3600.0 }

// In kilometers an hour. The two fixes should have different times.
pub fn speed_between(a: Fix, b: Fix) -> F64 { meters_between(a, b) / 1000.0 / hours_between(a, b) }

pub fn is_too_fast(a: Fix, b: Fix, top_speed: Speed) -> Bool {
  meters = meters_between(a, b)
  meters > receiver_noise_meters and meters > top_speed * 1000.0 * hours_between(a, b)
}
