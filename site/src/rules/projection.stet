// Lays a track flat by Lambert's azimuthal projection, which keeps every area true.
import ./fixes { Place, earth_radius_meters }
import ./outline { Point }

pub fn flatten(places: [Place]) -> List<Point> {
  claim result.size == places.size

  if places.is_empty() { [] } else { flatten_beside(places, places) }
}

// Lays places on the map that `flatten` makes of a track, without moving its middle.
pub fn flatten_beside(places: [Place], track: [Place]) -> List<Point> {
  require not track.is_empty()
  claim result.size == places.size

  middle = middle_of(track)
  places.map(place => project(place, middle))
}

// Medians ignore wild fixes. Longitude's is taken of its sine and cosine, so that a track across
// the date line isn't centered on Greenwich.
fn middle_of(places: [Place]) -> Place {
  sine = median(places.map(place => place.longitude.to_radians().sin()))
  cosine = median(places.map(place => place.longitude.to_radians().cos()))
  Place {
    latitude: median(places.map(place => place.latitude)),
    longitude: sine.atan2(cosine).to_degrees(),
  }
}

fn median(numbers: [F64]) -> F64 { numbers.sorted()[numbers.size / 2] }

fn project(place: Place, middle: Place) -> Point {
  (latitude, origin) = (place.latitude.to_radians(), middle.latitude.to_radians())
  across = (place.longitude - middle.longitude).to_radians()
  east = latitude.cos() * across.sin()
  north = origin.cos() * latitude.sin() - origin.sin() * latitude.cos() * across.cos()
  up = origin.sin() * latitude.sin() + origin.cos() * latitude.cos() * across.cos()

  // The floor avoids dividing by zero at the very far side of the globe.
  scale = earth_radius_meters * (2.0 / max(1.0 + up, 1e-12)).sqrt()
  Point { x: (east * scale).round().to_int_clamped(), y: (north * scale).round().to_int_clamped() }
}
