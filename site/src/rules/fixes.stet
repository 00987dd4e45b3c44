// A fix is one position that the collar reported.

pub const earth_radius_meters = 6_371_008.8

pub data Place { latitude: F64, longitude: F64 }

// A fix is known everywhere by its line in the pasted text, counting from 1.
pub data Fix { key line: Int, time: Moment, place: Place }
