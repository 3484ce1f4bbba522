// Places on the map.

// A position in millionths of a degree.
pub data Place { latitude: Latitude, longitude: Longitude }

pub type Latitude = Int where -90_000_000 <= it <= 90_000_000
pub type Longitude = Int where -180_000_000 <= it <= 180_000_000
