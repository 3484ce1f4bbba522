// Places on the map.

// A position in millionths of a degree.
pub data Place { latitude: Latitude, longitude: Longitude }

pub type Latitude = Int where -90_000_000 <= it <= 90_000_000
pub type Longitude = Int where -180_000_000 <= it <= 180_000_000

// The straight line between two places, in millionths of a degree. It treats the map as flat, which
// is within 3% everywhere in Colombia.
pub fn distance(from: Place, to: Place) -> Int {
  spec height = to.latitude - from.latitude
  spec width = to.longitude - from.longitude

  claim result >= 0
    and result * result <= height * height + width * width < (result + 1) * (result + 1)

  north = to.latitude - from.latitude
  east = to.longitude - from.longitude
  (north * north + east * east).isqrt()
}

// How much longer a trip gets by calling at `via`. A trip with no destination ends there.
pub fn detour(from: Place, via: Place, to: Place?) -> Int {
  claim result
    == distance(from, via)
      + if to is some(next) { distance(via, next) - distance(from, next) } else { 0 }

  next = to else return distance(from, via)
  distance(from, via) + distance(via, next) - distance(from, next)
}
