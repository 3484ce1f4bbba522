// Short ways to write the values that several modules' tests need.

import ./money { Pesos }
import ./places { Place }
import ./route { Stop }

// A place in Bogotá, on one street that runs north. Each block is about 111 meters.
pub fn block(number: Int) -> Place {
  Place { latitude: 4_600_000 + 1000 * number, longitude: -74_080_000 }
}

pub fn buy(price: Pesos, at: Int = 0) -> Stop {
  Stop { order: "", kind: :pickup, place: block(at), pays: price, receives: 0 }
}

pub fn sell(price: Pesos, at: Int = 0, change: Pesos = 0) -> Stop {
  Stop { order: "", kind: :handover, place: block(at), pays: change, receives: price + change }
}
