// Short ways to write the values that several modules' tests need.

import ./errands { Advice, CashPoint }
import ./ledger { EntryKey, EntryKind }
import ./money { Pesos }
import ./orders { Order }
import ./places { Place }
import ./route { Stop, StopId }
import ./terms { Terms }

pub const usual_terms = Terms { low: 20, target: 50, high: 150, limit: 200 }

// A place in Bogotá, on one street that runs north. Each block is about 111 meters.
pub fn block(number: Int) -> Place {
  Place { latitude: 4_600_000 + 1000 * number, longitude: -74_080_000 }
}

pub fn buy(price: Pesos, at: Int = 0) -> Stop {
  Stop { order: "", kind: :pickup, place: block(at), pays: price, receives: 0 }
}

pub fn sell(price: Pesos, at: Int = 0, change: Pesos = 0) -> Stop {
  Stop { order: "", kind: :handover, place: block(at), pays: change, receives: price + change }
}

pub fn order(id: Str, purchase: Pesos = 0, collection: Pesos = 0, change: Pesos = 0) -> Order {
  Order { id, restaurant: block(1), customer: block(2), purchase, collection, change }
}

pub fn key(kind: EntryKind, reference: Str) -> EntryKey { EntryKey { kind, reference } }

pub fn pickup_of(id: Str) -> StopId { StopId { order: id, kind: :pickup } }
pub fn handover_of(id: Str) -> StopId { StopId { order: id, kind: :handover } }

pub fn bank(at: Int) -> CashPoint {
  CashPoint { id: "bank {at}", place: block(at), takes_deposits: true, gives_change: false }
}

pub fn kiosk(at: Int) -> CashPoint {
  CashPoint { id: "kiosk {at}", place: block(at), takes_deposits: false, gives_change: true }
}

pub fn describe(advice: Advice) -> Text {
  match advice {
    :carry_on => "carry on"
    :no_cash_point(kind) => "nowhere to {kind.name}"
    :stuck(breach) => "stuck at {breach.stop}"
    :go(errand) => {
      urgency = if errand.is_urgent { "urgent" } else { "can wait" }
      "{urgency}: {errand.kind.name} {errand.amount} at {errand.point.id}, "
        + "position {errand.before_stop}"
    }
  }
}
