// Amounts of money. All of them are whole Colombian pesos.

// These two bounds only keep sums inside 64 bits. No real amount comes near them.
export const max_pesos = 1_000_000_000_000
export const max_balance = 1_000_000 * max_pesos

pub type Pesos = Int where 0 <= it <= max_pesos

// What a courier carries, by the reports so far. It's negative if they have spent their own money,
// or if a payment was reported ahead of the cash that funded it.
pub type Balance = Int where -max_balance <= it <= max_balance
