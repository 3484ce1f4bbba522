// How much cash the finance lead wants a courier to carry.

import ./money { Pesos }

// A courier on shift who will end their route below `low` or above `high` is sent on an errand that
// brings them back to `target`. No order may take them past `limit`.
pub data Terms { low: Pesos, target: Pesos, high: Pesos, limit: Pesos }
  where low <= target <= high <= limit
