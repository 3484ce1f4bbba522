# Notes

## Open questions about the spec
- **An order that's canceled after its handover.** The spec says "always", so what the courier paid
  the restaurant is owed even then. What the customer paid stays in the courier's cash.
- **An order with no cash in it,** offered to a courier who is over the limit or below zero. The spec
  says "only if", so it's refused until they have run their errand.
- **Paying a debt.** The spec only has it recorded. Debts are listed by order and never leave the
  list, so finance has to remember which ones it has paid.
- **How late a repeat can come.** The spec gives no limit, so every order and notice is remembered
  for good, and memory grows with them.

## Rules that must always hold
1. An order is approved only if my cash stays between zero and my limit at every stop that I have left.
2. The cash that I'm said to carry is what I started with, plus what I took in, less what I paid out,
   to the peso.
3. A deposit notice that's sent twice counts once.
4. If I paid for an order and it's canceled, I'm owed that money, whichever was reported first.
5. I'm never sent to deposit money that I don't have or need for my next stops, or to collect more
   than I may carry.
