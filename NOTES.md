# Notes

## Open questions about the spec
None.

## Rules that must always hold
1. An order is approved only if my cash stays between zero and my limit at every stop that I have left.
   Its stops go just where dispatch named, whatever was reported since dispatch looked.
2. The cash that I'm said to carry is what I started with, plus what I took in, less what I paid out
   and what stands repaid from it, to the peso.
3. A deposit notice that's sent twice counts once, unless it was taken back in between.
4. If I paid for an order that's canceled, or that another courier was given and has started, I'm owed
   that money, once, whichever was reported first. No later call takes what I paid off my list, which
   shows how much of it is repaid. Only correcting that pickup changes what I'm said to have paid.
5. I'm never sent to deposit money that I won't have, or to collect more than I may carry, and I'm
   never sent at all if my own orders will put my cash right in time.
6. My route has just the stops that I still have to make, once each and in the order that dispatch
   gave them, and my terms change only when they're set.
7. An upgrade loses nothing: every build loads the snapshots that earlier ones saved.
8. I'm never repaid more for an order than I'm owed for it, and each repayment counts once, wholly
   against my debts.
9. Each statement adds up to the peso, opens with the cash that the one before closed with, and never
   changes. Nothing counted is missed or appears on two.
10. A repayment never leaves me short for an order that I've been given.
11. A correction that counts moves my cash by exactly the difference, and sending it twice in a row
    moves it once. It changes no other report, and nobody else's cash.
12. Taking a report back moves nobody's cash, and loses nobody a debt.
13. Reversing a repayment raises my cash and what I'm still owed by exactly that amount, once.

## Other rules
These are the ones that neither SPEC.md nor README.md gives. A call that has several reasons to be
refused gives the first that's listed. An unknown courier comes before those, and then a repeat or a conflict.

### Ids, repeats and conflicts
- A pickup or a handover counts once for each courier and order. A notice, a repayment or a reversal
  counts once in the fleet, by its id. Deposits, change, repayments and reversals have separate ids, but
  notices from different banks need different ones.
- A repeat changes nothing, and says so. If its amount isn't the one on record now, or it has another
  courier, way or order, it's refused as a conflict. A refusal leaves an id or a name unused.
- A correction, of a report or of opening cash, is a repeat if the amount on record is the right one
  already. Otherwise it's a conflict if that isn't the amount that it names.
- A statement's name that the courier has used gives that statement as a repeat, even on shift. Different
  couriers may use the same name.
- Ids and names are compared exactly, and can't be empty. A repeat can come at any time, so they're
  remembered for good, short of a report that's taken back, and memory and snapshots grow with them.

### Orders and routes
- The limit applies as a courier leaves each stop, so one who is over it now may take a purchase that
  brings them back under at their next stop. Even an order with no cash in it is refused for a courier
  who would be out of bounds at its stops.
- The change for a customer's bill has to be in hand on arrival. Denominations aren't tracked.
- No approval counts on a debt, or on change that hasn't been reported yet.
- Each of an order's stops goes just before the stop that dispatch names, or else at the end of the
  route. If both name the same place, the pickup goes first. A stop is named by its order and kind alone,
  so its name is good again if that order is withdrawn and then approved for the same courier.
- An offer is refused if the order is canceled, if it's given out, if the courier is off shift, or if a
  named stop isn't on their route. After those, a placement with the handover first is an error. Both
  places are checked even if one of the order's own stops was reported already.
- A second offer is `AlreadyTheirs` whatever its amounts. To change them, dispatch has to withdraw the
  order first, or cancel it if it's started.
- `Withdraw` is refused if the order isn't that courier's, or they have reported one of its stops.
- A cancellation is final. If it comes after the handover, what the courier paid the restaurant is still
  owed, and what the customer paid stays in their cash.
- Ranking puts first whoever will be furthest above their target if the order drains cash, and
  furthest below it if the order adds cash. Ties keep dispatch's order. One unknown courier or bad
  placement fails the whole ranking.

### Advice
- An errand is urgent if a stop would be unsafe without it, or if the courier has no stops and is over
  their limit or below zero.
- An errand for an unsafe stop comes before it, and takes the shortest detour that makes the route safe,
  even if a deposit on a later leg would have saved a second trip. If two detours tie, the earlier one
  wins, and then the point that's listed first. Distances are straight lines on a flat map.
- Its amount is the safe one that ends the route nearest the target. Only the next errand is advised, so
  if it can't cover the route, it leaves as little as it can for the one after it to move. If both are
  for change, the first collects all that's safe, even if the later stop will be `Stuck`.
- Any other errand goes after the last stop, to the nearest point, and brings the courier to their target.
- An errand leaves a courier between zero and their limit. The one exception is a deposit by a courier
  who has too much for their next stop, when that costs more than their limit. It leaves them enough to pay.
- An errand names the stop that it comes before, or none if it comes after the last. Its position, like
  a breach's, is only right until the route changes.
- A courier is `Stuck` if neither a deposit nor change up to their limit would make their first unsafe
  stop safe. They're sent on no errand, whatever they carry, until dispatch changes their route or terms.
  `NoCashPoint` means that no point from the last `SetCashPoints` offers the errand that they need.
- Off shift, and with no unsafe stop, advice ignores the marks and the target, and goes by the cash after
  the last stop. A courier may hold back what they're still owed, up to their limit, and deposits the
  rest. If they're below zero, they collect enough to reach zero.

### Reports and corrections
- A report's amount replaces the planned one. It's counted even if it comes out of turn, or is for a stop
  that wasn't planned. Reports, corrections and reversals count even if they take the cash out of bounds.
- A stop stays on the route until it's reported, even if it moves no cash. One that was reported
  before its offer isn't added.
- A correction is refused if the courier has no such report, or if it would take a pickup below what
  stands repaid for that order. One of opening cash is refused if they have a statement.
- Taking a report back is refused if the courier has no such report, if its amount isn't zero, or if that
  would lose another courier a debt. It frees a notice's id.
- Taking back a stop of an order that the courier has, and that isn't canceled, withdraws that order.
  Their report of its other stop still counts.

### Debts and repayments
- What a courier paid for another's order is owed once that other has reported one of its stops, whether
  or not it was ever the first one's. Until then dispatch can still give it to the one who paid. A courier
  that it was withdrawn from doesn't have it, so their late report puts nothing on anyone else's list.
- Debts are listed in the order of their pickups, so a new one may come before an older one. One that's
  corrected to zero isn't listed, and is back in its place if it's corrected upward again. A pickup that's
  taken back and reported afresh goes last.
- A repayment is by transfer or from the courier's cash, and only the second lowers that. It's refused if
  it's more than is still owed. One from cash is also refused if they would be below zero now, or short at
  any remaining stop, even one that they were short at anyway. Being over the limit doesn't matter.
- A repayment pays the debts that are listed at that moment, in their order, the last perhaps in part,
  and never moves to another debt afterward.
- A reversal is refused if it's more than stands repaid from cash for that order, by settling or otherwise.

### Shifts and settling
- Couriers are enrolled on shift, and a shift may be ended or started twice. Off shift they keep their
  stops, and every call but an offer still works for them.
- Settling is refused if the courier is on shift, or has stops left. It first repays from their cash as
  much of what they're still owed as that cash covers, which uses no repayment's id. Whatever cash or debt
  remains is carried over, even cash below zero.
- A courier's first statement goes back to their enrollment, even from a snapshot that's older than shifts,
  and opens with their opening cash as corrected. Each later one has everything counted since the one
  before. That includes a late report, and the repayment that settling made.
- Correcting a report that's on an earlier statement puts the difference into the same total on the next.
  A reversal lowers the next one's repayments from cash.

### Amounts and snapshots
- An amount that dispatch gives is at most 10^12 pesos, and a repayment or a reversal is above zero.
  Settling may repay more than that at once.
- As its last reason, a call is refused if a courier's cash would pass 10^18 pesos either way, and
  settling if a figure wouldn't fit in 64 bits.
- A snapshot's checksum only catches damage. One that was edited on purpose, with a new checksum, may
  load, and approvals trust it. If someone could edit the stored file, the service has to sign it.
