# Notes

## Open questions about the spec
None.

## Rules that must always hold
1. An order is approved only if my cash stays between zero and my limit at every stop that I have left.
   Its stops go just where dispatch named, whatever was reported since dispatch looked.
2. The cash that I'm said to carry is what I started with, plus what I took in, less what I paid out
   and what stands repaid from it, to the peso.
3. A deposit notice that's sent twice counts once, unless it was taken back in between.
4. If I paid for an order that's canceled, or that another courier was given and has started, I'm owed
   that money, once, whichever was reported first. No later call takes what I paid off my list, which
   shows how much of it is repaid. Only correcting that pickup changes what I'm said to have paid.
5. I'm never sent to deposit money that I won't have, or to collect more than I may carry, and I'm
   never sent at all if my own orders will put my cash right in time.
6. My route has just the stops that I still have to make, once each and in the order that dispatch
   gave them, and my terms change only when they're set.
7. An upgrade loses nothing: every build loads the snapshots that earlier ones saved.
8. I'm never repaid more for an order than I'm owed for it, and each repayment counts once, wholly
   against my debts.
9. Each statement adds up to the peso, opens with the cash that the one before closed with, and never
   changes. Nothing counted is missed or appears on two.
10. A repayment never leaves me short for an order that I've been given.
11. A correction that counts moves my cash by exactly the difference, and sending it twice in a row
    moves it once.
12. A correction changes no other report, and nobody else's cash.
13. Taking a report back moves nobody's cash, and loses nobody a debt.
14. Taking a repayment back raises my cash and what I'm still owed by exactly that amount, once.

## Other rules
- The limit applies as a courier leaves each stop, so one who is over it now may take a purchase that
  brings them back under at their next stop.
- An order with no cash in it is refused for a courier who would be over the limit or below zero at
  its stops, until they have run their errand.
- The change for a customer's bill has to be in hand on arrival. Denominations aren't tracked.
- No approval counts on a debt, or on an errand that hasn't been reported yet.
- Dispatch chooses where each of an order's stops goes, by naming the stop that it goes just before,
  or else the end of the route. That's the default. If both name the same place, the pickup goes first.
- A stop is named by its order and kind alone, so its name is good again if that order is withdrawn and
  then approved for the same courier.
- If a named stop isn't on that courier's route now, the offer is refused as `RouteChanged`. Otherwise
  a placement with the handover first is an error. Both places are checked even if one of the order's
  own stops was reported already, but neither is if the order is canceled or given out, or the
  courier is off shift.
- An approved order's planned amounts can't be changed. A second offer is `AlreadyTheirs` whatever its
  amounts, so dispatch has to withdraw the order first, or cancel it if it's started.
- A report's amount replaces the planned one. It's counted even if it takes the cash out of bounds,
  comes out of turn, or is for a stop that wasn't planned.
- A stop stays on the route until it's reported, even if it moves no cash. One that was reported
  before its offer isn't added.
- A pickup or a handover counts once for each courier and order. Any repeat with another amount is
  refused as a conflict, and so is a notice that comes back for another courier.
- A repeat can come at any time, so every order, notice, repayment and statement is remembered for
  good, short of a report that's taken back, and memory and snapshots grow with them.
- Ids and statements' names are compared exactly, and can't be empty. Notices from different banks need
  different ids. Deposits, change and repayments have separate ones.
- A cancellation is final, and may come before the offer. If it comes after the handover, what the
  courier paid the restaurant is still owed, and what the customer paid stays in their cash.
- What a courier paid is owed once the order is another courier's, and that courier has reported one of
  its stops, whether or not it was ever the first one's. Until then it's only owed if it's canceled,
  since dispatch can still give it to the one who paid. A courier that it was withdrawn from doesn't
  count as having it, so their late report puts nothing on anyone else's list.
- A lost purchase is owed in full, whoever's money paid for it. Collecting change doesn't lower that.
- Debts are listed in the order of their pickups, so a new one may come before an older one.
- An order can't be withdrawn once the courier has reported one of its stops. Cancel it, and make a
  new one, or take the report back if it was a mistake.
- An errand names the stop that it comes before, or none if it comes after the last. Its position, like
  a breach's, is only right until the route changes.
- An errand is urgent if a stop would be unsafe without it. For a courier with no stops, it's urgent
  just when their cash is over their limit or below zero. On shift, it takes them to their target
  either way.
- An errand that can wait goes after the last stop, to the nearest point in a straight line.
- An urgent errand takes the shortest detour that makes the route safe, even if a deposit on a later
  leg would have saved a second trip after the last stop.
- If two detours for an urgent errand tie, the earlier one wins, and then the point that's listed
  first. Only the next errand is advised. If it can't cover the route, it leaves as little as it can
  for the one after it to move. So if both are for change, the first collects all that's safe, even
  if the later stop costs more than the limit and will be `Stuck`.
- A courier who is `Stuck` is sent on no errand, whatever they carry, until dispatch changes their
  route or terms.
- Ranking puts first whoever will be furthest above their target if the order drains cash, and
  furthest below it if the order adds cash. Ties keep dispatch's order. A candidate who is off shift
  or whose route has changed is left out, but one unknown courier or bad placement fails the whole
  ranking.
- An amount that dispatch gives is at most 10^12 pesos, which keeps sums from overflowing. Settling may
  repay more than that at once, and is refused only if a figure wouldn't fit in 64 bits.
- A snapshot's checksum only catches damage. One that was edited on purpose, with a new checksum, may
  load, and approvals trust it. If someone could edit the stored file, the service has to sign it.

### Correcting
- A correction names a courier, a kind of report, its order or notice, the amount on record and the
  right amount, which may be zero. The first of these that applies is the answer:
  1. It's refused if the courier is unknown, or has no such report.
  2. It's a repeat if the report has the right amount already.
  3. It's a conflict if the amount on record isn't the one named.
  4. It's refused if it would take a pickup below what stands repaid for that order, or the cash
     past the 10^18 pesos that can be counted.
  5. It counts, on or off shift, even if it takes the cash over the limit or below zero.
- Cash, approvals, advice and debts then go by the right amount, and a debt keeps its place. Routes
  don't change. A report that's corrected to zero has still been made, so its order is still started,
  and its notice's id is still used, until it's taken back.
- A debt that's corrected to zero isn't listed. If it's corrected upward again, it's back in its old place.
- A report that's on no statement yet shows on the next with its right amount. Otherwise the difference
  goes into the same total on the next, which may take that total below zero.
- Corrections have no ids or history. So a report that's sent again with its mistyped amount is a
  conflict, and with the right one a repeat. An old correction that's sent again counts again if the
  amount has since been corrected back.
- Opening cash is corrected in the same way, with the same repeats and conflicts. Any other correction of
  it is refused if the courier has a statement, or else if the cash couldn't be counted. Otherwise their
  cash moves by the difference, even out of bounds, and their first statement opens with the right amount.

### Taking a report back
- It names a courier, a kind of report, and its order or notice, on or off shift. It's refused if the
  courier is unknown, or else has no such report, or else if its amount on record isn't zero.
- Afterward it's as if it was never made. Its notice's id is free, and the event can be reported afresh.
  A pickup that's reported afresh goes last among the debts.
- If it's a stop of an order that the courier has, and that isn't canceled, the order is withdrawn from
  them too, even if it's delivered, and the answer says so. Their report of its other stop stays.
- The whole request is refused if that withdrawal would take a debt off another courier's list, even one
  that has been repaid.

### Repaying
- Dispatch asks before money moves, for an amount above zero, by transfer or from the courier's cash.
  Only the second lowers their cash.
- A repayment's id is unique in the fleet. A repeat changes nothing and says so, and one with another
  courier, amount or way is a conflict. A refusal leaves the id unused.
- A new one is refused if it's more than is still owed. Otherwise one from cash is refused if they'd be
  below zero now, or short at any remaining stop, even one that they were short at anyway. Being over
  the limit doesn't matter.
- It pays the debts that are listed at that moment, in their order, the last perhaps in part, and never
  moves to another debt afterward.

### Taking a repayment back
- Finance names an id, a courier, an order and an amount above zero, on or off shift. It covers what was
  repaid from cash, by settling or otherwise. Transfers are final.
- Its ids are unique in the fleet, and separate from repayments'. A repeat changes nothing and says so,
  and one with another courier, order or amount is a conflict. A refusal leaves the id unused.
- A new one is refused if it's more than now stands repaid from cash for that order, or would take the
  cash past 10^18 pesos. Otherwise that much is owed again, and is added to their cash, even past their limit.
- It lowers the next statement's repayments from cash, perhaps below zero. The original repayment's id
  stays used.

### Shifts
- Couriers are enrolled on shift. Ending or starting a shift twice changes nothing.
- Off shift, they keep their stops, and reports and repayments still count. An offer of an order that's
  neither canceled nor given out is refused as `OffShift`, whatever its placement.
- While one of their stops is unsafe, their advice is as on shift. Otherwise it ignores their marks and
  target, and goes by their cash after the last stop. They may hold back what they're still owed, up to
  their limit, and deposit the rest. If they're below zero, they collect enough to reach zero. The
  errand's place, cash point and urgency are as on shift.

### Settling
- It's refused if the courier is on shift, or else if they have stops left. A refusal leaves the name
  unused.
- It first repays from their cash as much of what they're still owed as that cash covers, which uses no
  repayment's id. Whatever cash or debt remains is carried over, even cash below zero.
- A statement has everything counted since the one before, or since enrollment, so a late report goes
  on the next. Its repayments from cash include the one that settling made.
- A name that the courier has used gives the same statement, says that it's a repeat, and changes
  nothing, even on shift. Different couriers may use the same name.
- A snapshot from before shifts loads with everyone on shift, nothing repaid and no statements, so a
  courier's first statement goes back to their enrollment.
