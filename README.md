# Courier Cash Steward
Many customers of a delivery app pay in cash, and some restaurants have to be paid in cash too. This
library helps a Go dispatch service keep each courier carrying enough to work, but little to lose.

The service tells it about offers, pickups, handovers and deposits. The library follows each courier's
cash through their remaining stops, approves or refuses added orders, steers cash purchases to those
who carry the most, and says when and where to deposit or collect change. It also records and repays
what couriers are owed, undoes mistakes, and settles shifts. It's written in Stet, whose compiler
proves its main rules. SPEC.md has the brief, and NOTES.md has the finer rules.

## Build and run
You need Stet, Go 1.22 and a C compiler. These commands build the library and run a first program.

    stet release steward.stet --lib c -o hosts/go/steward/lib
    cd hosts/go
    go run ./example

This is the whole of that program. All amounts are whole Colombian pesos.

```go
// Example takes one courier from enrolling to an approved order and a deposit.
package main

import (
	"fmt"
	"log"

	"couriercash/steward"
)

func main() {
	fleet := steward.New()
	defer fleet.Close()

	// Ana starts with 100,000 pesos. She should carry 20,000 to 150,000, and never over 200,000.
	terms := steward.Terms{Low: 20_000, Target: 50_000, High: 150_000, Limit: 200_000}
	check(fleet.Enroll("ana", terms, 100_000))
	here := steward.Place{Latitude: 4.6486, Longitude: -74.0628}
	check(fleet.SetCashPoints([]steward.CashPoint{{ID: "Calle 63", Place: here, TakesDeposits: true}}))

	// The customer will pay 80,000 in cash, which keeps her within her limit.
	order := steward.Order{ID: "order-1", Restaurant: here, Customer: here, Collection: 80_000}
	verdict := must(fleet.Offer(order, steward.Candidate{Courier: "ana"}))
	fmt.Println("The order is", verdict.Outcome)
	must(fleet.ReportPickup("ana", "order-1", 0))
	must(fleet.ReportHandover("ana", "order-1", 80_000))

	// She now carries more than she should, so she's sent to get back to her target.
	errand := must(fleet.Advise("ana", here)).Errand
	fmt.Println("Ana should", errand.Kind, errand.Amount, "at", errand.Point.ID)

	// The bank sends its notice twice.
	for range 2 {
		receipt := must(fleet.ReportDeposit("ana", "notice-1", errand.Amount))
		fmt.Printf("The notice is %s, and Ana carries %d\n", receipt, must(fleet.Standing("ana")).Cash)
	}
}

func check(err error) {
	if err != nil {
		log.Fatal(err)
	}
}

func must[T any](value T, err error) T {
	check(err)
	return value
}
```

It prints these lines.

```text
The order is approved
Ana should deposit 130000 at Calle 63
The notice is counted, and Ana carries 50000
The notice is repeated, and Ana carries 50000
```

`go run ./demo` plays a longer evening, with ranking, a canceled order, mistakes and a settlement.
`go test ./...` runs the Go tests. From the project's top, `stet prove` checks the proofs, and
`stet test --scripts` runs all the tests.

## Use it in a service
Name hosts/go in a `replace` line, and import `couriercash/steward`. If you vendor it, build the library
before `go mod vendor`, and vendor again after each build. The copy in vendor/ includes lib/libsteward.a,
so don't let git ignore that. It only links on the kind of system and processor that it was built for.

| To | Call |
|-|-|
| Set up | `Enroll`, `SetTerms`, `SetCashPoints` |
| Give out an order | `Rank` the nearby couriers, and `Offer` it down the list. An approval puts it on the route. |
| Take one back | `Withdraw` if the courier declines it, or `Cancel` |
| Say that cash moved | `ReportPickup`, `ReportHandover`, `ReportDeposit`, `ReportChange` |
| Fix a mistyped amount | `CorrectPickup`, `CorrectHandover`, `CorrectDeposit`, `CorrectChange`, with the amount on record and the right one. A refusal is `ErrNoSuchReport`, `ErrConflict` or `ErrAlreadyRepaid`. |
| Fix a mistyped opening cash | `CorrectOpeningCash`, in the same way. A refusal is `ErrConflict` or `ErrAlreadySettled`. |
| Undo a report against the wrong order or courier | Correct it to zero, and then `TakeBackPickup`, `TakeBackHandover`, `TakeBackDeposit` or `TakeBackChange`. The first two say whether the order was withdrawn, for you to `Offer` again. A refusal is `ErrNoSuchReport`, `ErrNotZero` or `ErrWouldLoseDebt`. |
| Ask about a courier | `Advise` after each change to their cash, route, terms, shift or debts, `Standing`, `Debts` |
| Pay what they're owed | `Repay`, before the money moves. A refusal is `ErrMoreThanOwed` or `ErrNeedsCash`. |
| Undo a repayment from cash | `TakeBackRepayment`, with a new id, the order and the amount. A refusal is `ErrMoreThanRepaid`. |
| Close their day | `EndShift`, `Advise`, `Settle`, and later `StartShift`. If `Settle` says `Repeated`, the name was used before, and nothing was settled. `Statements` lists what was. |
| Survive a restart | `Save`, `Load` |

Any number of goroutines may share a Steward. To put an order in the middle of a route, give a
`Placement` that names the stops to go before, as in `Placement{PickupBefore: stop.ID()}`. If one has
left the route since you read it, the outcome is `RouteChanged`, so read it again.

It writes nothing to disk, so the service has to store a snapshot, and after a restart make the calls
since then again, in the same order. A build from before `TakeBackRepayment` can't load this one's
snapshots.

A simulated city of 10,000 couriers, 2,000 cash points and a million orders took 37 s on one core,
with all its calls. Its snapshot was 72 MB, and took 0.4 s to save and 0.7 s to load. `Repay`, `Settle`
and advice off shift read the courier's whole history, as `Debts` does. For one courier with a million
debts, each took under 0.4 s, and correcting all million took 0.8 s. Taking back all their repayments
took 0.9 s. Taking back one report reads that history too, and took 7 ms. If it withdraws an order, it
also looks at every courier, which took 0.2 ms for 10,000.

## The limits of undoing
- **Taking a report back leaves no trace, and has no id.** If the mistaken report is sent again, it
  counts afresh. If the request is sent again, it's `ErrNoSuchReport`, unless the event has since been
  reported as zero, which it then takes back too.
- **A withdrawn order stays free until you offer it again,** even one that's bought or delivered. Until
  then approvals leave out its cash, and the rest of the route may be unsafe, so call `Advise`. If it
  goes to another courier who starts it, what the first paid is owed to them.
- **A report that another courier's debt rests on can't be taken back,** even if the debt is repaid.
  Cancel the order first, or if that debt is a mistake too, correct its pickup to zero.
- **Only repayments from cash can be taken back.** `Debts` doesn't say how much was repaid in each way.
  The next `Settle` repays from cash again, so correct the pickup or make the transfer before that.
  The original repayment is still `Repeated` if it's sent again, so a new one needs a new id.
- **Opening cash can't be corrected once the courier has a statement.** Like any correction, it takes
  back no approval that was given on the wrong amount, so call `Advise`.
- **No statement ever changes, and its name is never free again.** What's undone shows on the next,
  where a total may be below zero. Name statements by date, and add to that for a second shift in a day.

## A warning for finance
**A lost purchase has already lowered the cash to be handed in, and a repayment comes on top of that.**
It's owed in full, whoever's money paid for it, and collecting change doesn't lower the debt. Say that
a courier starts with 100,000 of the company's cash, and pays 40,000 for an order that's canceled. They
now have 60,000 to account for, and are owed 40,000 as well. Once that's repaid from their cash, they
hand in 20,000. One who paid with their own money may be sent to collect that much, and is still owed it.

**Check a pickup's amount before a transfer.** A transfer can't be taken back, so the pickup can't then
be corrected to less than was transferred. Settling repays from cash without being asked, so wait for
deposits' notices first, or you'll have to take that back.

## What's proved
A stop is *safe* if the courier can pay there, and leaves with between zero and their limit. A route
is safe if all its stops are. An order is *free* if it's neither given out nor canceled.

**Orders and routes**
- An order is approved just when it's free, the courier is on shift, its placement fits their route,
  and the route is safe with it. A refusal gives a true reason, and changes nothing.
- An approved order's stops go just before the stops that its placement names, or last where it names
  none. A free order is refused as `OffShift` just when the courier is, and otherwise as
  `RouteChanged` just when a named stop isn't on the route.
- A courier's route is the stops of their orders that they haven't reported, once each. A canceled or
  withdrawn order has none. `Standing` shows the route, with the cash after each stop.
- A report, a cancellation or a withdrawal takes off just its own stops, and leaves the others in
  order. An approval only adds its own. Nothing else touches a route, short of taking a report back.
- `Withdraw` succeeds just when the order is that courier's and they have reported neither stop.
- Only `SetTerms` changes a courier's terms, and only those of the courier that it names. Couriers are
  enrolled on shift, and only `EndShift` and `StartShift` change that. They change nothing else.
- `Rank` lists just the candidates who would be approved, once each, in the order that NOTES.md gives.

**Cash and debts**
- A courier's cash is what they were enrolled with, plus each reported handover and collection of
  change, less each pickup and deposit, and what stands repaid from cash. Whatever was corrected counts
  at its right amount. Nothing else moves the cash, and a report counts no other event.
- A deposit notice is counted once, and for one courier, unless it's taken back. A repeat changes
  nothing, and is refused if its amount isn't the one on record now, as after a correction. A new report
  for an enrolled courier is always counted, short of a balance of 10^18 pesos.
- A courier is owed just what they paid for orders that are canceled, or that another courier was
  given and has reported a stop of. Each debt is listed once. Only correcting its pickup changes its
  amount, and it leaves the list only if that's corrected to zero.
- Only `Cancel` makes an order canceled, and only the one that it names.

**Correcting a report**
- A correction is refused if the courier has no such report. Otherwise it's a repeat if the report has
  the right amount, and otherwise a conflict if it hasn't the amount that's named. Any other counts,
  unless it would take a pickup below what was repaid for it, or the balance past 10^18 pesos.
- One that counts moves the courier's cash by exactly the difference. Sent again straight away, it's a
  repeat, and changes nothing.
- It changes no other report or debt, nobody else's cash, and no route, repayment or earlier statement.
- A corrected debt is still owed, at the right amount. That it keeps its place in the list is only tested.
- The difference goes on the next statement, in the total for that kind of report and no other.

**Correcting opening cash**
- It's a repeat if the amount on record is right, and otherwise a conflict if that isn't the one named.
  Any other counts, unless the courier has a statement, or the balance would pass 10^18 pesos.
- One that counts moves their cash by exactly the difference, and changes no report, repayment or route,
  and nobody else's cash. No other call changes what a courier started with.

**Taking a report back**
- It succeeds just when the courier has that report, its amount is zero, and it wouldn't withdraw an
  order that anyone has a debt for. It's refused for the first of those that fails.
- That report is gone, and its notice's id is free. Every other report and notice stays as it was.
- It withdraws the order, and says so, just when the report is a stop of one that the courier has and
  that isn't canceled. Their route loses just that order's stops.
- It moves nobody's cash, changes no total of the next statement, and nobody gains or loses a debt.

**Repayments**
- Nobody is repaid more for an order than they're owed for it. `Debts` shows what's repaid of each,
  and only `TakeBackRepayment` lowers that. What was transferred never goes down.
- A repayment's id counts once in the fleet. A repeat changes nothing, and is refused if it has another
  courier, amount or way. A new one is counted unless it's more than is still owed, or is from cash and
  would leave the courier below zero, or short at a remaining stop. It's refused for the first of those.
- All of it goes to the debts that `Debts` lists then, in that order, and none to anything else.
- No repayment makes a safe route unsafe. Settling takes cash only from a courier with no stops, and
  never takes it below zero.

**Taking a repayment back**
- Its id counts once in the fleet, apart from repayments' ids, which stay used. A repeat changes nothing,
  and is refused if it has another courier, order or amount. A new one counts unless it's more than
  stands repaid from cash for that order, or the balance would pass 10^18 pesos.
- One that counts raises the courier's cash, and what's still owed for that order, by exactly its amount.
  It lowers the next statement's repayments from cash by as much, and changes no other debt or courier.

**Statements**
- Settling under a new name succeeds just when the courier is off shift with no stops, and each figure
  fits in 64 bits. It repays as much of their debts as their cash covers, in order. The statement closes
  with their cash, and with what they were owed less that repayment.
- Each statement adds up, and opens with the cash that the one before closed with, or that the courier
  was enrolled with, as corrected.
- Nothing is missed, or is on two statements. After settling, a courier's statements add up to all
  their handovers, change, pickups, deposits, repayments from cash and transfers, as they stand then.
- A name that the courier has used returns its statement as a repeat, and changes nothing. An answer is
  called new just when it added a statement. No call changes or removes one, and `Statements` lists
  them oldest first.

**Advice**
- An enrolled courier always gets advice, short of a balance of 10^18 pesos on their route. They're
  told to carry on just when the route is safe and ends between their `Low` and `High`. Off shift, it
  has to end between zero and what they may hold back, which is what they're still owed, up to their limit.
- An errand goes to a point from the last `SetCashPoints` that offers it, and no such point is a
  shorter detour on that leg of the route, on a flat map. It comes before the first unsafe stop, and
  leaves the courier between zero and their limit. The one exception is a deposit by a courier who has
  too much for their next stop, when that costs more than their limit. It leaves them enough to pay.
- An errand names the stop that it comes before, or none if it comes after the last.
- An errand is urgent just when a stop would be unsafe without it, or the courier has no stops and is
  over their limit or below zero.
- An errand for an unsafe stop gets them safely past it, and through as many more as any one errand
  that keeps those bounds could. If that's the whole route, no other safe amount on that leg would end
  it nearer their target. Any other errand comes last, and brings them to their target. Off shift,
  it brings them down to what they may hold back, or up to zero.
- `Stuck` means that the first unsafe stop wouldn't be safe after a deposit of any size, or after
  collecting change up to the limit. `NoCashPoint` means that no point offers the errand that's needed.

**Every call**
- A call that would change the state, and fails, has changed nothing.
- A snapshot loads, in the build that saved it, as the state that was saved. That it keeps the order
  of debts, which decides the one that's repaid first, is only tested.
- No call with valid arguments panics.

## Where the proofs stop
- They're about the Stet library, one call at a time, and not the Go package around it.
- They don't cover running out of memory. That can stop a call with `ErrStopped`, and if the call was
  changing the Steward, its whole state is lost and has to be loaded again.
- An approval is judged once. A later cancellation, withdrawal, report, correction or change of terms
  can make the route unsafe, as can taking back a report or a repayment. It's for dispatch to call
  `Advise` then.
- They take each report to name the right order and courier. One that doesn't has still been made, even
  if it's corrected to zero, until it's taken back. Meanwhile its stop stays off the route, so later
  approvals leave out that stop's cash, and its notice's id stays used.
- They assume that `Load` is only given what `Save` returned. It doesn't check that routes have just the
  stops that are due, that only debts were repaid, that statements match the reports, or that the id of
  each repayment, made or taken back, is on record.
- The rules about what only one call may change cover each method of Steward, including any that's
  added. A function in steward.stet that isn't a method could go around them. None does.

## What's only tested
- That snapshots from earlier builds still load, with their debts showing and everyone on shift, and
  that a damaged one is refused.
- Which leg of the route an urgent errand is on, against a search of every errand on small routes.
  Which amount it moves if no one errand can cover the route, and how ties between points are broken.
- That advice for an unsafe stop is the very same on shift and off. Each is proved to keep the rules above.
- The order that debts are listed in, and that restarts, corrections and taking back keep it. Which
  error most refused calls give, and that an order that's both canceled and given out is called
  `Canceled`. A plain model checks these over generated steps, along with cash, terms, routes, ranking,
  corrections, taking back, repayments and statements.
- The Go package: that each value reaches the library and comes back as it was given, that each method
  takes the right lock, that goroutines can share a Steward, and that a vendored copy builds and runs.

## What's checked at run time
- The Go package checks each argument's range before the library sees it.
- `Load` checks a snapshot's checksum and ranges, that each courier's cash adds up, that no notice is
  in two couriers' cash, and that no stop is for an order that's canceled or isn't that courier's. It
  also checks that no more is repaid for an order than was paid for it, and that statements add up and
  follow on.
