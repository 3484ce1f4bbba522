# Courier Cash Steward
Many customers of a delivery app pay in cash, and some restaurants have to be paid in cash too. This
library helps a Go dispatch service keep each courier carrying enough to work, but little to lose.

The service tells it about offers, pickups, handovers and deposits. The library follows each courier's
cash through their remaining stops, approves or refuses added orders, steers cash purchases to those
who carry the most, and says when and where to deposit or collect change. It also records and repays
what couriers are owed, undoes mistakes, and settles shifts. It's written in Stet, whose compiler
proves its main rules. SPEC.md has the brief, and NOTES.md has the finer rules.

## Build and run
You need Stet, Go 1.22 and a C compiler. These commands build the library and run a first program.

    stet release steward.stet --lib c -o hosts/go/steward/lib
    cd hosts/go
    go run ./example

This is the whole of that program. All amounts are whole Colombian pesos.

```go
// Example takes one courier from enrolling to an approved order and a deposit.
package main

import (
	"fmt"
	"log"

	"couriercash/steward"
)

func main() {
	fleet := steward.New()
	defer fleet.Close()

	// Ana starts with 100,000 pesos. She should carry 20,000 to 150,000, and never over 200,000.
	terms := steward.Terms{Low: 20_000, Target: 50_000, High: 150_000, Limit: 200_000}
	check(fleet.Enroll("ana", terms, 100_000))
	here := steward.Place{Latitude: 4.6486, Longitude: -74.0628}
	check(fleet.SetCashPoints([]steward.CashPoint{{ID: "Calle 63", Place: here, TakesDeposits: true}}))

	// The customer will pay 80,000 in cash, which keeps her within her limit.
	order := steward.Order{ID: "order-1", Restaurant: here, Customer: here, Collection: 80_000}
	verdict := must(fleet.Offer(order, steward.Candidate{Courier: "ana"}))
	fmt.Println("The order is", verdict.Outcome)
	must(fleet.ReportPickup("ana", "order-1", 0))
	must(fleet.ReportHandover("ana", "order-1", 80_000))

	// She now carries more than she should, so she's sent to get back to her target.
	errand := must(fleet.Advise("ana", here)).Errand
	fmt.Println("Ana should", errand.Kind, errand.Amount, "at", errand.Point.ID)

	// The bank sends its notice twice.
	for range 2 {
		receipt := must(fleet.ReportDeposit("ana", "notice-1", errand.Amount))
		fmt.Printf("The notice is %s, and Ana carries %d\n", receipt, must(fleet.Standing("ana")).Cash)
	}
}

func check(err error) {
	if err != nil {
		log.Fatal(err)
	}
}

func must[T any](value T, err error) T {
	check(err)
	return value
}
```

It prints these lines.

```text
The order is approved
Ana should deposit 130000 at Calle 63
The notice is counted, and Ana carries 50000
The notice is repeated, and Ana carries 50000
```

`go run ./demo` plays a longer evening, with ranking, a canceled order, mistakes and a settlement.
`go test ./...` runs the Go tests. From the project's top, `stet prove` checks the proofs, and
`stet test --scripts` runs all the tests.

## Use it in a service
Name hosts/go in a `replace` line, and import `couriercash/steward`. If you vendor it, build the library
before `go mod vendor`, and vendor again after each build. The copy in vendor/ includes lib/libsteward.a,
so don't let git ignore that. It only links on the kind of system and processor that it was built for.

| To | Call |
|-|-|
| Set up | `Enroll`, `SetTerms`, `SetCashPoints` |
| Give out an order | `Rank` the nearby couriers, and `Offer` it down the list. An approval puts it on the route. |
| Take an order off a route | `Withdraw` it if the courier declines it, or `Cancel` it for good. |
| Say that cash moved | `ReportPickup`, `ReportHandover`, `ReportDeposit`, `ReportChange` |
| Ask about a courier | `Advise` after each change to their cash, route, terms, shift or debts. `Standing` and `Debts` show the rest. |
| Fix a mistyped amount | `CorrectPickup`, `CorrectHandover`, `CorrectDeposit`, `CorrectChange` or `CorrectOpeningCash`, with the amount on record and the right one. A refusal is `ErrNoSuchReport`, `ErrConflict`, `ErrAlreadyRepaid` or `ErrAlreadySettled`. |
| Take back a report against the wrong order or courier | Correct it to zero, and then call `TakeBackPickup`, `TakeBackHandover`, `TakeBackDeposit` or `TakeBackChange`. The first two say whether the order was withdrawn, for you to `Offer` again. A refusal is `ErrNoSuchReport`, `ErrNotZero` or `ErrWouldLoseDebt`. |
| Pay what a courier is owed | `Repay`, before the money moves. A refusal is `ErrMoreThanOwed` or `ErrNeedsCash`. |
| Reverse a repayment from cash | `TakeBackRepayment`, with a new id, the order and the amount. A refusal is `ErrMoreThanRepaid`. |
| Close a courier's day | `EndShift`, `Advise`, `Settle`, and later `StartShift`. If `Settle` says `Repeated`, the name was used before, and nothing was settled. `Statements` lists what was. |
| Survive a restart | `Save`, `Load` |

Any number of goroutines may share a Steward. To put an order in the middle of a route, give a
`Placement` that names the stops to go before, as in `Placement{PickupBefore: stop.ID()}`. If one has
left the route since you read it, the outcome is `RouteChanged`, so read it again.

The library writes nothing to disk, so the service has to store a snapshot, and after a restart make
the calls since then again, in the same order. A build from before `TakeBackRepayment` can't load this
one's snapshots.

## Limits that dispatch has to allow for
- **An approval is judged once.** A later cancellation, withdrawal, report, correction or change of terms
  can make the route unsafe, as can taking back a report or reversing a repayment. Call `Advise` then.
- **A route still counts on a handover that another courier reported.** The courier who has the order
  may be approved for a purchase that they can't pay for. The only sign is that the report comes back
  `Unplanned`. You can then report the holder's stop as zero.
- **`Rank` and approvals don't know of a deposit until its notice comes.** A courier who has just been
  sent to deposit may rank first for a purchase, and be approved, with cash that's already in the bank.
- **Replaying calls from before a snapshot can count one that was refused,** such as a repayment that
  wasn't owed yet. `Save` doesn't say which calls it includes, so a service needs its own lock to know.
- **`Cancel` accepts a mistyped id without complaint,** since an order may be canceled before its offer.
  The order that you meant stays as it was, so nothing is owed for it.

## The limits of undoing
- **A correction has no id or history.** An old one that's sent again counts again, if the amount has
  since been corrected back.
- **Taking a report back leaves no trace, and has no id.** If the mistaken report is sent again, it
  counts afresh. If the request is sent again, it's `ErrNoSuchReport`, unless the event has since been
  reported as zero, which it then takes back too.
- **A withdrawn order stays free until you offer it again,** even one that's bought or delivered. Until
  then approvals leave out its cash, and the rest of the route may be unsafe, so call `Advise`. If it
  goes to another courier who starts it, what the first paid is owed to them.
- **A report that another courier's debt rests on can't be taken back,** even if the debt is repaid.
  Cancel the order first, or if that debt is a mistake too, correct its pickup to zero.
- **Only repayments from cash can be reversed.** `Debts` doesn't say how much was repaid in each way.
  The next `Settle` repays from cash again, so correct the pickup or make the transfer before that.
  The original repayment is still `Repeated` if it's sent again, so a new one needs a new id.
- **Opening cash can't be corrected once the courier has a statement.** Like any correction, it undoes
  no approval that was given on the wrong amount, so call `Advise`.
- **No statement ever changes, and its name is never free again.** What's undone shows on the next,
  where a total may be below zero. Name statements by date, and add to that for a second shift in a day.

## A warning for finance
**A lost purchase has already lowered the cash to be handed in, and a repayment comes on top of that.**
It's owed in full, whoever's money paid for it, and collecting change doesn't lower the debt. Say that
a courier starts with 100,000 of the company's cash, and pays 40,000 for an order that's canceled. They
now have 60,000 to account for, and are owed 40,000 as well. Once that's repaid from their cash, they
hand in 20,000. One who paid with their own money may be sent to collect that much, and is still owed it.

**Check a pickup's amount before a transfer.** A transfer can't be reversed, so the pickup can't then
be corrected to less than was transferred. Settling repays from cash without being asked, so wait for
deposits' notices first, or you'll have to reverse that.

## What's proved
A stop is *safe* if the courier can pay there, and leaves with between zero and their limit. The
brief's three rules are proved for every input.

1. **An order is approved only if every stop of the courier's route is safe with it.** Such an order is
   always approved, unless it's canceled or given out, the courier is off shift, or its placement
   doesn't fit their route.
2. **A deposit notice counts once,** and for one courier, unless it's taken back.
3. **What a courier paid for a canceled order is owed to them,** whichever was reported first. So is what
   they paid for one that another courier has and has started, and nothing else is.

So are these. `stet prove --list-claims` lists every claim.

- A route has just the stops that the courier has yet to report, once each, where dispatch placed them.
  `Rank` lists just the candidates who would be approved, best first.
- A courier's cash is what they started with, plus what they took in, less what they paid out and what
  stands repaid from it.
- A courier on shift is told to carry on just when their stops are safe, and the last leaves them between
  their `Low` and `High`. Of the points that offer an errand, it goes to the shortest detour on its leg of
  the route. If it's for an unsafe stop, no other errand within their limit would get them further.
- A correction moves the cash by exactly the difference. Taking a report back moves no cash, and changes
  no debt. Reversing a repayment raises the cash, and what's still owed, by exactly its amount.
- Nobody is repaid more than they're owed. A repayment counts once, and never makes a safe route unsafe.
- Each statement adds up, opens with the cash that the one before closed with, and never changes.
  Nothing that was counted is missed, or is on two.
- Correcting, taking back, repaying, reversing and settling are refused only for the reasons in NOTES.md.
- A call that fails has changed nothing, and no call with valid arguments panics. A snapshot loads, in
  the build that saved it, as the state that was saved.

## Where the proofs stop
- They're about the Stet library, one call at a time, and not the Go package around it.
- They don't cover running out of memory. That can stop a call with `ErrStopped`, and if the call was
  changing the Steward, its whole state is lost and has to be loaded again.
- They take each report to name the right order and courier. One that doesn't has still been made, even
  if it's corrected to zero, until it's taken back. Meanwhile its order counts as started, its stop stays
  off the route, so that later approvals leave out that stop's cash, and its notice's id stays used.
- They assume that `Load` is only given what `Save` returned. It doesn't check that routes have just the
  stops that are due, that only debts were repaid, that statements match the reports, or that the id of
  each repayment or reversal is on record.
- The claims on which calls may change what cover each method of Steward, including any that's added.
  A function in its module that isn't a method could go around them. None does.

## What's only tested
- Snapshots from earlier builds still load, with their debts showing and everyone on shift, and a
  damaged one is refused.
- The leg of the route that an urgent errand is on is compared with a search of every errand on small
  routes. Tests also cover ties between points, the amount if no one errand can cover the route, and that
  advice for an unsafe stop is the very same on shift and off.
- Debts keep their order, which decides the one that's repaid first, through restarts, corrections and
  taking back. A plain model checks that over generated steps, along with which refusal each call gives,
  and each courier's cash, route, debts and statements.
- The Go package passes each value to the library and back as it was given, and each method takes the
  right lock. Goroutines can share a Steward, and a vendored copy builds and runs.

## What's checked at run time
- The Go package checks each argument's range before the library sees it.
- `Load` checks a snapshot's checksum and ranges, that each courier's cash adds up, that no notice is
  in two couriers' cash, and that no stop is for an order that's canceled or isn't that courier's. It
  also checks that no more is repaid for an order than was paid for it, and that statements add up and
  follow on.

## Speed
A simulated city of 10,000 couriers, 2,000 cash points and a million orders took 37 s on one core,
with all its calls. Its snapshot was 72 MB, and took 0.4 s to save and 0.7 s to load. `Repay`, `Settle`
and advice off shift read the courier's whole history, as `Debts` does. For one courier with a million
debts, each took under 0.4 s, and correcting all million took 0.8 s. Reversing all their repayments
took 0.9 s. Taking back one report reads that history too, and took 7 ms. If it withdraws an order, it
also looks at every courier, which took 0.2 ms for 10,000.
