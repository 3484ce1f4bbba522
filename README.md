# Courier Cash Steward
A library for a Go dispatch service. It follows each courier's cash through their remaining stops,
approves or refuses added orders, steers cash purchases to the couriers who carry the most, and says
when and where to deposit or collect change. SPEC.md has the brief, and NOTES.md the finer rules.

## Build and run
It needs Go 1.22 and a C compiler.

    stet release steward.stet --lib c -o hosts/go/steward/lib
    cd hosts/go
    go run ./demo
    go test ./...

## Use it
Import `couriercash/steward`, from hosts/go. This leaves out the errors, which hosts/go/demo checks.

```go
fleet := steward.New()
defer fleet.Close()
fleet.Enroll("ana", steward.Terms{Low: 20_000, Target: 50_000, High: 150_000, Limit: 200_000}, 180_000)

here := steward.Place{Latitude: 4.6486, Longitude: -74.0628}
order := steward.Order{ID: "o-1", Restaurant: here, Customer: here, Purchase: 120_000}
verdict, _ := fleet.Offer(order, steward.Candidate{Courier: "ana"})
advice, _ := fleet.Advise("ana", here)
fmt.Println(verdict.Outcome, advice.Action) // approved carry on

fleet.ReportPickup("ana", "o-1", 120_000)
fleet.Cancel("o-1")
debts, _ := fleet.Debts("ana")
fmt.Println(debts) // [{o-1 120000}]
```

| To | Call |
|-|-|
| Set up | `Enroll`, `SetTerms`, `SetCashPoints` |
| Give out an order | `Rank` the nearby couriers, and `Offer` it down the list. An approval puts it on the route. |
| Take one back | `Withdraw` if the courier declines it, or `Cancel` |
| Say that cash moved | `ReportPickup`, `ReportHandover`, `ReportDeposit`, `ReportChange` |
| Ask about a courier | `Advise` after each change to their cash, route or terms, `Standing`, `Debts` |
| Survive a restart | `Save`, `Load` |

Any number of goroutines may share a Steward. To put an order in the middle of a route, give a
`Placement` that names the stops to go before, as in `Placement{PickupBefore: stop.ID()}`. If one has
left the route since you read it, the outcome is `RouteChanged`, so read it again.

It writes nothing to disk, so the service has to store a snapshot, and after a restart make the calls
since then again, in the same order.

A simulated city of 10,000 couriers, 2,000 cash points and a million orders took 37 s on one core,
with all its calls. Its snapshot was 72 MB, and took 0.4 s to save and 0.7 s to load.

## What's proved
**Orders and routes**
- An order is approved only if the courier can pay at every remaining stop, and leaves each with
  between zero and their limit. An order that's safe, placed on the route, and neither given out nor
  canceled is always approved. A refusal gives a true reason, and changes nothing.
- An approved order's stops go just before the stops that its placement names, or last where it names
  none. A free order is refused as `RouteChanged` just when a named stop isn't on the route.
- A courier's route has, once each, just the stops that they haven't reported for the orders that
  they were given and that aren't canceled or withdrawn. `Standing` shows it, with the cash after
  each stop.
- A report, a cancellation or a withdrawal takes off just its own stops, and leaves the others in
  order. An approval only adds its own. Nothing else touches a route.
- An order can be withdrawn just when it's that courier's and they have reported neither stop.
- Only `SetTerms` changes a courier's terms, and only those of the courier that it names.
- `Rank` lists just the candidates who would be approved, once each, in the order that NOTES.md gives.

**Cash and debts**
- A courier's cash is what they were enrolled with, plus each reported handover and collection of
  change, less each pickup and deposit. Nothing else moves it, and a report counts no other event.
- A deposit notice is counted once, and for one courier. A repeat changes nothing, and is refused if
  it has another amount. A new report for an enrolled courier is always counted, short of a balance
  of 10^18 pesos.
- A courier's debts are exactly what they paid at the pickups of orders that are canceled, or that
  another courier has and has reported a stop of. Each is listed once, whichever of those came first,
  and no later call takes it away or changes its amount.
- Only `Cancel` makes an order canceled, and only the one that it names.

**Advice**
- An enrolled courier always gets advice, short of a balance of 10^18 pesos on their route. They're
  told to carry on just when the route is safe and ends between their two marks.
- An errand goes to a point from the last `SetCashPoints` that offers it, and no such point is a
  shorter detour on that leg of the route, on a flat map. It comes before the first unsafe stop, and
  leaves the courier between zero and their limit. The one exception is a deposit by a courier who has
  too much for their next stop, when that costs more than their limit. It leaves them enough to pay.
- An errand names the stop that it comes before, or none if it comes after the last.
- An errand is urgent just when a stop would be unsafe without it, or the courier has no stops and is
  over their limit or below zero.
- An errand for an unsafe stop gets them safely past it, and through as many more as any one errand
  that keeps those bounds could. If that's the whole route, no other safe amount on that leg would end
  it nearer their target. Any other errand comes last, and brings them to their target.
- `Stuck` means that the first unsafe stop wouldn't be safe after a deposit of any size, or after
  collecting change up to the limit. `NoCashPoint` means that no point offers the errand that's needed.

**Every call**
- A call that would change the state, and fails, has changed nothing.
- A snapshot loads, in the build that saved it, as the state that was saved.
- No call with valid arguments panics. Running out of memory isn't covered.

## Where the proofs stop
- They're about the Stet library, one call at a time, and not the Go package around it.
- An approval is judged once. A later cancellation, withdrawal, report or change of terms can make the
  route unsafe, and it's for dispatch to call `Advise` then.
- That a route has just the stops that are due is proved for a Steward that began with `New`, and was
  only ever loaded from what `Save` returned. `Load` doesn't check it.
- The rules about what only one call may change cover each method of Steward, including any that's
  added. A function in steward.stet that isn't a method could go around them. None does.

## What's only tested
- That snapshots from earlier builds still load, with their debts showing, and that a damaged one
  is refused.
- Which leg of the route an urgent errand is on, against a search of every errand on small routes.
  Which amount it moves if no one errand can cover the route, and how ties between points are broken.
- The order that debts are listed in, and that a restart keeps it. Which error most refused calls
  give, and that an order that's both canceled and given out is called `Canceled`. A plain model
  checks these over generated steps, along with cash, terms, routes and ranking.
- The Go package: that each value reaches the library and comes back as it was given, that each method
  takes the right lock, and that goroutines can share a Steward.

## What's checked at run time
- The Go package checks each argument's range before the library sees it.
- `Load` checks a snapshot's checksum and ranges, that each courier's cash adds up, that no notice is
  in two couriers' cash, and that no stop is for an order that's canceled or isn't that courier's.
