# Courier Cash Steward
A library for a Go dispatch service. It follows each courier's cash through their remaining stops,
approves or refuses added orders, steers cash purchases to the couriers who carry the most, and says
when and where to deposit or collect change. SPEC.md has the brief, and NOTES.md the finer rules.

## Build and run
It needs Go 1.22 and a C compiler.

    stet release steward.stet --lib c -o hosts/go/steward/lib
    cd hosts/go
    go run ./demo
    go test ./...

## Use it
Import `couriercash/steward`, from hosts/go. This leaves out the errors, which hosts/go/demo checks.

```go
fleet := steward.New()
defer fleet.Close()
fleet.Enroll("ana", steward.Terms{Low: 20_000, Target: 50_000, High: 150_000, Limit: 200_000}, 180_000)

here := steward.Place{Latitude: 4.6486, Longitude: -74.0628}
order := steward.Order{ID: "o-1", Restaurant: here, Customer: here, Purchase: 120_000}
verdict, _ := fleet.Offer(order, steward.Candidate{Courier: "ana"})
advice, _ := fleet.Advise("ana", here)
fmt.Println(verdict.Outcome, advice.Action) // approved carry on

fleet.ReportPickup("ana", "o-1", 120_000)
fleet.Cancel("o-1")
debts, _ := fleet.Debts("ana")
fmt.Println(debts) // [{o-1 120000}]
```

| To | Call |
|-|-|
| Set up | `Enroll`, `SetTerms`, `SetCashPoints` |
| Give out an order | `Rank` the nearby couriers, and `Offer` it down the list. An approval puts it on the route. |
| Take one back | `Withdraw` if the courier declines it, or `Cancel` |
| Say that cash moved | `ReportPickup`, `ReportHandover`, `ReportDeposit`, `ReportChange` |
| Ask about a courier | `Advise` after each change to their cash, route or terms, `Standing`, `Debts` |
| Survive a restart | `Save`, `Load` |

Any number of goroutines may share a Steward. It writes nothing to disk, so the service has to store
a snapshot, and after a restart make the calls since then again, in the same order.

A simulated city of 10,000 couriers, 2,000 cash points and a million orders took 37 s on one core,
with all its calls. Its snapshot was 72 MB, and took 0.4 s to save and 0.7 s to load.

## What's proved
- An order is approved only if the courier can pay at every remaining stop, and leaves each with
  between zero and their limit. A refusal changes nothing. An order that's safe, placed on the route,
  and neither given out nor canceled is always approved.
- A courier's cash is what they were enrolled with, plus each reported handover and collection of
  change, less each pickup and deposit. Nothing else moves it.
- A deposit notice is counted once, and for one courier. A repeat changes nothing. A new report
  for an enrolled courier is always counted, short of a balance of 10^18 pesos.
- A courier's debts are exactly what they paid at the pickups of canceled orders, each listed once.
  No pickup or cancellation is ever forgotten, so it doesn't matter which came first.
- A courier is told to carry on just when their route is safe and ends between their two marks.
- An errand goes to a listed point that offers it, comes before the first unsafe stop, and leaves the
  courier between zero and their limit. An urgent one gets them safely past that stop, and any other
  brings them to their target.
- A snapshot loads as the state that was saved.
- No call with valid arguments panics. Running out of memory isn't covered.

## What's only tested
- That reports, cancellations and withdrawals take the right stops off a route, against a plain model.
- That an urgent errand covers as many stops as any could, by the shortest detour, and that `Stuck`
  means that none would help. That's compared with a search of every errand on small routes.
- Ranking, distances, the nearest point for an errand that can wait, `NoCashPoint`, and refusing a
  damaged snapshot.
- The Go package, including its locking. It checks each argument's range at run time.
