package steward

import (
	"flag"
	"fmt"
	"math/rand"
	"testing"
	"time"
)

var cityOrders = flag.Int("orders", 20_000, "how many orders TestCity dispatches")

// TestCity dispatches a large fleet's orders, with couriers who do as they're advised. It keeps its
// own count of the cash in their pockets, which must never leave the bounds.
func TestCity(t *testing.T) {
	random := rand.New(rand.NewSource(1))
	somewhere := func() Place { return Place{4.5 + random.Float64()/4, -74.2 + random.Float64()/5} }
	sometimes := func() Pesos { return Pesos(random.Intn(2) * random.Intn(90_000)) }

	s := New()
	defer s.Close()
	couriers := make([]string, *cityOrders/100)
	pockets, owed := map[string]Pesos{}, map[string]Pesos{}
	for i := range couriers {
		couriers[i] = fmt.Sprint("courier-", i)
		fails(t, s.Enroll(couriers[i], terms, 0), nil)
	}
	points := make([]CashPoint, 2_000)
	for i := range points {
		points[i] = CashPoint{fmt.Sprint("point-", i), somewhere(), true, i%4 == 0}
	}
	fails(t, s.SetCashPoints(points), nil)

	move := func(courier string, amount Pesos) {
		pockets[courier] += amount
		if pockets[courier] < 0 || pockets[courier] > terms.Limit {
			t.Fatalf("%s carries %d", courier, pockets[courier])
		}
	}
	errands := 0
	// advance does a courier's next errand or stop.
	advance := func(courier string) {
		advice, stops := must(s.Advise(courier, somewhere())), must(s.Standing(courier)).Stops
		if errand := advice.Errand; advice.Action == Go && errand.BeforeStop == 0 {
			errands++
			if notice := fmt.Sprint("notice-", errands); errand.Kind == Deposit {
				move(courier, -errand.Amount)
				must(s.ReportDeposit(courier, notice, errand.Amount))
				must(s.ReportDeposit(courier, notice, errand.Amount))
			} else {
				move(courier, errand.Amount)
				must(s.ReportChange(courier, notice, errand.Amount))
			}
			return
		}
		if len(stops) == 0 {
			return
		}
		stop := stops[0]
		move(courier, -stop.Pays)
		move(courier, stop.Receives)
		if stop.Kind == Handover {
			must(s.ReportHandover(courier, stop.Order, stop.Receives-stop.Pays))
			return
		}
		must(s.ReportPickup(courier, stop.Order, stop.Pays))
		if random.Intn(20) == 0 {
			fails(t, s.Cancel(stop.Order), nil)
			owed[courier] += stop.Pays
		}
	}

	start, approved := time.Now(), 0
	for i := range *cityOrders {
		order := Order{fmt.Sprint("order-", i), somewhere(), somewhere(), sometimes(), sometimes(), 0}
		nearby := make([]Candidate, 10)
		for j := range nearby {
			nearby[j].Courier = couriers[random.Intn(len(couriers))]
		}
		if ranked := must(s.Rank(order, nearby)); len(ranked) > 0 {
			equal(t, must(s.Offer(order, ranked[0])).Outcome, Approved)
			approved++
		}
		for _, candidate := range nearby[:4] {
			advance(candidate.Courier)
		}
	}
	t.Logf("%d orders approved, with %d errands, in %v", approved, errands, time.Since(start))
	equal(t, approved > *cityOrders*9/10, true)

	start = time.Now()
	snapshot := must(s.Save())
	t.Logf("saved %d bytes in %v", len(snapshot), time.Since(start))
	start = time.Now()
	restarted := must(Load(snapshot))
	defer restarted.Close()
	t.Logf("loaded in %v", time.Since(start))

	for _, courier := range couriers {
		equal(t, must(restarted.Standing(courier)).Cash, pockets[courier])
		var total Pesos
		for _, debt := range must(restarted.Debts(courier)) {
			total += debt.Amount
		}
		equal(t, total, owed[courier])
	}

	// Everyone finishes their route, runs their last errand and is settled with.
	start = time.Now()
	for _, courier := range couriers {
		fails(t, s.EndShift(courier), nil)
		for len(must(s.Standing(courier)).Stops) > 0 {
			advance(courier)
		}
		advance(courier)
		statement := settle(t, s, courier, "tonight", Counted)
		equal(t, statement.RepaidFromCash, pockets[courier])
		equal(t, statement.ClosingCash, 0)
		equal(t, statement.StillOwed, owed[courier]-pockets[courier])
	}
	t.Logf("settled in %v", time.Since(start))
}

// TestLongRoute has the slowest advice for its size, as the breach is at the last stop.
func TestLongRoute(t *testing.T) {
	s := fleet(t, 100_000)
	bank := CashPoint{ID: "bank", TakesDeposits: true}
	fails(t, s.SetCashPoints([]CashPoint{bank}), nil)
	for i := range 2_000 {
		equal(t, must(s.Offer(Order{ID: fmt.Sprint(i), Collection: 50}, ana)).Outcome, Approved)
	}
	must(s.ReportChange("ana", "n", 1))
	equal(t, must(s.Advise("ana", Place{})).Errand, Errand{Deposit, 100_001, bank, 0, pickupOf("0"), true})
}
