package steward

// What the tests in several files share.

import (
	"errors"
	"reflect"
	"sync"
	"testing"
)

var (
	terms      = Terms{Low: 20_000, Target: 50_000, High: 150_000, Limit: 200_000}
	restaurant = Place{4.648283, -74.062841}
	customer   = Place{4.656, -74.059}
	ana        = Candidate{Courier: "ana"}
	beto       = Candidate{Courier: "beto"}
	end        = StopID{}
	chapinero  = Place{4.648283, -74.062841}
	leticia    = Place{-4.215278, -69.940556}
	tightTerms = Terms{10_000, 30_000, 90_000, 95_000}
)

func must[T any](value T, err error) T {
	if err != nil {
		panic(err)
	}
	return value
}

func errorOf[T any](_ T, err error) error { return err }

func equal[T any](t *testing.T, got, want T) {
	t.Helper()
	if !reflect.DeepEqual(got, want) {
		t.Errorf("got %+v, want %+v", got, want)
	}
}

func fails(t *testing.T, got, want error) {
	t.Helper()
	if !errors.Is(got, want) {
		t.Errorf("got error %v, want %v", got, want)
	}
}

// together runs a function in several goroutines at once.
func together(count int, work func(i int)) {
	var group sync.WaitGroup
	for i := range count {
		group.Add(1)
		go func() {
			defer group.Done()
			work(i)
		}()
	}
	group.Wait()
}

func pickupOf(order string) StopID   { return StopID{order, Pickup} }
func handoverOf(order string) StopID { return StopID{order, Handover} }

func anaAt(pickupBefore, handoverBefore StopID) Candidate {
	return Candidate{"ana", &Placement{pickupBefore, handoverBefore}}
}

// settle returns a statement, which has to come with the given receipt.
func settle(t *testing.T, s *Steward, courier, name string, want Receipt) Statement {
	t.Helper()
	statement, receipt, err := s.Settle(courier, name)
	fails(t, err, nil)
	equal(t, receipt, want)
	return statement
}

func settleError(s *Steward, courier, name string) error {
	_, _, err := s.Settle(courier, name)
	return err
}

// fleet has Ana with the given cash, and Beto with 50,000.
func fleet(t *testing.T, anaCash Pesos) *Steward {
	s := New()
	t.Cleanup(s.Close)
	fails(t, s.Enroll("ana", terms, anaCash), nil)
	fails(t, s.Enroll("beto", terms, 50_000), nil)
	return s
}

// anaLoses has Ana pay for an order that's then canceled.
func anaLoses(t *testing.T, s *Steward, order string, paid Pesos) {
	must(s.ReportPickup("ana", order, paid))
	fails(t, s.Cancel(order), nil)
}

// evening makes the same calls as tests/old_snapshots.tests does for its newest snapshot.
func evening(t *testing.T) *Steward {
	order := func(id string, purchase, collection, change Pesos) Order {
		return Order{id, chapinero, leticia, purchase, collection, change}
	}
	inaki := Candidate{Courier: "iñaki"}

	s := New()
	t.Cleanup(s.Close)
	fails(t, s.Enroll("ana", terms, 120_000), nil)
	fails(t, s.Enroll("iñaki", terms, 5_000), nil)
	fails(t, s.Enroll("carla", terms, MaxPesos), nil)
	fails(t, s.SetTerms("iñaki", tightTerms), nil)
	fails(t, s.SetCashPoints([]CashPoint{{"bank", chapinero, true, false}, {"kiosk", leticia, false, true}}), nil)

	must(s.Offer(order("started", 30_000, 37_000, 13_000), ana))
	must(s.ReportPickup("ana", "started", 31_000))
	must(s.Offer(order("waiting", 20_000, 0, 0), anaAt(handoverOf("started"), end)))
	must(s.Offer(order("spilled", 15_000, 18_000, 0), ana))
	must(s.ReportPickup("ana", "spilled", 15_000))
	fails(t, s.Cancel("spilled"), nil)
	fails(t, s.Cancel("early"), nil)
	must(s.ReportPickup("ana", "early", 4_000))

	must(s.Offer(order("delivered", 0, 42_000, 0), inaki))
	must(s.ReportPickup("iñaki", "delivered", 0))
	must(s.ReportHandover("iñaki", "delivered", 42_000))
	must(s.Offer(order("declined", 0, 0, 0), inaki))
	fails(t, s.Withdraw("iñaki", "declined"), nil)
	must(s.ReportDeposit("iñaki", "n-1", 50_000))
	must(s.ReportChange("carla", "n-1", 7_000))

	fails(t, s.Enroll("elena", terms, 90_000), nil)
	fails(t, s.EndShift("elena"), nil)
	must(s.ReportPickup("elena", "early", 25_000))
	must(s.Repay("elena", "r-1", 6_000, ByTransfer))
	must(s.Repay("elena", "r-2", 8_000, FromCash))
	must(s.ReportHandover("elena", "stray", 3_000))
	must(s.ReportChange("elena", "n-2", 2_000))
	must(s.ReportDeposit("elena", "n-2", 55_000))
	settle(t, s, "elena", "sábado", Counted)
	must(s.ReportDeposit("elena", "n-3", 1_000))
	settle(t, s, "elena", "domingo", Counted)
	must(s.TakeBackRepayment("elena", "r-1", "early", 500))
	return s
}
