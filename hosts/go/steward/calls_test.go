package steward

// These tests hold every method to the rules that all of them share.

import (
	"fmt"
	"math"
	"reflect"
	"slices"
	"strings"
	"sync"
	"testing"
	"time"
)

// inputs has a value for each kind of argument.
type inputs struct {
	courier, id string
	amount      Pesos
	recorded    Pesos
	place       Place
	terms       Terms
}

var valid = inputs{"ana", "a", 1_000, 2_000, restaurant, terms}

func (in inputs) order() Order {
	return Order{ID: in.id, Restaurant: in.place, Customer: in.place, Purchase: in.amount}
}

// calls lists each method but Close, with whether it changes the Steward and which inputs it takes.
var calls = map[string]struct {
	edits bool
	takes string
	make  func(*Steward, inputs) error
}{
	"Enroll": {true, "courier terms amount", func(s *Steward, in inputs) error {
		return s.Enroll(in.courier, in.terms, in.amount)
	}},
	"SetTerms": {true, "courier terms", func(s *Steward, in inputs) error { return s.SetTerms(in.courier, in.terms) }},
	"SetCashPoints": {true, "id place", func(s *Steward, in inputs) error {
		return s.SetCashPoints([]CashPoint{{ID: "bank"}, {ID: in.id, Place: in.place}})
	}},
	"Offer": {true, "courier id place amount", func(s *Steward, in inputs) error {
		return errorOf(s.Offer(in.order(), Candidate{Courier: in.courier}))
	}},
	"ReportPickup":   {true, "courier id amount", reportBy((*Steward).ReportPickup)},
	"ReportHandover": {true, "courier id amount", reportBy((*Steward).ReportHandover)},
	"ReportDeposit":  {true, "courier id amount", reportBy((*Steward).ReportDeposit)},
	"ReportChange":   {true, "courier id amount", reportBy((*Steward).ReportChange)},
	"Cancel":         {true, "id", func(s *Steward, in inputs) error { return s.Cancel(in.id) }},
	"Withdraw":       {true, "courier id", func(s *Steward, in inputs) error { return s.Withdraw(in.courier, in.id) }},
	"StartShift":     {true, "courier", func(s *Steward, in inputs) error { return s.StartShift(in.courier) }},
	"EndShift":       {true, "courier", func(s *Steward, in inputs) error { return s.EndShift(in.courier) }},

	"CorrectPickup":   {true, "courier id recorded amount", correctBy((*Steward).CorrectPickup)},
	"CorrectHandover": {true, "courier id recorded amount", correctBy((*Steward).CorrectHandover)},
	"CorrectDeposit":  {true, "courier id recorded amount", correctBy((*Steward).CorrectDeposit)},
	"CorrectChange":   {true, "courier id recorded amount", correctBy((*Steward).CorrectChange)},
	"CorrectOpeningCash": {true, "courier recorded amount", func(s *Steward, in inputs) error {
		return errorOf(s.CorrectOpeningCash(in.courier, in.recorded, in.amount))
	}},
	"TakeBackPickup": {true, "courier id", func(s *Steward, in inputs) error {
		return errorOf(s.TakeBackPickup(in.courier, in.id))
	}},
	"TakeBackHandover": {true, "courier id", func(s *Steward, in inputs) error {
		return errorOf(s.TakeBackHandover(in.courier, in.id))
	}},
	"TakeBackDeposit": {true, "courier id", func(s *Steward, in inputs) error { return s.TakeBackDeposit(in.courier, in.id) }},
	"TakeBackChange":  {true, "courier id", func(s *Steward, in inputs) error { return s.TakeBackChange(in.courier, in.id) }},
	"Repay": {true, "courier id amount", func(s *Steward, in inputs) error {
		return errorOf(s.Repay(in.courier, in.id, in.amount, ByTransfer))
	}},
	"TakeBackRepayment": {true, "courier id amount", func(s *Steward, in inputs) error {
		return errorOf(s.TakeBackRepayment(in.courier, in.id, "early", in.amount))
	}},
	"Settle":     {true, "courier id", func(s *Steward, in inputs) error { return settleError(s, in.courier, in.id) }},
	"Statements": {false, "courier", func(s *Steward, in inputs) error { return errorOf(s.Statements(in.courier)) }},
	"Rank": {false, "courier id place amount", func(s *Steward, in inputs) error {
		return errorOf(s.Rank(in.order(), []Candidate{beto, {Courier: in.courier}}))
	}},
	"Advise":   {false, "courier place", func(s *Steward, in inputs) error { return errorOf(s.Advise(in.courier, in.place)) }},
	"Standing": {false, "courier", func(s *Steward, in inputs) error { return errorOf(s.Standing(in.courier)) }},
	"Debts":    {false, "courier", func(s *Steward, in inputs) error { return errorOf(s.Debts(in.courier)) }},
	"Save":     {false, "", func(s *Steward, _ inputs) error { return errorOf(s.Save()) }},
}

func reportBy(method func(*Steward, string, string, Pesos) (Receipt, error)) func(*Steward, inputs) error {
	return func(s *Steward, in inputs) error { return errorOf(method(s, in.courier, in.id, in.amount)) }
}

func correctBy(method func(*Steward, string, string, Pesos, Pesos) (Receipt, error)) func(*Steward, inputs) error {
	return func(s *Steward, in inputs) error {
		return errorOf(method(s, in.courier, in.id, in.recorded, in.amount))
	}
}

func TestEveryMethodIsListed(t *testing.T) {
	methods := reflect.TypeOf(&Steward{})
	for i := range methods.NumMethod() {
		if name := methods.Method(i).Name; name != "Close" && calls[name].make == nil {
			t.Errorf("%s isn't in calls", name)
		}
	}
}

// A bad value that got as far as the library would stop the call, and could lose the whole state.
func TestEveryBadArgumentIsRefusedAndChangesNothing(t *testing.T) {
	bad := map[string][]inputs{}
	with := func(name string, change func(*inputs)) {
		in := valid
		change(&in)
		bad[name] = append(bad[name], in)
	}
	for _, id := range []string{"", "\xff", "a\xc3", "\xed\xa0\x80"} {
		with("courier", func(in *inputs) { in.courier = id })
		with("id", func(in *inputs) { in.id = id })
	}
	for _, amount := range []Pesos{-1, MaxPesos + 1, math.MinInt64, math.MaxInt64} {
		with("amount", func(in *inputs) { in.amount = amount })
		with("recorded", func(in *inputs) { in.recorded = amount })
	}
	for _, place := range []Place{
		{90.000001, 0}, {-90.000001, 0}, {0, 180.000001}, {0, -180.000001},
		{math.NaN(), 0}, {0, math.NaN()}, {math.Inf(1), 0}, {0, math.Inf(-1)},
	} {
		with("place", func(in *inputs) { in.place = place })
	}
	for _, terms := range []Terms{{1, 0, 5, 5}, {0, 6, 5, 9}, {0, 0, 6, 5}, {-1, 0, 0, 0}, {0, 0, 0, MaxPesos + 1}} {
		with("terms", func(in *inputs) { in.terms = terms })
	}

	for name, call := range calls {
		t.Run(name, func(t *testing.T) {
			s := evening(t)
			before := must(s.Save())
			for _, argument := range strings.Fields(call.takes) {
				for _, in := range bad[argument] {
					fails(t, call.make(s, in), ErrInvalid)
				}
			}
			if strings.Contains(call.takes, "courier") && name != "Enroll" {
				stranger := valid
				stranger.courier = "dario"
				fails(t, call.make(s, stranger), ErrUnknownCourier)
			}
			equal(t, must(s.Save()), before)

			s.Close()
			fails(t, call.make(s, valid), ErrClosed)
		})
	}
}

// waits holds a lock while it starts a call, and checks that the call doesn't get past it.
func waits(t *testing.T, lock sync.Locker, call func()) {
	t.Helper()
	done := make(chan struct{})
	lock.Lock()
	go func() {
		defer close(done)
		call()
	}()
	select {
	case <-done:
		t.Error("the call didn't wait for the lock")
	case <-time.After(50 * time.Millisecond):
	}
	lock.Unlock()
	<-done
}

// Go's race detector can't see into the library, so it would miss a call that took the wrong lock.
func TestEveryMethodWaitsForTheCallsThatItCouldRace(t *testing.T) {
	for name, call := range calls {
		t.Run(name, func(t *testing.T) {
			s := fleet(t, 50_000)
			var other sync.Locker = &s.mutex
			if call.edits {
				other = s.mutex.RLocker()
			}
			waits(t, other, func() { _ = call.make(s, valid) })
		})
	}
	s := fleet(t, 50_000)
	waits(t, s.mutex.RLocker(), s.Close)
}

func TestASnapshotThatIsTakenDuringOtherCallsIsWhole(t *testing.T) {
	s := fleet(t, 0)
	together(8, func(worker int) {
		for i := range 50 {
			id := fmt.Sprint(worker, "-", i)
			fails(t, s.Cancel(id), nil)
			must(s.ReportPickup("ana", id, 1))

			restarted := must(Load(must(s.Save())))
			debts := must(restarted.Debts("ana"))
			equal(t, slices.Contains(debts, Debt{id, 1, 0}), true)
			equal(t, must(restarted.Standing("ana")).Cash, -Pesos(len(debts)))
			restarted.Close()
		}
	})
	equal(t, len(must(s.Debts("ana"))), 400)
}
