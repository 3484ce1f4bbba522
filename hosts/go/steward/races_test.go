package steward

// In each of these tests, several goroutines call one Steward at the same time.

import (
	"fmt"
	"sync/atomic"
	"testing"
)

// race makes the calls at the same time, and waits for them all.
func race(calls ...func()) { together(len(calls), func(i int) { calls[i]() }) }

// inRounds plays a race on many new fleets, so that its calls come in different orders.
func inRounds(t *testing.T, anaCash Pesos, round func(s *Steward)) {
	for range 200 {
		round(fleet(t, anaCash))
	}
}

func TestOffersAtTheSameTimeShareOneLimit(t *testing.T) {
	s := fleet(t, 50_000)
	var approved atomic.Int64
	together(64, func(i int) {
		if must(s.Offer(Order{ID: fmt.Sprint(i), Collection: 10_000}, ana)).Outcome == Approved {
			approved.Add(1)
		}
		must(s.Standing("ana"))
	})
	equal(t, approved.Load(), 15)
}

func TestAnOfferThatRacesAReportGoesWhereItWasPlaced(t *testing.T) {
	inRounds(t, 100_000, func(s *Steward) {
		must(s.Offer(Order{ID: "a", Collection: 80_000}, ana))
		handover := must(s.Standing("ana")).Stops[1].ID()
		var large, small Verdict
		race(
			func() { must(s.ReportPickup("ana", "a", 0)) },
			func() { large = must(s.Offer(Order{ID: "b", Purchase: 150_000}, anaAt(handover, handover))) },
			func() { small = must(s.Offer(Order{ID: "d", Purchase: 30_000}, anaAt(handover, end))) },
		)
		equal(t, large.Outcome, Unsafe)
		equal(t, small.Outcome, Approved)
		var route []StopID
		for _, stop := range must(s.Standing("ana")).Stops {
			route = append(route, stop.ID())
		}
		equal(t, route, []StopID{pickupOf("d"), handover, handoverOf("d")})
	})
}

func TestANoticeSentManyTimesAtOnceCountsOnce(t *testing.T) {
	s := fleet(t, 180_000)
	var counted atomic.Int64
	together(64, func(i int) {
		if must(s.ReportDeposit("ana", fmt.Sprint(i%4), 10_000)) == Counted {
			counted.Add(1)
		}
	})
	equal(t, counted.Load(), 4)
	equal(t, must(s.Standing("ana")).Cash, 140_000)
}

func TestAPickupThatRacesItsCancellationIsOwed(t *testing.T) {
	s := fleet(t, 80_000)
	for i := range 32 {
		must(s.Offer(Order{ID: fmt.Sprint(i), Purchase: 1_000}, ana))
	}
	together(64, func(i int) {
		if order := fmt.Sprint(i / 2); i%2 == 0 {
			must(s.ReportPickup("ana", order, 1_000))
		} else {
			fails(t, s.Cancel(order), nil)
		}
	})

	owed := map[string]Pesos{}
	for _, debt := range must(s.Debts("ana")) {
		owed[debt.Order] += debt.Amount
	}
	equal(t, len(owed), 32)
	for i := range 32 {
		equal(t, owed[fmt.Sprint(i)], 1_000)
	}
	equal(t, must(s.Debts("beto")), nil)
	equal(t, must(s.Offer(Order{ID: "0"}, beto)).Outcome, Canceled)
	equal(t, must(s.Standing("ana")), Standing{Cash: 48_000, Terms: terms, OnShift: true})
}

func TestAPickupThatRacesAnotherCouriersIsOwed(t *testing.T) {
	s := fleet(t, 80_000)
	for i := range 32 {
		order := Order{ID: fmt.Sprint(i), Purchase: 1_000}
		must(s.Offer(order, ana))
		fails(t, s.Withdraw("ana", order.ID), nil)
		race(
			func() { must(s.ReportPickup("ana", order.ID, 1_000)) },
			func() { equal(t, must(s.Offer(order, beto)).Outcome, Approved) },
			func() { must(s.ReportPickup("beto", order.ID, 1_000)) },
		)
		equal(t, must(s.Debts("ana"))[i:], []Debt{{order.ID, 1_000, 0}})
	}
	equal(t, must(s.Debts("beto")), nil)
}

func TestRepaymentsAtTheSameTimeShareOneDebt(t *testing.T) {
	s := fleet(t, 100_000)
	anaLoses(t, s, "a", 10_500)
	var counted atomic.Int64
	together(64, func(i int) {
		receipt, err := s.Repay("ana", fmt.Sprint(i/2), 1_000, FromCash)
		if receipt == Counted {
			counted.Add(1)
		} else if receipt != Repeated {
			fails(t, err, ErrMoreThanOwed)
		}
	})
	equal(t, counted.Load(), 10)
	equal(t, must(s.Debts("ana")), []Debt{{"a", 10_500, 10_000}})
	equal(t, must(s.Standing("ana")).Cash, 79_500)
}

func TestAnOfferAndARepaymentCantBothHaveTheSameCash(t *testing.T) {
	inRounds(t, 100_000, func(s *Steward) {
		anaLoses(t, s, "a", 40_000)
		var approved bool
		var refusal error
		race(
			func() { approved = must(s.Offer(Order{ID: "b", Purchase: 30_000}, ana)).Outcome == Approved },
			func() { refusal = errorOf(s.Repay("ana", "r", 40_000, FromCash)) },
		)
		equal(t, refusal, map[bool]error{true: ErrNeedsCash, false: nil}[approved])
	})
}

func TestWhatRacesASettlementIsOnJustOneStatement(t *testing.T) {
	s := fleet(t, 100_000)
	fails(t, s.EndShift("ana"), nil)
	var returned [8][20]Statement
	var counted [20]atomic.Int64
	together(len(returned), func(worker int) {
		for day := range returned[worker] {
			id := fmt.Sprint(worker, "-", day)
			anaLoses(t, s, id, 100)
			must(s.ReportDeposit("ana", id, 7))
			if _, err := s.Repay("ana", id, 30, ByTransfer); err != nil {
				fails(t, err, ErrMoreThanOwed)
			}
			statement, receipt, err := s.Settle("ana", fmt.Sprint(day))
			fails(t, err, nil)
			returned[worker][day] = statement
			if receipt == Counted {
				counted[day].Add(1)
			} else {
				equal(t, receipt, Repeated)
			}
		}
	})
	for day := range counted {
		equal(t, counted[day].Load(), 1)
	}
	settle(t, s, "ana", "last", Counted)

	statements := must(s.Statements("ana"))
	for _, seen := range returned {
		equal(t, seen[:], statements[:len(statements)-1])
	}
	var cash, pickups, deposits, repaid Pesos = 100_000, 0, 0, 0
	for _, made := range statements {
		equal(t, made.OpeningCash, cash)
		cash -= made.Pickups + made.Deposits + made.RepaidFromCash
		equal(t, made.ClosingCash, cash)
		pickups += made.Pickups
		deposits += made.Deposits
		repaid += made.RepaidFromCash + made.Transfers
	}
	equal(t, []Pesos{pickups, deposits, repaid}, []Pesos{16_000, 1_120, 16_000})
	equal(t, must(s.Standing("ana")).Cash, cash)
}

func TestJustOneOfTheCorrectionsThatRaceCounts(t *testing.T) {
	s := fleet(t, 100_000)
	must(s.ReportDeposit("ana", "n", 500_000))
	var counted, repeated, winner atomic.Int64
	together(64, func(i int) {
		right := Pesos(50_000 + i%4)
		switch receipt, err := s.CorrectDeposit("ana", "n", 500_000, right); receipt {
		case Counted:
			counted.Add(1)
			winner.Store(int64(right))
		case Repeated:
			repeated.Add(1)
		default:
			fails(t, err, ErrConflict)
		}
	})
	equal(t, []int64{counted.Load(), repeated.Load()}, []int64{1, 15})
	equal(t, must(s.Standing("ana")).Cash, 100_000-Pesos(winner.Load()))
}

func TestARepaymentThatRacesACorrectionIsNeverMoreThanTheDebt(t *testing.T) {
	inRounds(t, 100_000, func(s *Steward) {
		anaLoses(t, s, "a", 40_000)
		var refusals [2]error
		race(
			func() { refusals[0] = errorOf(s.Repay("ana", "r", 40_000, ByTransfer)) },
			func() { refusals[1] = errorOf(s.CorrectPickup("ana", "a", 40_000, 4_000)) },
		)
		if refusals[0] == nil {
			fails(t, refusals[1], ErrAlreadyRepaid)
			equal(t, must(s.Debts("ana")), []Debt{{"a", 40_000, 40_000}})
		} else {
			equal(t, refusals, [2]error{ErrMoreThanOwed, nil})
			equal(t, must(s.Debts("ana")), []Debt{{"a", 4_000, 0}})
		}
	})
}

func TestACorrectionOfOpeningCashThatRacesASettlementIsOnItOrRefused(t *testing.T) {
	inRounds(t, 1_000_000, func(s *Steward) {
		fails(t, s.EndShift("ana"), nil)
		var refusal error
		race(
			func() { refusal = errorOf(s.CorrectOpeningCash("ana", 1_000_000, 100_000)) },
			func() { settle(t, s, "ana", "2027-01-09", Counted) },
		)
		opening := must(s.Statements("ana"))[0].OpeningCash
		equal(t, opening, map[error]Pesos{nil: 100_000, ErrAlreadySettled: 1_000_000}[refusal])
		equal(t, must(s.Standing("ana")).Cash, opening)
		equal(t, must(s.CorrectOpeningCash("ana", 5, opening)), Repeated)
		fails(t, errorOf(s.CorrectOpeningCash("ana", 5, 6)), ErrConflict)
	})
}

func TestTakingBackAReportNeverLosesADebtThatItRaces(t *testing.T) {
	inRounds(t, 100_000, func(s *Steward) {
		must(s.Offer(Order{ID: "c"}, beto))
		must(s.ReportPickup("beto", "c", 0))
		var seen []Debt
		var refusal error
		race(
			func() {
				must(s.ReportPickup("ana", "c", 40_000))
				seen = must(s.Debts("ana"))
			},
			func() { refusal = errorOf(s.TakeBackPickup("beto", "c")) },
		)
		equal(t, refusal, map[bool]error{true: ErrWouldLoseDebt, false: nil}[seen != nil])
		equal(t, must(s.Debts("ana")), seen)
	})
}

func TestReversalsAtTheSameTimeCountOnceEach(t *testing.T) {
	s := fleet(t, 100_000)
	anaLoses(t, s, "a", 40_000)
	must(s.Repay("ana", "r", 10_500, FromCash))
	fails(t, errorOf(s.TakeBackRepayment("ana", "t", "a", 0)), ErrInvalid)
	fails(t, errorOf(s.TakeBackRepayment("ana", "t", "\xff", 1)), ErrInvalid)
	var counted atomic.Int64
	together(64, func(i int) {
		receipt, err := s.TakeBackRepayment("ana", fmt.Sprint(i/2), "a", 1_000)
		if receipt == Counted {
			counted.Add(1)
		} else if receipt != Repeated {
			fails(t, err, ErrMoreThanRepaid)
		}
	})
	equal(t, counted.Load(), 10)
	equal(t, must(s.Debts("ana")), []Debt{{"a", 40_000, 500}})
	equal(t, must(s.Standing("ana")).Cash, 59_500)
}
