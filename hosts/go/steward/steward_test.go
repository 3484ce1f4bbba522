package steward

import (
	"fmt"
	"math"
	"sync/atomic"
	"testing"
)

func TestOffer(t *testing.T) {
	s := fleet(t, 80_000)
	order := Order{"pedido-ñ", restaurant, customer, 30_000, 37_000, 13_000}
	equal(t, must(s.Offer(order, ana)), Verdict{Outcome: Approved})
	equal(t, must(s.Offer(order, ana)), Verdict{Outcome: AlreadyTheirs})
	equal(t, must(s.Offer(order, beto)), Verdict{Outcome: Taken})
	equal(t, must(s.Standing("ana")), Standing{80_000, terms, []Stop{
		{"pedido-ñ", Pickup, restaurant, 30_000, 0},
		{"pedido-ñ", Handover, customer, 13_000, 50_000},
	}, []Pesos{50_000, 87_000}, true})

	large := Order{ID: "b", Collection: 113_001}
	equal(t, must(s.Offer(large, ana)), Verdict{Unsafe, Breach{3, OverLimit, 1}})
	equal(t, must(s.Offer(Order{ID: "c", Purchase: 60_000}, anaAt(handoverOf("pedido-ñ"), end))),
		Verdict{Unsafe, Breach{1, Short, 10_000}})
	fails(t, s.SetTerms("ana", Terms{Limit: 200_001}), nil)
	equal(t, must(s.Offer(large, ana)).Outcome, Approved)
}

func TestBadCallsLeaveTheStewardUsable(t *testing.T) {
	s := fleet(t, 80_000)
	for _, order := range []Order{
		{}, {ID: "\xff"}, {ID: "a", Purchase: -1}, {ID: "a", Collection: MaxPesos + 1},
		{ID: "a", Collection: MaxPesos, Change: 1}, {ID: "a", Collection: 5, Change: -1},
		{ID: "a", Customer: Place{Latitude: math.NaN()}}, {ID: "a", Restaurant: Place{Longitude: 180.1}},
	} {
		fails(t, errorOf(s.Offer(order, ana)), ErrInvalid)
	}
	for _, bad := range []Terms{{1, 0, 5, 5}, {0, 6, 5, 9}, {0, 0, 6, 5}, {-1, 0, 0, 0}} {
		fails(t, s.SetTerms("ana", bad), ErrInvalid)
	}
	fails(t, s.Enroll("ana", terms, 0), ErrAlreadyEnrolled)
	fails(t, errorOf(s.Standing("carla")), ErrUnknownCourier)
	equal(t, must(s.Offer(Order{ID: "a"}, anaAt(end, pickupOf("b")))), Verdict{Outcome: RouteChanged})
	equal(t, must(s.Standing("ana")), Standing{Cash: 80_000, Terms: terms, OnShift: true})

	s.Close()
	fails(t, errorOf(s.Standing("ana")), ErrClosed)
}

func TestOffersAtTheSameTimeShareOneLimit(t *testing.T) {
	s := fleet(t, 50_000)
	var approved atomic.Int64
	together(64, func(i int) {
		if must(s.Offer(Order{ID: fmt.Sprint(i), Collection: 10_000}, ana)).Outcome == Approved {
			approved.Add(1)
		}
		must(s.Standing("ana"))
	})
	equal(t, approved.Load(), 15)
}

func TestAnOfferThatRacesAReportGoesWhereItWasPlaced(t *testing.T) {
	for range 200 {
		s := fleet(t, 100_000)
		must(s.Offer(Order{ID: "a", Collection: 80_000}, ana))
		handover := must(s.Standing("ana")).Stops[1].ID()
		together(3, func(i int) {
			switch i {
			case 0:
				must(s.ReportPickup("ana", "a", 0))
			case 1:
				verdict := must(s.Offer(Order{ID: "b", Purchase: 150_000}, anaAt(handover, handover)))
				equal(t, verdict.Outcome, Unsafe)
			case 2:
				verdict := must(s.Offer(Order{ID: "d", Purchase: 30_000}, anaAt(handover, end)))
				equal(t, verdict.Outcome, Approved)
			}
		})
		var route []StopID
		for _, stop := range must(s.Standing("ana")).Stops {
			route = append(route, stop.ID())
		}
		equal(t, route, []StopID{pickupOf("d"), handover, handoverOf("d")})
	}
}

func TestReports(t *testing.T) {
	s := fleet(t, 80_000)
	must(s.Offer(Order{ID: "a", Purchase: 30_000, Collection: 37_000}, ana))
	equal(t, must(s.ReportPickup("ana", "a", 30_000)), Counted)
	equal(t, must(s.ReportHandover("ana", "a", 37_000)), Counted)
	equal(t, must(s.ReportHandover("ana", "b", 500)), Unplanned)
	equal(t, must(s.ReportDeposit("ana", "n", 60_000)), Counted)
	equal(t, must(s.ReportChange("ana", "n", 2_000)), Counted)
	fails(t, errorOf(s.ReportDeposit("beto", "n", 60_000)), ErrConflict)
	fails(t, errorOf(s.ReportDeposit("ana", "m", -1)), ErrInvalid)
	equal(t, must(s.Standing("ana")), Standing{Cash: 29_500, Terms: terms, OnShift: true})
}

func TestANoticeSentManyTimesAtOnceCountsOnce(t *testing.T) {
	s := fleet(t, 180_000)
	var counted atomic.Int64
	together(64, func(i int) {
		if must(s.ReportDeposit("ana", fmt.Sprint(i%4), 10_000)) == Counted {
			counted.Add(1)
		}
	})
	equal(t, counted.Load(), 4)
	equal(t, must(s.Standing("ana")).Cash, 140_000)
}

func TestWithdraw(t *testing.T) {
	s := fleet(t, 80_000)
	must(s.Offer(Order{ID: "a"}, ana))
	fails(t, s.Withdraw("beto", "a"), ErrNotTheirs)
	fails(t, s.Withdraw("ana", "a"), nil)
	equal(t, must(s.Offer(Order{ID: "a"}, beto)).Outcome, Approved)
	must(s.ReportPickup("beto", "a", 0))
	fails(t, s.Withdraw("beto", "a"), ErrAlreadyStarted)
}

func TestAPickupThatRacesItsCancellationIsOwed(t *testing.T) {
	s := fleet(t, 80_000)
	for i := range 32 {
		must(s.Offer(Order{ID: fmt.Sprint(i), Purchase: 1_000}, ana))
	}
	together(64, func(i int) {
		if order := fmt.Sprint(i / 2); i%2 == 0 {
			must(s.ReportPickup("ana", order, 1_000))
		} else {
			fails(t, s.Cancel(order), nil)
		}
	})

	owed := map[string]Pesos{}
	for _, debt := range must(s.Debts("ana")) {
		owed[debt.Order] += debt.Amount
	}
	equal(t, len(owed), 32)
	for i := range 32 {
		equal(t, owed[fmt.Sprint(i)], 1_000)
	}
	equal(t, must(s.Debts("beto")), nil)
	equal(t, must(s.Offer(Order{ID: "0"}, beto)).Outcome, Canceled)
	equal(t, must(s.Standing("ana")), Standing{Cash: 48_000, Terms: terms, OnShift: true})
}

func TestAPickupThatRacesAnotherCouriersIsOwed(t *testing.T) {
	s := fleet(t, 80_000)
	for i := range 32 {
		order := Order{ID: fmt.Sprint(i), Purchase: 1_000}
		must(s.Offer(order, ana))
		fails(t, s.Withdraw("ana", order.ID), nil)
		together(3, func(call int) {
			switch call {
			case 0:
				must(s.ReportPickup("ana", order.ID, 1_000))
			case 1:
				equal(t, must(s.Offer(order, beto)).Outcome, Approved)
			case 2:
				must(s.ReportPickup("beto", order.ID, 1_000))
			}
		})
		equal(t, must(s.Debts("ana"))[i:], []Debt{{order.ID, 1_000, 0}})
	}
	equal(t, must(s.Debts("beto")), nil)
}

func TestAdvise(t *testing.T) {
	s := fleet(t, 10_000)
	bank := CashPoint{ID: "bank", Place: customer, TakesDeposits: true}
	kiosk := CashPoint{ID: "kiosk", Place: restaurant, GivesChange: true}
	advice := func() Advice { return must(s.Advise("ana", restaurant)) }

	fails(t, s.SetCashPoints(nil), nil)
	equal(t, advice(), Advice{Action: NoCashPoint, Errand: Errand{Kind: CollectChange}})
	fails(t, s.SetCashPoints([]CashPoint{bank, kiosk}), nil)
	equal(t, advice(), Advice{Action: Go, Errand: Errand{CollectChange, 40_000, kiosk, 0, end, false}})

	must(s.Offer(Order{ID: "a", Restaurant: restaurant, Customer: customer, Collection: 100_000}, ana))
	equal(t, advice(), Advice{Action: CarryOn})
	fails(t, s.SetTerms("ana", Terms{Limit: 100_000}), nil)
	equal(t, advice(), Advice{Action: Go, Errand: Errand{Deposit, 10_000, bank, 1, handoverOf("a"), true}})
	fails(t, s.SetTerms("ana", Terms{Limit: 99_999}), nil)
	equal(t, advice(), Advice{Action: Stuck, Breach: Breach{1, OverLimit, 10_001}})
}

func TestRank(t *testing.T) {
	s := fleet(t, 120_000)
	both := []Candidate{beto, ana}
	equal(t, must(s.Rank(Order{ID: "a", Purchase: 40_000}, both)), []Candidate{ana, beto})
	equal(t, must(s.Rank(Order{ID: "a", Collection: 90_000}, both)), []Candidate{beto})
	equal(t, must(s.Rank(Order{ID: "a"}, nil)), nil)
	fails(t, errorOf(s.Rank(Order{ID: "a"}, []Candidate{{Courier: "carla"}})), ErrUnknownCourier)
}

func TestShifts(t *testing.T) {
	s := fleet(t, 80_000)
	fails(t, s.EndShift("ana"), nil)
	equal(t, must(s.Standing("ana")), Standing{Cash: 80_000, Terms: terms, OnShift: false})
	equal(t, must(s.Offer(Order{ID: "a"}, ana)), Verdict{Outcome: OffShift})
	equal(t, must(s.Rank(Order{ID: "a"}, []Candidate{ana, beto})), []Candidate{beto})
	fails(t, s.StartShift("ana"), nil)
	equal(t, must(s.Standing("ana")).OnShift, true)
	equal(t, must(s.Offer(Order{ID: "a"}, ana)).Outcome, Approved)
}

func TestRepay(t *testing.T) {
	s := fleet(t, 50_000)
	anaLoses(t, s, "a", 40_000)
	fails(t, errorOf(s.Repay("ana", "r", 0, ByTransfer)), ErrInvalid)
	fails(t, errorOf(s.Repay("ana", "r", 1, "")), ErrInvalid)
	fails(t, errorOf(s.Repay("ana", "r", 40_001, FromCash)), ErrMoreThanOwed)
	fails(t, errorOf(s.Repay("ana", "r", 10_001, FromCash)), ErrNeedsCash)
	equal(t, must(s.Repay("ana", "r", 4_000, FromCash)), Counted)
	equal(t, must(s.Repay("ana", "r", 4_000, FromCash)), Repeated)
	fails(t, errorOf(s.Repay("ana", "r", 4_000, ByTransfer)), ErrConflict)
	equal(t, must(s.Repay("ana", "s", 20_000, ByTransfer)), Counted)
	equal(t, must(s.Debts("ana")), []Debt{{"a", 40_000, 24_000}})
	equal(t, must(s.Standing("ana")).Cash, 6_000)
}

func TestRepaymentsAtTheSameTimeShareOneDebt(t *testing.T) {
	s := fleet(t, 100_000)
	anaLoses(t, s, "a", 10_500)
	var counted atomic.Int64
	together(64, func(i int) {
		receipt, err := s.Repay("ana", fmt.Sprint(i/2), 1_000, FromCash)
		if receipt == Counted {
			counted.Add(1)
		} else if receipt != Repeated {
			fails(t, err, ErrMoreThanOwed)
		}
	})
	equal(t, counted.Load(), 10)
	equal(t, must(s.Debts("ana")), []Debt{{"a", 10_500, 10_000}})
	equal(t, must(s.Standing("ana")).Cash, 79_500)
}

func TestAnOfferAndARepaymentCantBothHaveTheSameCash(t *testing.T) {
	for range 200 {
		s := fleet(t, 100_000)
		anaLoses(t, s, "a", 40_000)
		var approved bool
		var refusal error
		together(2, func(i int) {
			if i == 0 {
				approved = must(s.Offer(Order{ID: "b", Purchase: 30_000}, ana)).Outcome == Approved
			} else {
				refusal = errorOf(s.Repay("ana", "r", 40_000, FromCash))
			}
		})
		equal(t, refusal, map[bool]error{true: ErrNeedsCash, false: nil}[approved])
	}
}

func TestWhatRacesASettlementIsOnJustOneStatement(t *testing.T) {
	s := fleet(t, 100_000)
	fails(t, s.EndShift("ana"), nil)
	var returned [8][20]Statement
	var counted [20]atomic.Int64
	together(len(returned), func(worker int) {
		for day := range returned[worker] {
			id := fmt.Sprint(worker, "-", day)
			anaLoses(t, s, id, 100)
			must(s.ReportDeposit("ana", id, 7))
			if _, err := s.Repay("ana", id, 30, ByTransfer); err != nil {
				fails(t, err, ErrMoreThanOwed)
			}
			statement, receipt, err := s.Settle("ana", fmt.Sprint(day))
			fails(t, err, nil)
			returned[worker][day] = statement
			if receipt == Counted {
				counted[day].Add(1)
			} else {
				equal(t, receipt, Repeated)
			}
		}
	})
	for day := range counted {
		equal(t, counted[day].Load(), 1)
	}
	settle(t, s, "ana", "last", Counted)

	statements := must(s.Statements("ana"))
	for _, seen := range returned {
		equal(t, seen[:], statements[:len(statements)-1])
	}
	var cash, pickups, deposits, repaid Pesos = 100_000, 0, 0, 0
	for _, made := range statements {
		equal(t, made.OpeningCash, cash)
		cash -= made.Pickups + made.Deposits + made.RepaidFromCash
		equal(t, made.ClosingCash, cash)
		pickups += made.Pickups
		deposits += made.Deposits
		repaid += made.RepaidFromCash + made.Transfers
	}
	equal(t, []Pesos{pickups, deposits, repaid}, []Pesos{16_000, 1_120, 16_000})
	equal(t, must(s.Standing("ana")).Cash, cash)
}

func TestCorrections(t *testing.T) {
	s := fleet(t, 100_000)
	anaLoses(t, s, "a", 1)
	must(s.ReportHandover("ana", "a", 2))
	must(s.ReportDeposit("ana", "a", 3))
	must(s.ReportChange("ana", "a", 4))
	equal(t, must(s.CorrectPickup("ana", "a", 1, 10_000)), Counted)
	equal(t, must(s.CorrectHandover("ana", "a", 2, 20_000)), Counted)
	equal(t, must(s.CorrectDeposit("ana", "a", 3, 30_000)), Counted)
	equal(t, must(s.CorrectChange("ana", "a", 4, 40_000)), Counted)
	equal(t, must(s.CorrectChange("ana", "a", 4, 40_000)), Repeated)
	fails(t, errorOf(s.CorrectChange("ana", "a", 4, 5)), ErrConflict)
	fails(t, errorOf(s.CorrectChange("beto", "a", 40_000, 5)), ErrNoSuchReport)

	fails(t, s.EndShift("ana"), nil)
	equal(t, settle(t, s, "ana", "sat", Counted), Statement{
		Name: "sat", OpeningCash: 100_000, Handovers: 20_000, Change: 40_000, Pickups: 10_000,
		Deposits: 30_000, RepaidFromCash: 10_000, ClosingCash: 110_000,
	})
	fails(t, errorOf(s.CorrectPickup("ana", "a", 10_000, 9_999)), ErrAlreadyRepaid)
	must(s.CorrectDeposit("ana", "a", 30_000, 3_000))
	equal(t, settle(t, s, "ana", "sun", Counted),
		Statement{Name: "sun", OpeningCash: 110_000, Deposits: -27_000, ClosingCash: 137_000})
}

func TestJustOneOfTheCorrectionsThatRaceCounts(t *testing.T) {
	s := fleet(t, 100_000)
	must(s.ReportDeposit("ana", "n", 500_000))
	var counted, repeated, winner atomic.Int64
	together(64, func(i int) {
		right := Pesos(50_000 + i%4)
		switch receipt, err := s.CorrectDeposit("ana", "n", 500_000, right); receipt {
		case Counted:
			counted.Add(1)
			winner.Store(int64(right))
		case Repeated:
			repeated.Add(1)
		default:
			fails(t, err, ErrConflict)
		}
	})
	equal(t, []int64{counted.Load(), repeated.Load()}, []int64{1, 15})
	equal(t, must(s.Standing("ana")).Cash, 100_000-Pesos(winner.Load()))
}

func TestARepaymentThatRacesACorrectionIsNeverMoreThanTheDebt(t *testing.T) {
	for range 200 {
		s := fleet(t, 100_000)
		anaLoses(t, s, "a", 40_000)
		var refusals [2]error
		together(2, func(i int) {
			if i == 0 {
				refusals[i] = errorOf(s.Repay("ana", "r", 40_000, ByTransfer))
			} else {
				refusals[i] = errorOf(s.CorrectPickup("ana", "a", 40_000, 4_000))
			}
		})
		if refusals[0] == nil {
			fails(t, refusals[1], ErrAlreadyRepaid)
			equal(t, must(s.Debts("ana")), []Debt{{"a", 40_000, 40_000}})
		} else {
			equal(t, refusals, [2]error{ErrMoreThanOwed, nil})
			equal(t, must(s.Debts("ana")), []Debt{{"a", 4_000, 0}})
		}
	}
}

func TestACorrectionOfOpeningCashThatRacesASettlementIsOnItOrRefused(t *testing.T) {
	for range 200 {
		s := fleet(t, 1_000_000)
		fails(t, s.EndShift("ana"), nil)
		var refusal error
		together(2, func(i int) {
			if i == 0 {
				refusal = errorOf(s.CorrectOpeningCash("ana", 1_000_000, 100_000))
			} else {
				settle(t, s, "ana", "2027-01-09", Counted)
			}
		})
		opening := must(s.Statements("ana"))[0].OpeningCash
		equal(t, opening, map[error]Pesos{nil: 100_000, ErrAlreadySettled: 1_000_000}[refusal])
		equal(t, must(s.Standing("ana")).Cash, opening)
		equal(t, must(s.CorrectOpeningCash("ana", 5, opening)), Repeated)
		fails(t, errorOf(s.CorrectOpeningCash("ana", 5, 6)), ErrConflict)
	}
}

func TestTakingReportsBack(t *testing.T) {
	s := fleet(t, 100_000)
	before := must(s.Save())
	must(s.Offer(Order{ID: "a"}, ana))
	must(s.ReportPickup("ana", "a", 0))
	must(s.ReportHandover("ana", "a", 0))
	must(s.ReportDeposit("ana", "n", 0))
	must(s.ReportChange("ana", "m", 5))

	fails(t, s.TakeBackChange("ana", "m"), ErrNotZero)
	must(s.CorrectChange("ana", "m", 5, 0))
	fails(t, s.TakeBackChange("ana", "m"), nil)
	fails(t, s.TakeBackDeposit("ana", "n"), nil)
	equal(t, must(s.TakeBackPickup("ana", "a")), true)
	fails(t, errorOf(s.TakeBackPickup("ana", "a")), ErrNoSuchReport)
	equal(t, must(s.TakeBackHandover("ana", "a")), false)
	equal(t, must(s.Save()), before)
}

func TestTakingBackAReportNeverLosesADebtThatItRaces(t *testing.T) {
	for range 200 {
		s := fleet(t, 100_000)
		must(s.Offer(Order{ID: "c"}, beto))
		must(s.ReportPickup("beto", "c", 0))
		var seen []Debt
		var refusal error
		together(2, func(i int) {
			if i == 0 {
				must(s.ReportPickup("ana", "c", 40_000))
				seen = must(s.Debts("ana"))
			} else {
				refusal = errorOf(s.TakeBackPickup("beto", "c"))
			}
		})
		equal(t, refusal, map[bool]error{true: ErrWouldLoseDebt, false: nil}[seen != nil])
		equal(t, must(s.Debts("ana")), seen)
	}
}

func TestReversalsAtTheSameTimeCountOnceEach(t *testing.T) {
	s := fleet(t, 100_000)
	anaLoses(t, s, "a", 40_000)
	must(s.Repay("ana", "r", 10_500, FromCash))
	fails(t, errorOf(s.TakeBackRepayment("ana", "t", "a", 0)), ErrInvalid)
	fails(t, errorOf(s.TakeBackRepayment("ana", "t", "\xff", 1)), ErrInvalid)
	var counted atomic.Int64
	together(64, func(i int) {
		receipt, err := s.TakeBackRepayment("ana", fmt.Sprint(i/2), "a", 1_000)
		if receipt == Counted {
			counted.Add(1)
		} else if receipt != Repeated {
			fails(t, err, ErrMoreThanRepaid)
		}
	})
	equal(t, counted.Load(), 10)
	equal(t, must(s.Debts("ana")), []Debt{{"a", 40_000, 500}})
	equal(t, must(s.Standing("ana")).Cash, 59_500)
}

func TestSaveAndLoad(t *testing.T) {
	s := fleet(t, 80_000)
	must(s.Offer(Order{ID: "a", Purchase: 30_000}, ana))
	must(s.ReportDeposit("ana", "n", 10_000))
	snapshot := must(s.Save())
	fails(t, errorOf(Load(snapshot[:len(snapshot)-1])), ErrBadSnapshot)
	fails(t, errorOf(Load(nil)), ErrBadSnapshot)

	restarted := must(Load(snapshot))
	defer restarted.Close()
	clear(snapshot)
	equal(t, must(restarted.ReportDeposit("ana", "n", 10_000)), Repeated)
	equal(t, must(restarted.Standing("ana")), must(s.Standing("ana")))
}
