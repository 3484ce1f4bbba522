package steward

import (
	"math"
	"testing"
)

func TestOffer(t *testing.T) {
	s := fleet(t, 80_000)
	order := Order{"pedido-ñ", restaurant, customer, 30_000, 37_000, 13_000}
	equal(t, must(s.Offer(order, ana)), Verdict{Outcome: Approved})
	equal(t, must(s.Offer(order, ana)), Verdict{Outcome: AlreadyTheirs})
	equal(t, must(s.Offer(order, beto)), Verdict{Outcome: Taken})
	equal(t, must(s.Standing("ana")), Standing{80_000, terms, []Stop{
		{"pedido-ñ", Pickup, restaurant, 30_000, 0},
		{"pedido-ñ", Handover, customer, 13_000, 50_000},
	}, []Pesos{50_000, 87_000}, true})

	large := Order{ID: "b", Collection: 113_001}
	equal(t, must(s.Offer(large, ana)), Verdict{Unsafe, Breach{3, OverLimit, 1}})
	equal(t, must(s.Offer(Order{ID: "c", Purchase: 60_000}, anaAt(handoverOf("pedido-ñ"), end))),
		Verdict{Unsafe, Breach{1, Short, 10_000}})
	fails(t, s.SetTerms("ana", Terms{Limit: 200_001}), nil)
	equal(t, must(s.Offer(large, ana)).Outcome, Approved)
}

func TestBadCallsLeaveTheStewardUsable(t *testing.T) {
	s := fleet(t, 80_000)
	for _, order := range []Order{
		{}, {ID: "\xff"}, {ID: "a", Purchase: -1}, {ID: "a", Collection: MaxPesos + 1},
		{ID: "a", Collection: MaxPesos, Change: 1}, {ID: "a", Collection: 5, Change: -1},
		{ID: "a", Customer: Place{Latitude: math.NaN()}}, {ID: "a", Restaurant: Place{Longitude: 180.1}},
	} {
		fails(t, errorOf(s.Offer(order, ana)), ErrInvalid)
	}
	for _, bad := range []Terms{{1, 0, 5, 5}, {0, 6, 5, 9}, {0, 0, 6, 5}, {-1, 0, 0, 0}} {
		fails(t, s.SetTerms("ana", bad), ErrInvalid)
	}
	fails(t, s.Enroll("ana", terms, 0), ErrAlreadyEnrolled)
	fails(t, errorOf(s.Standing("carla")), ErrUnknownCourier)
	equal(t, must(s.Offer(Order{ID: "a"}, anaAt(end, pickupOf("b")))), Verdict{Outcome: RouteChanged})
	equal(t, must(s.Standing("ana")), Standing{Cash: 80_000, Terms: terms, OnShift: true})

	s.Close()
	fails(t, errorOf(s.Standing("ana")), ErrClosed)
}

func TestReports(t *testing.T) {
	s := fleet(t, 80_000)
	must(s.Offer(Order{ID: "a", Purchase: 30_000, Collection: 37_000}, ana))
	equal(t, must(s.ReportPickup("ana", "a", 30_000)), Counted)
	equal(t, must(s.ReportHandover("ana", "a", 37_000)), Counted)
	equal(t, must(s.ReportHandover("ana", "b", 500)), Unplanned)
	equal(t, must(s.ReportDeposit("ana", "n", 60_000)), Counted)
	equal(t, must(s.ReportChange("ana", "n", 2_000)), Counted)
	fails(t, errorOf(s.ReportDeposit("beto", "n", 60_000)), ErrConflict)
	fails(t, errorOf(s.ReportDeposit("ana", "m", -1)), ErrInvalid)
	equal(t, must(s.Standing("ana")), Standing{Cash: 29_500, Terms: terms, OnShift: true})
}

func TestWithdraw(t *testing.T) {
	s := fleet(t, 80_000)
	must(s.Offer(Order{ID: "a"}, ana))
	fails(t, s.Withdraw("beto", "a"), ErrNotTheirs)
	fails(t, s.Withdraw("ana", "a"), nil)
	equal(t, must(s.Offer(Order{ID: "a"}, beto)).Outcome, Approved)
	must(s.ReportPickup("beto", "a", 0))
	fails(t, s.Withdraw("beto", "a"), ErrAlreadyStarted)
}

func TestAdvise(t *testing.T) {
	s := fleet(t, 10_000)
	bank := CashPoint{ID: "bank", Place: customer, TakesDeposits: true}
	kiosk := CashPoint{ID: "kiosk", Place: restaurant, GivesChange: true}
	advice := func() Advice { return must(s.Advise("ana", restaurant)) }

	fails(t, s.SetCashPoints(nil), nil)
	equal(t, advice(), Advice{Action: NoCashPoint, Errand: Errand{Kind: CollectChange}})
	fails(t, s.SetCashPoints([]CashPoint{bank, kiosk}), nil)
	equal(t, advice(), Advice{Action: Go, Errand: Errand{CollectChange, 40_000, kiosk, 0, end, false}})

	must(s.Offer(Order{ID: "a", Restaurant: restaurant, Customer: customer, Collection: 100_000}, ana))
	equal(t, advice(), Advice{Action: CarryOn})
	fails(t, s.SetTerms("ana", Terms{Limit: 100_000}), nil)
	equal(t, advice(), Advice{Action: Go, Errand: Errand{Deposit, 10_000, bank, 1, handoverOf("a"), true}})
	fails(t, s.SetTerms("ana", Terms{Limit: 99_999}), nil)
	equal(t, advice(), Advice{Action: Stuck, Breach: Breach{1, OverLimit, 10_001}})
}

func TestRank(t *testing.T) {
	s := fleet(t, 120_000)
	both := []Candidate{beto, ana}
	equal(t, must(s.Rank(Order{ID: "a", Purchase: 40_000}, both)), []Candidate{ana, beto})
	equal(t, must(s.Rank(Order{ID: "a", Collection: 90_000}, both)), []Candidate{beto})
	equal(t, must(s.Rank(Order{ID: "a"}, nil)), nil)
	fails(t, errorOf(s.Rank(Order{ID: "a"}, []Candidate{{Courier: "carla"}})), ErrUnknownCourier)
}

func TestShifts(t *testing.T) {
	s := fleet(t, 80_000)
	fails(t, s.EndShift("ana"), nil)
	equal(t, must(s.Standing("ana")), Standing{Cash: 80_000, Terms: terms, OnShift: false})
	equal(t, must(s.Offer(Order{ID: "a"}, ana)), Verdict{Outcome: OffShift})
	equal(t, must(s.Rank(Order{ID: "a"}, []Candidate{ana, beto})), []Candidate{beto})
	fails(t, s.StartShift("ana"), nil)
	equal(t, must(s.Standing("ana")).OnShift, true)
	equal(t, must(s.Offer(Order{ID: "a"}, ana)).Outcome, Approved)
}

func TestRepay(t *testing.T) {
	s := fleet(t, 50_000)
	anaLoses(t, s, "a", 40_000)
	fails(t, errorOf(s.Repay("ana", "r", 0, ByTransfer)), ErrInvalid)
	fails(t, errorOf(s.Repay("ana", "r", 1, "")), ErrInvalid)
	fails(t, errorOf(s.Repay("ana", "r", 40_001, FromCash)), ErrMoreThanOwed)
	fails(t, errorOf(s.Repay("ana", "r", 10_001, FromCash)), ErrNeedsCash)
	equal(t, must(s.Repay("ana", "r", 4_000, FromCash)), Counted)
	equal(t, must(s.Repay("ana", "r", 4_000, FromCash)), Repeated)
	fails(t, errorOf(s.Repay("ana", "r", 4_000, ByTransfer)), ErrConflict)
	equal(t, must(s.Repay("ana", "s", 20_000, ByTransfer)), Counted)
	equal(t, must(s.Debts("ana")), []Debt{{"a", 40_000, 24_000}})
	equal(t, must(s.Standing("ana")).Cash, 6_000)
}

func TestCorrections(t *testing.T) {
	s := fleet(t, 100_000)
	anaLoses(t, s, "a", 1)
	must(s.ReportHandover("ana", "a", 2))
	must(s.ReportDeposit("ana", "a", 3))
	must(s.ReportChange("ana", "a", 4))
	equal(t, must(s.CorrectPickup("ana", "a", 1, 10_000)), Counted)
	equal(t, must(s.CorrectHandover("ana", "a", 2, 20_000)), Counted)
	equal(t, must(s.CorrectDeposit("ana", "a", 3, 30_000)), Counted)
	equal(t, must(s.CorrectChange("ana", "a", 4, 40_000)), Counted)
	equal(t, must(s.CorrectChange("ana", "a", 4, 40_000)), Repeated)
	fails(t, errorOf(s.CorrectChange("ana", "a", 4, 5)), ErrConflict)
	fails(t, errorOf(s.CorrectChange("beto", "a", 40_000, 5)), ErrNoSuchReport)

	fails(t, s.EndShift("ana"), nil)
	equal(t, settle(t, s, "ana", "sat", Counted), Statement{
		Name: "sat", OpeningCash: 100_000, Handovers: 20_000, Change: 40_000, Pickups: 10_000,
		Deposits: 30_000, RepaidFromCash: 10_000, ClosingCash: 110_000,
	})
	fails(t, errorOf(s.CorrectPickup("ana", "a", 10_000, 9_999)), ErrAlreadyRepaid)
	must(s.CorrectDeposit("ana", "a", 30_000, 3_000))
	equal(t, settle(t, s, "ana", "sun", Counted),
		Statement{Name: "sun", OpeningCash: 110_000, Deposits: -27_000, ClosingCash: 137_000})
}

func TestTakingReportsBack(t *testing.T) {
	s := fleet(t, 100_000)
	before := must(s.Save())
	must(s.Offer(Order{ID: "a"}, ana))
	must(s.ReportPickup("ana", "a", 0))
	must(s.ReportHandover("ana", "a", 0))
	must(s.ReportDeposit("ana", "n", 0))
	must(s.ReportChange("ana", "m", 5))

	fails(t, s.TakeBackChange("ana", "m"), ErrNotZero)
	must(s.CorrectChange("ana", "m", 5, 0))
	fails(t, s.TakeBackChange("ana", "m"), nil)
	fails(t, s.TakeBackDeposit("ana", "n"), nil)
	equal(t, must(s.TakeBackPickup("ana", "a")), true)
	fails(t, errorOf(s.TakeBackPickup("ana", "a")), ErrNoSuchReport)
	equal(t, must(s.TakeBackHandover("ana", "a")), false)
	equal(t, must(s.Save()), before)
}

func TestSaveAndLoad(t *testing.T) {
	s := fleet(t, 80_000)
	must(s.Offer(Order{ID: "a", Purchase: 30_000}, ana))
	must(s.ReportDeposit("ana", "n", 10_000))
	snapshot := must(s.Save())
	fails(t, errorOf(Load(snapshot[:len(snapshot)-1])), ErrBadSnapshot)
	fails(t, errorOf(Load(nil)), ErrBadSnapshot)

	restarted := must(Load(snapshot))
	defer restarted.Close()
	clear(snapshot)
	equal(t, must(restarted.ReportDeposit("ana", "n", 10_000)), Repeated)
	equal(t, must(restarted.Standing("ana")), must(s.Standing("ana")))
}
