package steward

// The proofs stop at the library's exports. These tests check that each value reaches them, and
// comes back, as it was given.

import (
	"bytes"
	"os"
	"path/filepath"
	"strconv"
	"testing"
	"unsafe"
)

// oldSnapshots returns what earlier builds wrote, oldest first.
func oldSnapshots(t *testing.T) (snapshots [][]byte) {
	for _, path := range must(filepath.Glob("../../../tests/snapshots/*")) {
		snapshots = append(snapshots, must(os.ReadFile(path)))
	}
	if len(snapshots) == 0 {
		t.Fatal("found no snapshots")
	}
	return snapshots
}

// Stet's tests reach these same bytes without Go, so this even notices two fields that are swapped
// on the way in and swapped back on the way out.
func TestCallsFromGoLeaveTheSameStateAsCallsFromStet(t *testing.T) {
	snapshots, saved := oldSnapshots(t), must(evening(t).Save())
	if !bytes.Equal(saved, snapshots[len(snapshots)-1]) {
		t.Errorf("saved %x, which isn't the newest snapshot", saved)
	}
}

func TestAnOldSnapshotLoads(t *testing.T) {
	for _, snapshot := range oldSnapshots(t) {
		s := must(Load(snapshot))
		t.Cleanup(s.Close)
		equal(t, must(s.Standing("ana")), Standing{70_000, terms, []Stop{
			{"waiting", Pickup, chapinero, 20_000, 0},
			{"started", Handover, leticia, 13_000, 50_000},
			{"waiting", Handover, leticia, 0, 0},
		}, []Pesos{50_000, 87_000, 87_000}, true})
		equal(t, must(s.Standing("iñaki")), Standing{Cash: -3_000, Terms: tightTerms, OnShift: true})
		equal(t, must(s.Debts("ana")), []Debt{{"spilled", 15_000, 0}, {"early", 4_000, 0}})
		equal(t, must(s.ReportDeposit("iñaki", "n-1", 50_000)), Repeated)
	}
}

func TestAStatementsFiguresComeBackInTheirPlaces(t *testing.T) {
	s := evening(t)
	saturday := Statement{
		Name: "sábado", OpeningCash: 90_000, Handovers: 3_000, Change: 2_000, Pickups: 25_000,
		Deposits: 55_000, RepaidFromCash: 15_000, Transfers: 6_000, ClosingCash: 0, StillOwed: 4_000,
	}
	sunday := Statement{Name: "domingo", Deposits: 1_000, ClosingCash: -1_000, StillOwed: 4_000}
	equal(t, settle(t, s, "elena", "sábado", Repeated), saturday)
	equal(t, must(s.Statements("elena")), []Statement{saturday, sunday})
	equal(t, must(s.Statements("ana")), nil)

	fails(t, settleError(s, "ana", "sábado"), ErrOnShift)
	fails(t, s.EndShift("ana"), nil)
	fails(t, settleError(s, "ana", "sábado"), ErrStopsLeft)
}

func TestAdviceDependsOnWhereTheCourierIs(t *testing.T) {
	s := fleet(t, 180_000)
	banks := []CashPoint{
		{"north-west", Place{4.7, -74.1}, true, false}, {"north-east", Place{4.7, -74.0}, true, true},
		{"south-west", Place{4.6, -74.1}, true, true}, {"south-east", Place{4.6, -74.0}, true, false},
	}
	fails(t, s.SetCashPoints(banks), nil)
	for _, bank := range banks {
		equal(t, must(s.Advise("ana", bank.Place)), Advice{Action: Go, Errand: Errand{Deposit, 130_000, bank, 0, end, false}})
		equal(t, must(s.Advise("beto", bank.Place)), Advice{Action: CarryOn})
	}

	// Of two banks that are equally near, she's sent to the one that's listed first.
	equal(t, must(s.Advise("ana", Place{4.7, -74.05})).Errand.Point, banks[0])
}

func TestRankJudgesEachCandidateAtItsOwnPlacement(t *testing.T) {
	// Ana can only afford the purchase between her handover and her next pickup.
	s := fleet(t, 0)
	must(s.Offer(Order{ID: "a", Collection: 100_000}, ana))
	must(s.Offer(Order{ID: "b", Purchase: 50_000}, ana))
	order := Order{ID: "c", Purchase: 80_000, Collection: 80_000}
	first, between := pickupOf("a"), pickupOf("b")
	affordable, spread := anaAt(between, between), anaAt(between, handoverOf("b"))

	equal(t, must(s.Rank(order, []Candidate{
		anaAt(first, first), ana, anaAt(pickupOf("gone"), between), affordable,
		anaAt(handoverOf("a"), between), spread, anaAt(end, end),
	})), []Candidate{affordable})
	equal(t, must(s.Offer(order, spread)), Verdict{Unsafe, Breach{3, Short, 30_000}})
	equal(t, must(s.Offer(order, affordable)).Outcome, Approved)
}

func TestRankKeepsTheOrderOfCandidatesWhoTie(t *testing.T) {
	s := fleet(t, 50_000)
	for _, tied := range [][]Candidate{{ana, beto}, {beto, ana}, {ana, beto, ana}} {
		equal(t, must(s.Rank(Order{ID: "a", Purchase: 1}, tied)), tied)
	}
}

func TestABadPlacementIsRefusedAndNotPutRight(t *testing.T) {
	s := fleet(t, 50_000)
	must(s.Offer(Order{ID: "a"}, ana))
	before := must(s.Save())
	for _, bad := range []Candidate{anaAt(handoverOf("a"), pickupOf("a")), anaAt(end, handoverOf("a"))} {
		fails(t, errorOf(s.Offer(Order{ID: "b"}, bad)), ErrBadPlacement)
		fails(t, errorOf(s.Rank(Order{ID: "b"}, []Candidate{beto, bad})), ErrBadPlacement)
	}
	for _, missing := range []StopID{pickupOf("z"), handoverOf("A"), pickupOf("b")} {
		for _, stale := range []Candidate{anaAt(missing, end), anaAt(end, missing)} {
			equal(t, must(s.Offer(Order{ID: "b"}, stale)), Verdict{Outcome: RouteChanged})
			equal(t, must(s.Rank(Order{ID: "b"}, []Candidate{stale, beto})), []Candidate{beto})
		}
	}
	// A name that's half filled in mustn't be taken for the end of the route, or for a pickup.
	for _, garbled := range []StopID{{Order: "a"}, {Kind: Pickup}, {"a", "deposit"}, pickupOf("\xff")} {
		for _, invalid := range []Candidate{anaAt(garbled, end), anaAt(pickupOf("a"), garbled)} {
			fails(t, errorOf(s.Offer(Order{ID: "b"}, invalid)), ErrInvalid)
			fails(t, errorOf(s.Rank(Order{ID: "b"}, []Candidate{beto, invalid})), ErrInvalid)
		}
	}
	equal(t, must(s.Save()), before)
}

func TestIdsAreComparedExactly(t *testing.T) {
	s := fleet(t, 0)
	long := string(bytes.Repeat([]byte("n"), 70_000))
	var owed []Debt
	for _, id := range []string{"n", "N", " n", "n ", "n\x00", "n\x00n", "\u00f1", "n\u0303", long + "1", long + "2"} {
		fails(t, s.Enroll(id, terms, 0), nil)
		equal(t, must(s.ReportDeposit(id, id, 1)), Counted)
		equal(t, must(s.ReportPickup("ana", id, 1)), Unplanned)
		equal(t, must(s.Debts("ana")), owed)
		fails(t, s.Cancel(id), nil)
		owed = append(owed, Debt{id, 1, 0})
	}
	equal(t, must(s.Debts("ana")), owed)
}

// This only compiles if MaxPesos is a constant. If a caller could raise it, an amount that the library
// refuses would get through, and cost them the whole state.
const _ = MaxPesos

func TestTheLargestValuesCrossWhole(t *testing.T) {
	const most = 1_000_000_000_000
	equal(t, MaxPesos, most)
	s := fleet(t, most)
	largest, northEast, southWest := Terms{most - 3, most - 2, most - 1, most}, Place{90, 180}, Place{-90, -180}
	bank := CashPoint{"bank", southWest, true, false}
	fails(t, s.SetCashPoints([]CashPoint{bank}), nil)
	equal(t, must(s.Advise("ana", northEast)).Errand, Errand{Deposit, most - 50_000, bank, 0, end, true})
	equal(t, must(s.Offer(Order{ID: "a"}, ana)), Verdict{Unsafe, Breach{0, OverLimit, most - 200_000}})

	fails(t, s.SetTerms("ana", largest), nil)
	must(s.Offer(Order{"a", northEast, southWest, most, most, 0}, ana))
	must(s.Offer(Order{"b", southWest, northEast, 0, 0, most}, ana))
	equal(t, must(s.Standing("ana")), Standing{most, largest, []Stop{
		{"a", Pickup, northEast, most, 0}, {"a", Handover, southWest, 0, most},
		{"b", Pickup, southWest, 0, 0}, {"b", Handover, northEast, most, most},
	}, []Pesos{0, most, most, most}, true})
	must(s.ReportPickup("ana", "a", most))
	fails(t, s.Cancel("a"), nil)
	equal(t, must(s.CorrectPickup("ana", "a", most, 0)), Counted)
	equal(t, must(s.CorrectPickup("ana", "a", 0, most)), Counted)
	equal(t, must(s.Debts("ana")), []Debt{{"a", most, 0}})
	must(s.Repay("ana", "r", most, ByTransfer))
	equal(t, must(s.Debts("ana")), []Debt{{"a", most, most}})
}

func TestAPlaceIsRoundedToTheNearestMillionthOfADegree(t *testing.T) {
	s := fleet(t, 0)
	must(s.Offer(Order{ID: "a", Restaurant: Place{4.0000016, -74.0000016}, Customer: Place{4.0000014, -74.0000014}}, ana))
	stops := must(s.Standing("ana")).Stops
	equal(t, []Place{stops[0].Place, stops[1].Place}, []Place{{4.000002, -74.000002}, {4.000001, -74.000001}})
}

// Go may reuse a string's memory as soon as the call has returned.
func TestTheLibraryKeepsItsOwnCopyOfEachId(t *testing.T) {
	saveAfter := func(lend func(string) string, reuse func()) []byte {
		s := fleet(t, 0)
		fails(t, s.Enroll(lend("carla"), terms, 0), nil)
		fails(t, s.SetCashPoints([]CashPoint{{ID: lend("bank")}}), nil)
		must(s.Offer(Order{ID: lend("a")}, Candidate{Courier: lend("carla")}))
		must(s.ReportDeposit(lend("carla"), lend("n"), 1))
		fails(t, s.Cancel(lend("b")), nil)
		must(s.ReportPickup("carla", "b", 1))
		must(s.Repay(lend("carla"), lend("r"), 1, ByTransfer))
		fails(t, s.EndShift("ana"), nil)
		settle(t, s, "ana", lend("sat"), Counted)
		must(s.ReportChange("carla", "m", 10))
		must(s.CorrectPickup("carla", "b", 1, 2))
		must(s.Repay("carla", "s", 1, FromCash))
		must(s.TakeBackRepayment(lend("carla"), lend("t"), lend("b"), 1))
		reuse()
		return must(s.Save())
	}
	memory := make([]byte, 0, 100)
	inMemory := func(id string) string {
		memory = append(memory, id...)
		return unsafe.String(&memory[len(memory)-len(id)], len(id))
	}
	equal(t, saveAfter(inMemory, func() { clear(memory) }), saveAfter(func(id string) string { return id }, func() {}))
}

func TestCashThatIsTooLargeToCountIsRefused(t *testing.T) {
	s := fleet(t, 0)
	must(s.Offer(Order{ID: "a", Collection: 1}, ana))
	must(s.ReportHandover("ana", "sold", 2))
	anaLoses(t, s, "lost", 1)
	must(s.Repay("ana", "r", 1, FromCash))
	for i := range 1_000_000 {
		must(s.ReportChange("ana", strconv.Itoa(i), MaxPesos))
	}
	fails(t, errorOf(s.ReportChange("ana", "one more", 1)), ErrBalanceOutOfRange)
	must(s.ReportChange("ana", "nothing", 0))
	fails(t, errorOf(s.CorrectChange("ana", "nothing", 0, 1)), ErrBalanceOutOfRange)
	fails(t, errorOf(s.CorrectOpeningCash("ana", 0, 1)), ErrBalanceOutOfRange)
	fails(t, errorOf(s.TakeBackRepayment("ana", "t", "lost", 1)), ErrBalanceOutOfRange)
	fails(t, errorOf(s.Standing("ana")), ErrBalanceOutOfRange)
	fails(t, errorOf(s.Advise("ana", chapinero)), ErrBalanceOutOfRange)
	fails(t, s.Cancel("a"), nil)
	equal(t, must(s.Standing("ana")).Cash, 1e18)
}
