package steward

// #include "library.h"
import "C"

import (
	"fmt"
	"math"
	"runtime"
	"slices"
	"unicode/utf8"
	"unsafe"
)

// arguments converts one call's arguments, and keeps the first reason to refuse them. The library
// tests them too, but it answers a bad one by stopping the call, which would cost us its state.
type arguments struct {
	pins runtime.Pinner
	err  error
}

func (a *arguments) require(ok bool, rule string, value any) {
	if !ok && a.err == nil {
		a.err = fmt.Errorf("%w: %s, but got %#v", ErrInvalid, rule, value)
	}
}

func (a *arguments) str(id string) C.steward_Str {
	// An empty id is a field that wasn't set, and would make different events look like repeats.
	a.require(id != "" && utf8.ValidString(id), "an id must be UTF-8 and not empty", id)
	if id == "" {
		return C.steward_Str{}
	}
	data := unsafe.StringData(id)
	a.pins.Pin(data)
	return C.steward_Str{data: (*C.char)(unsafe.Pointer(data)), size: C.size_t(len(id))}
}

func (a *arguments) text(id string) C.steward_Text {
	str := a.str(id)
	return C.steward_Text{data: str.data, size: str.size}
}

func (a *arguments) pesos(amount Pesos) C.int64_t {
	a.require(0 <= amount && amount <= MaxPesos, "an amount must be from 0 to MaxPesos", amount)
	return C.int64_t(amount)
}

func (a *arguments) place(p Place) C.steward_Place {
	a.require(math.Abs(p.Latitude) <= 90 && math.Abs(p.Longitude) <= 180, "a place must be on the map", p)
	return C.steward_Place{
		latitude:  C.int64_t(math.Round(p.Latitude * 1e6)),
		longitude: C.int64_t(math.Round(p.Longitude * 1e6)),
	}
}

func (a *arguments) terms(t Terms) *C.steward_Terms {
	a.require(t.Low <= t.Target && t.Target <= t.High && t.High <= t.Limit,
		"terms must have Low <= Target <= High <= Limit", t)
	return &C.steward_Terms{
		low: a.pesos(t.Low), target: a.pesos(t.Target), high: a.pesos(t.High), limit: a.pesos(t.Limit),
	}
}

func (a *arguments) order(o Order) *C.steward_Order {
	// This is called only for its check. The courier receives both amounts at the handover, so the
	// library requires their sum to be in range too.
	a.pesos(o.Collection + o.Change)
	return &C.steward_Order{
		id: a.text(o.ID), restaurant: a.place(o.Restaurant), customer: a.place(o.Customer),
		purchase: a.pesos(o.Purchase), collection: a.pesos(o.Collection), change: a.pesos(o.Change),
	}
}

func (a *arguments) stopID(id StopID) C.steward_StopIdOrNone {
	if id == (StopID{}) {
		return C.steward_StopIdOrNone{}
	}
	kind := slices.Index(stopKinds[:], id.Kind)
	a.require(kind >= 0, "a stop's kind must be Pickup or Handover", id.Kind)
	value := C.steward_StopId{order: a.text(id.Order), kind: C.steward_StopKind(kind)}
	return C.steward_StopIdOrNone{is_some: true, value: value}
}

func (a *arguments) candidate(c Candidate) C.steward_Candidate {
	converted := C.steward_Candidate{courier: a.text(c.Courier)}
	if c.Placement != nil {
		converted.placement.is_some = true
		converted.placement.value.pickup_before = a.stopID(c.Placement.PickupBefore)
		converted.placement.value.handover_before = a.stopID(c.Placement.HandoverBefore)
	}
	return converted
}

var ways = [...]Way{C.steward_Way_by_transfer: ByTransfer, C.steward_Way_from_cash: FromCash}

func (a *arguments) repayment(courier string, amount Pesos, way Way) *C.steward_Repayment {
	a.require(amount > 0, "a repayment must be above zero", amount)
	cWay := slices.Index(ways[:], way)
	a.require(cWay >= 0, "a way must be ByTransfer or FromCash", way)
	return &C.steward_Repayment{courier: a.text(courier), amount: a.pesos(amount), way: C.steward_Way(cWay)}
}

func (a *arguments) reversal(courier, order string, amount Pesos) *C.steward_Reversal {
	a.require(amount > 0, "what's taken back must be above zero", amount)
	return &C.steward_Reversal{courier: a.text(courier), order: a.text(order), amount: a.pesos(amount)}
}

func (a *arguments) cashPoint(p CashPoint) C.steward_CashPoint {
	return C.steward_CashPoint{
		id: a.text(p.ID), place: a.place(p.Place),
		takes_deposits: C.bool(p.TakesDeposits), gives_change: C.bool(p.GivesChange),
	}
}

// cSlice converts a slice's items, and keeps them in place for the call.
func cSlice[From, To any](a *arguments, items []From, convert func(From) To) (*To, C.size_t) {
	if len(items) == 0 {
		return nil, 0
	}
	converted := make([]To, len(items))
	for i, item := range items {
		converted[i] = convert(item)
	}
	a.pins.Pin(&converted[0])
	return &converted[0], C.size_t(len(items))
}

// member reads a C union, which cgo presents as bytes, as its member of type T.
func member[T, Union any](union *Union) *T { return (*T)(unsafe.Pointer(union)) }

// goSlice converts a C list's items. It takes the address of the list's pointer, since an empty
// list's may be one that Go mustn't hold.
func goSlice[From, To any](data **From, size C.size_t, convert func(*From) To) []To {
	var converted []To
	for i := range int(size) {
		converted = append(converted, convert(&unsafe.Slice(*data, size)[i]))
	}
	return converted
}

func goBool(b *C.bool) bool { return bool(*b) }

func goString(text *C.steward_Text) string {
	return string(goSlice(&text.data, text.size, func(c *C.char) byte { return byte(*c) }))
}

func goPlace(p C.steward_Place) Place {
	return Place{float64(p.latitude) / 1e6, float64(p.longitude) / 1e6}
}

var problems = [...]error{
	C.steward_Problem_unknown_courier:      ErrUnknownCourier,
	C.steward_Problem_already_enrolled:     ErrAlreadyEnrolled,
	C.steward_Problem_bad_placement:        ErrBadPlacement,
	C.steward_Problem_conflict:             ErrConflict,
	C.steward_Problem_balance_out_of_range: ErrBalanceOutOfRange,
	C.steward_Problem_not_theirs:           ErrNotTheirs,
	C.steward_Problem_already_started:      ErrAlreadyStarted,
	C.steward_Problem_bad_snapshot:         ErrBadSnapshot,
	C.steward_Problem_more_than_owed:       ErrMoreThanOwed,
	C.steward_Problem_needs_cash:           ErrNeedsCash,
	C.steward_Problem_on_shift:             ErrOnShift,
	C.steward_Problem_stops_left:           ErrStopsLeft,
	C.steward_Problem_no_such_report:       ErrNoSuchReport,
	C.steward_Problem_already_repaid:       ErrAlreadyRepaid,
	C.steward_Problem_not_zero:             ErrNotZero,
	C.steward_Problem_would_lose_debt:      ErrWouldLoseDebt,
	C.steward_Problem_more_than_repaid:     ErrMoreThanRepaid,
	C.steward_Problem_already_settled:      ErrAlreadySettled,
}

var stopKinds = [...]StopKind{C.steward_StopKind_pickup: Pickup, C.steward_StopKind_handover: Handover}

func goStop(s *C.steward_Stop) Stop {
	return Stop{goString(&s.order), stopKinds[s.kind], goPlace(s.place), Pesos(s.pays), Pesos(s.receives)}
}

func goStopID(id *C.steward_StopIdOrNone) StopID {
	if !id.is_some {
		return StopID{}
	}
	return StopID{goString(&id.value.order), stopKinds[id.value.kind]}
}

func consumeStanding(s *C.steward_Standing) Standing {
	defer C.steward_drop_Standing(s)
	terms := Terms{Pesos(s.terms.low), Pesos(s.terms.target), Pesos(s.terms.high), Pesos(s.terms.limit)}
	projected := goSlice(&s.projected.data, s.projected.size, func(cash *C.int64_t) Pesos { return Pesos(*cash) })
	return Standing{Pesos(s.cash), terms, goSlice(&s.stops.data, s.stops.size, goStop), projected, bool(s.is_on_shift)}
}

var breachKinds = [...]BreachKind{C.steward_BreachKind_short: Short, C.steward_BreachKind_over_limit: OverLimit}

func goBreach(b *C.steward_Breach) Breach {
	return Breach{int(b.stop), breachKinds[b.kind], Pesos(b.by)}
}

var outcomes = [...]Outcome{
	C.steward_Verdict_approved:       Approved,
	C.steward_Verdict_unsafe:         Unsafe,
	C.steward_Verdict_already_theirs: AlreadyTheirs,
	C.steward_Verdict_taken:          Taken,
	C.steward_Verdict_canceled:       Canceled,
	C.steward_Verdict_route_changed:  RouteChanged,
	C.steward_Verdict_off_shift:      OffShift,
}

func goVerdict(v *C.steward_Verdict) Verdict {
	verdict := Verdict{Outcome: outcomes[v.kind]}
	if verdict.Outcome == Unsafe {
		verdict.Breach = goBreach(member[C.steward_Breach](&v.anon0))
	}
	return verdict
}

var receipts = [...]Receipt{
	C.steward_Receipt_counted:   Counted,
	C.steward_Receipt_unplanned: Unplanned,
	C.steward_Receipt_repeated:  Repeated,
}

func goReceipt(r *C.steward_Receipt) Receipt { return receipts[*r] }

func goDebt(d *C.steward_Debt) Debt {
	return Debt{goString(&d.order), Pesos(d.amount), Pesos(d.repaid)}
}

func consumeDebts(debts *C.steward_DebtList) []Debt {
	defer C.steward_drop_DebtList(debts)
	return goSlice(&debts.data, debts.size, goDebt)
}

var settlements = [...]Receipt{C.steward_Settlement_made: Counted, C.steward_Settlement_repeated: Repeated}

func goStatement(s *C.steward_Statement) Statement {
	return Statement{
		Name: goString(&s.name), OpeningCash: Pesos(s.opening_cash),
		Handovers: Pesos(s.handovers), Change: Pesos(s.change),
		Pickups: Pesos(s.pickups), Deposits: Pesos(s.deposits), RepaidFromCash: Pesos(s.repaid_from_cash),
		Transfers: Pesos(s.transfers), ClosingCash: Pesos(s.closing_cash), StillOwed: Pesos(s.still_owed),
	}
}

func consumeStatements(statements *C.steward_StatementList) []Statement {
	defer C.steward_drop_StatementList(statements)
	return goSlice(&statements.data, statements.size, goStatement)
}

var errandKinds = [...]ErrandKind{
	C.steward_ErrandKind_deposit:        Deposit,
	C.steward_ErrandKind_collect_change: CollectChange,
}

func goErrand(e *C.steward_Errand) Errand {
	p := &e.point
	point := CashPoint{goString(&p.id), goPlace(p.place), bool(p.takes_deposits), bool(p.gives_change)}
	next := goStopID(&e.next_stop)
	return Errand{errandKinds[e.kind], Pesos(e.amount), point, int(e.before_stop), next, bool(e.is_urgent)}
}

var actions = [...]Action{
	C.steward_Advice_carry_on:      CarryOn,
	C.steward_Advice_go:            Go,
	C.steward_Advice_no_cash_point: NoCashPoint,
	C.steward_Advice_stuck:         Stuck,
}

func consumeAdvice(a *C.steward_Advice) Advice {
	defer C.steward_drop_Advice(a)
	advice := Advice{Action: actions[a.kind]}
	switch advice.Action {
	case Go:
		advice.Errand = goErrand(member[C.steward_Errand](&a.anon0))
	case NoCashPoint:
		advice.Errand.Kind = errandKinds[*member[C.steward_ErrandKind](&a.anon0)]
	case Stuck:
		advice.Breach = goBreach(member[C.steward_Breach](&a.anon0))
	}
	return advice
}

// goSteward takes over a handle, whose memory is then for Close to free.
func goSteward(loaded *C.steward_Steward) *Steward {
	handle := *loaded
	return &Steward{handle: &handle}
}
