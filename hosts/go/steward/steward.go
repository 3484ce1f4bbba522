// Package steward decides which couriers can take cash orders, and when they should deposit or
// collect change. It also keeps count of their cash, records and repays what they're owed, and
// settles their shifts. The decisions are made by the Stet library in lib/, which this package wraps.
package steward

// #cgo LDFLAGS: ${SRCDIR}/lib/libsteward.a
// #include "library.h"
import "C"

import (
	"bytes"
	"embed"
	"sync"
	"unsafe"
)

// Go only knows that it needs the files in lib/ if they're embedded. Otherwise `go mod vendor` would
// leave them behind, and the build cache wouldn't notice new ones. The linker drops this unused copy.
//
//go:embed lib
var _ embed.FS

// Steward holds a fleet's cash, routes, debts and statements. Any number of goroutines may call it
// at once.
type Steward struct {
	mutex  sync.RWMutex
	handle *C.steward_Steward // It's nil once the Steward is closed.
}

// New returns a Steward with no couriers. Close it to free its memory.
func New() *Steward {
	s := &Steward{handle: new(C.steward_Steward)}
	C.steward_Steward_new(s.handle)
	return s
}

// Close frees the Steward's memory. It may be called more than once.
func (s *Steward) Close() {
	s.mutex.Lock()
	defer s.mutex.Unlock()
	if s.handle != nil {
		C.steward_drop_Steward(s.handle)
		s.handle = nil
	}
}

// Enroll adds a courier, with the cash that they carry now.
func (s *Steward) Enroll(courier string, terms Terms, cash Pesos) error {
	var args arguments
	id, cTerms, cCash := args.str(courier), args.terms(terms), args.pesos(cash)
	return s.editOrFail(&args, func(result *C.steward_NothingOrProblem) C.steward_TryStatus {
		return C.steward_try_Steward_enroll(nil, s.handle, id, cTerms, cCash, result)
	})
}

// SetTerms changes a courier's terms. Orders that were already approved stay on their route.
func (s *Steward) SetTerms(courier string, terms Terms) error {
	var args arguments
	id, cTerms := args.str(courier), args.terms(terms)
	return s.editOrFail(&args, func(result *C.steward_NothingOrProblem) C.steward_TryStatus {
		return C.steward_try_Steward_set_terms(nil, s.handle, id, cTerms, result)
	})
}

// StartShift lets a courier be given orders again. Couriers are enrolled on shift.
func (s *Steward) StartShift(courier string) error { return s.setShift(courier, true) }

// EndShift stops a courier from being given orders. They keep the stops that they have.
func (s *Steward) EndShift(courier string) error { return s.setShift(courier, false) }

func (s *Steward) setShift(courier string, onShift bool) error {
	var args arguments
	id := args.str(courier)
	return s.editOrFail(&args, func(result *C.steward_NothingOrProblem) C.steward_TryStatus {
		return C.steward_try_Steward_set_shift(nil, s.handle, id, C.bool(onShift), result)
	})
}

// Standing returns a courier's cash, terms and remaining stops, and whether they're on shift.
func (s *Steward) Standing(courier string) (Standing, error) {
	var args arguments
	var result C.steward_StandingOrProblem
	id := args.str(courier)
	err := s.read(&args, func() C.steward_TryStatus {
		return C.steward_try_Steward_standing(nil, s.handle, id, &result)
	})
	return unwrap(err, result.kind == C.steward_StandingOrProblem_ok, &result.anon0, consumeStanding)
}

// Offer adds an order to a courier's route, if their cash stays within bounds at every stop.
func (s *Steward) Offer(order Order, candidate Candidate) (Verdict, error) {
	var args arguments
	var result C.steward_VerdictOrProblem
	cOrder, cCandidate := args.order(order), args.candidate(candidate)
	err := s.edit(&args, func() C.steward_TryStatus {
		return C.steward_try_Steward_offer(nil, s.handle, cOrder, &cCandidate, &result)
	})
	return unwrap(err, result.kind == C.steward_VerdictOrProblem_ok, &result.anon0, goVerdict)
}

// Rank returns the candidates who could take an order, best first. An order that drains cash goes
// to whoever will be furthest above their target, and one that adds cash to whoever will be furthest
// below it. Ties keep their order. It reserves nothing, so an Offer may still be refused.
func (s *Steward) Rank(order Order, candidates []Candidate) ([]Candidate, error) {
	var args arguments
	var result C.steward_IntListOrProblem
	var cCandidates C.steward_CandidateSlice
	cOrder := args.order(order)
	cCandidates.data, cCandidates.size = cSlice(&args, candidates, args.candidate)
	err := s.read(&args, func() C.steward_TryStatus {
		return C.steward_try_Steward_rank(nil, s.handle, cOrder, cCandidates, &result)
	})
	consumeRanking := func(positions *C.steward_IntList) []Candidate {
		defer C.steward_drop_IntList(positions)
		return goSlice(&positions.data, positions.size, func(at *C.int64_t) Candidate { return candidates[*at] })
	}
	return unwrap(err, result.kind == C.steward_IntListOrProblem_ok, &result.anon0, consumeRanking)
}

// ReportPickup records the cash that a courier paid a restaurant, which may be zero.
func (s *Steward) ReportPickup(courier, order string, paid Pesos) (Receipt, error) {
	return s.report(C.steward_EntryKind_pickup, courier, order, paid)
}

// ReportHandover records the cash that a courier kept from a customer, after giving change.
func (s *Steward) ReportHandover(courier, order string, kept Pesos) (Receipt, error) {
	return s.report(C.steward_EntryKind_handover, courier, order, kept)
}

// ReportDeposit records a deposit. Its notice's id has to be unique in the whole fleet.
func (s *Steward) ReportDeposit(courier, notice string, amount Pesos) (Receipt, error) {
	return s.report(C.steward_EntryKind_deposit, courier, notice, amount)
}

// ReportChange records change that a courier collected. Its notice's id has to be unique too.
func (s *Steward) ReportChange(courier, notice string, amount Pesos) (Receipt, error) {
	return s.report(C.steward_EntryKind_change, courier, notice, amount)
}

func (s *Steward) report(kind C.steward_EntryKind, courier, reference string, amount Pesos) (Receipt, error) {
	var args arguments
	report := C.steward_Report{
		kind: kind, courier: args.text(courier), reference: args.text(reference), amount: args.pesos(amount),
	}
	return s.editForReceipt(&args, func(result *C.steward_ReceiptOrProblem) C.steward_TryStatus {
		return C.steward_try_Steward_report(nil, s.handle, &report, result)
	})
}

// CorrectPickup changes a pickup's amount from the one on record to the right one, which may be zero.
// A Debt for the order follows it, but can't go below what stands Repaid.
func (s *Steward) CorrectPickup(courier, order string, recorded, right Pesos) (Receipt, error) {
	return s.correct(C.steward_EntryKind_pickup, courier, order, recorded, right)
}

// CorrectHandover changes a handover's amount from the one on record to the right one.
func (s *Steward) CorrectHandover(courier, order string, recorded, right Pesos) (Receipt, error) {
	return s.correct(C.steward_EntryKind_handover, courier, order, recorded, right)
}

// CorrectDeposit changes a deposit's amount from the one on record to the right one.
func (s *Steward) CorrectDeposit(courier, notice string, recorded, right Pesos) (Receipt, error) {
	return s.correct(C.steward_EntryKind_deposit, courier, notice, recorded, right)
}

// CorrectChange changes a collection of change from the amount on record to the right one.
func (s *Steward) CorrectChange(courier, notice string, recorded, right Pesos) (Receipt, error) {
	return s.correct(C.steward_EntryKind_change, courier, notice, recorded, right)
}

func (s *Steward) correct(kind C.steward_EntryKind, courier, reference string, recorded, right Pesos) (Receipt, error) {
	var args arguments
	correction := C.steward_Correction{
		kind: kind, courier: args.text(courier), reference: args.text(reference),
		recorded: args.pesos(recorded), right: args.pesos(right),
	}
	return s.editForReceipt(&args, func(result *C.steward_ReceiptOrProblem) C.steward_TryStatus {
		return C.steward_try_Steward_correct(nil, s.handle, &correction, result)
	})
}

// CorrectOpeningCash changes the cash that a courier was enrolled with from the amount on record to
// the right one. It's refused once they have a Statement.
func (s *Steward) CorrectOpeningCash(courier string, recorded, right Pesos) (Receipt, error) {
	var args arguments
	id, cRecorded, cRight := args.str(courier), args.pesos(recorded), args.pesos(right)
	return s.editForReceipt(&args, func(result *C.steward_ReceiptOrProblem) C.steward_TryStatus {
		return C.steward_try_Steward_correct_opening_cash(nil, s.handle, id, cRecorded, cRight, result)
	})
}

// TakeBackPickup takes back a pickup whose amount on record is zero, as if it was never reported. If
// the courier has the order, and it isn't canceled, it's withdrawn, and has to be offered again.
func (s *Steward) TakeBackPickup(courier, order string) (withdrawn bool, err error) {
	return s.takeBackReport(C.steward_EntryKind_pickup, courier, order)
}

// TakeBackHandover takes back a handover whose amount on record is zero. It withdraws the order as
// TakeBackPickup does.
func (s *Steward) TakeBackHandover(courier, order string) (withdrawn bool, err error) {
	return s.takeBackReport(C.steward_EntryKind_handover, courier, order)
}

// TakeBackDeposit takes back a deposit whose amount on record is zero, and frees its notice's id.
func (s *Steward) TakeBackDeposit(courier, notice string) error {
	_, err := s.takeBackReport(C.steward_EntryKind_deposit, courier, notice)
	return err
}

// TakeBackChange takes back a collection of change whose amount on record is zero, and frees its
// notice's id.
func (s *Steward) TakeBackChange(courier, notice string) error {
	_, err := s.takeBackReport(C.steward_EntryKind_change, courier, notice)
	return err
}

func (s *Steward) takeBackReport(kind C.steward_EntryKind, courier, reference string) (bool, error) {
	var args arguments
	var result C.steward_BoolOrProblem
	id, key := args.str(courier), C.steward_EntryKey{kind: kind, reference: args.text(reference)}
	err := s.edit(&args, func() C.steward_TryStatus {
		return C.steward_try_Steward_take_back_report(nil, s.handle, id, &key, &result)
	})
	return unwrap(err, result.kind == C.steward_BoolOrProblem_ok, &result.anon0, goBool)
}

// Cancel cancels an order for good. What any courier has paid for it, or is later reported to have
// paid, is owed to them.
func (s *Steward) Cancel(order string) error {
	var args arguments
	id := args.str(order)
	return s.edit(&args, func() C.steward_TryStatus { return C.steward_try_Steward_cancel(nil, s.handle, id) })
}

// Withdraw frees an order that its courier hasn't started, so that it can be offered again.
func (s *Steward) Withdraw(courier, order string) error {
	var args arguments
	courierID, orderID := args.str(courier), args.str(order)
	return s.editOrFail(&args, func(result *C.steward_NothingOrProblem) C.steward_TryStatus {
		return C.steward_try_Steward_withdraw(nil, s.handle, courierID, orderID, result)
	})
}

// Debts lists a courier's debts, repaid or not, with one entry for each order, in the order of the
// pickups. A pickup of zero makes none, even if it was corrected to that.
func (s *Steward) Debts(courier string) ([]Debt, error) {
	var args arguments
	var result C.steward_DebtListOrProblem
	id := args.str(courier)
	err := s.read(&args, func() C.steward_TryStatus {
		return C.steward_try_Steward_debts(nil, s.handle, id, &result)
	})
	return unwrap(err, result.kind == C.steward_DebtListOrProblem_ok, &result.anon0, consumeDebts)
}

// Repay counts a repayment against a courier's debts, in the order that they're listed now. Call it
// before the money moves, since it may be refused. Its id has to be unique in the whole fleet.
func (s *Steward) Repay(courier, id string, amount Pesos, way Way) (Receipt, error) {
	var args arguments
	cID, repayment := args.str(id), args.repayment(courier, amount, way)
	return s.editForReceipt(&args, func(result *C.steward_ReceiptOrProblem) C.steward_TryStatus {
		return C.steward_try_Steward_repay(nil, s.handle, cID, repayment, result)
	})
}

// TakeBackRepayment reverses what was repaid from a courier's cash for an order, by Repay or by
// Settle. It's owed again, and is added to their cash, even past their limit. Its id has to be unique
// in the whole fleet, but is separate from those of Repay.
func (s *Steward) TakeBackRepayment(courier, id, order string, amount Pesos) (Receipt, error) {
	var args arguments
	cID, reversal := args.str(id), args.reversal(courier, order, amount)
	return s.editForReceipt(&args, func(result *C.steward_ReceiptOrProblem) C.steward_TryStatus {
		return C.steward_try_Steward_reverse_repayment(nil, s.handle, cID, reversal, result)
	})
}

// Settle repays what a courier's cash covers of their debts, and returns their next Statement. They
// have to be off shift, with no stops left. A name that they have ever used gives that Statement
// again, as Repeated, and settles nothing. So name statements by date, and check the Receipt.
func (s *Steward) Settle(courier, name string) (Statement, Receipt, error) {
	var args arguments
	var result C.steward_SettlementOrProblem
	id, cName := args.str(courier), args.str(name)
	err := s.edit(&args, func() C.steward_TryStatus {
		return C.steward_try_Steward_settle(nil, s.handle, id, cName, &result)
	})
	if err := failure(err, result.kind == C.steward_SettlementOrProblem_ok, &result.anon0); err != nil {
		return Statement{}, "", err
	}
	settlement := member[C.steward_Settlement](&result.anon0)
	defer C.steward_drop_Settlement(settlement)
	return goStatement(member[C.steward_Statement](&settlement.anon0)), settlements[settlement.kind], nil
}

// Statements lists a courier's statements, oldest first.
func (s *Steward) Statements(courier string) ([]Statement, error) {
	var args arguments
	var result C.steward_StatementListOrProblem
	id := args.str(courier)
	err := s.read(&args, func() C.steward_TryStatus {
		return C.steward_try_Steward_statements(nil, s.handle, id, &result)
	})
	return unwrap(err, result.kind == C.steward_StatementListOrProblem_ok, &result.anon0, consumeStatements)
}

// SetCashPoints replaces the cash points with those that are open now.
func (s *Steward) SetCashPoints(points []CashPoint) error {
	var args arguments
	var cPoints C.steward_CashPointSlice
	cPoints.data, cPoints.size = cSlice(&args, points, args.cashPoint)
	return s.edit(&args, func() C.steward_TryStatus {
		return C.steward_try_Steward_set_cash_points(nil, s.handle, cPoints)
	})
}

// Advise says what a courier who is at the given place should do about their cash. It changes
// nothing, so ask again whenever their cash, route, terms, shift or debts change. Off shift, they're
// sent to deposit all but what they're still owed, and never keep more than their limit.
func (s *Steward) Advise(courier string, here Place) (Advice, error) {
	var args arguments
	var result C.steward_AdviceOrProblem
	id, place := args.str(courier), args.place(here)
	err := s.read(&args, func() C.steward_TryStatus {
		return C.steward_try_Steward_advise(nil, s.handle, id, &place, &result)
	})
	return unwrap(err, result.kind == C.steward_AdviceOrProblem_ok, &result.anon0, consumeAdvice)
}

// Save returns the whole state, for Load. Calls that change the Steward wait until it's done.
func (s *Steward) Save() ([]byte, error) {
	var snapshot C.steward_U8List
	if err := s.read(&arguments{}, func() C.steward_TryStatus {
		return C.steward_try_Steward_save(nil, s.handle, &snapshot)
	}); err != nil {
		return nil, err
	}
	defer C.steward_drop_U8List(&snapshot)
	return bytes.Clone(unsafe.Slice((*byte)(snapshot.data), snapshot.size)), nil
}

// Load returns a Steward with the state that Save returned. Close it to free its memory.
func Load(snapshot []byte) (*Steward, error) {
	var result C.steward_StewardOrProblem
	input := C.steward_Bytes{data: (*C.uint8_t)(unsafe.SliceData(snapshot)), size: C.size_t(len(snapshot))}
	err := try(func() C.steward_TryStatus { return C.steward_try_Steward_load(nil, input, &result) })
	return unwrap(err, result.kind == C.steward_StewardOrProblem_ok, &result.anon0, goSteward)
}
