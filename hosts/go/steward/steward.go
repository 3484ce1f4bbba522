// Package steward decides which couriers can take cash orders, and when they should deposit or
// collect change. It also keeps count of their cash, records and repays what they're owed, and
// settles their shifts. The decisions are made by the Stet library in lib/, which this package wraps.
package steward

// #cgo LDFLAGS: ${SRCDIR}/lib/libsteward.a
// #include "library.h"
import "C"

import (
	"bytes"
	"embed"
	"fmt"
	"runtime"
	"sync"
	"unsafe"
)

// Go only knows that it needs the files in lib/ if they're embedded. Otherwise `go mod vendor` would
// leave them behind, and the build cache wouldn't notice new ones. The linker drops this unused copy.
//
//go:embed lib
var _ embed.FS

// Steward holds a fleet's cash, routes, debts and statements. Any number of goroutines may call it
// at once.
type Steward struct {
	mutex  sync.RWMutex
	handle *C.steward_Steward // It's nil once the Steward is closed.
}

// New returns a Steward with no couriers. Close it to free its memory.
func New() *Steward {
	s := &Steward{handle: new(C.steward_Steward)}
	C.steward_Steward_new(s.handle)
	return s
}

// Close frees the Steward's memory. It may be called more than once.
func (s *Steward) Close() {
	s.mutex.Lock()
	defer s.mutex.Unlock()
	if s.handle != nil {
		C.steward_drop_Steward(s.handle)
		s.handle = nil
	}
}

// run makes one call of the library, unless its arguments were refused.
func (s *Steward) run(args *arguments, call func() C.steward_TryStatus) error {
	defer args.pins.Unpin()
	if s.handle == nil {
		return ErrClosed
	}
	if args.err != nil {
		return args.err
	}
	return try(call)
}

func try(call func() C.steward_TryStatus) error {
	// The reason that a call stopped belongs to its thread.
	runtime.LockOSThread()
	defer runtime.UnlockOSThread()
	if call() != C.steward_RETURNED {
		return fmt.Errorf("%w: %s", ErrStopped, C.GoString(C.steward_stopped()))
	}
	return nil
}

func (s *Steward) read(args *arguments, call func() C.steward_TryStatus) error {
	s.mutex.RLock()
	defer s.mutex.RUnlock()
	return s.run(args, call)
}

func (s *Steward) edit(args *arguments, call func() C.steward_TryStatus) error {
	s.mutex.Lock()
	defer s.mutex.Unlock()
	return s.run(args, func() C.steward_TryStatus {
		status := call()
		if status != C.steward_RETURNED {
			s.handle = nil // A half-edited handle can't be used, or even freed.
		}
		return status
	})
}

// editOrFail is edit, for a call that returns nothing but its problem.
func (s *Steward) editOrFail(args *arguments, call func(*C.steward_NothingOrProblem) C.steward_TryStatus) error {
	var result C.steward_NothingOrProblem
	if err := s.edit(args, func() C.steward_TryStatus { return call(&result) }); err != nil {
		return err
	}
	if result.kind != C.steward_NothingOrProblem_ok {
		return goProblem(&result.anon0)
	}
	return nil
}

// Enroll adds a courier, with the cash that they carry now.
func (s *Steward) Enroll(courier string, terms Terms, cash Pesos) error {
	var args arguments
	id, cTerms, cCash := args.str(courier), args.terms(terms), args.pesos(cash)
	return s.editOrFail(&args, func(result *C.steward_NothingOrProblem) C.steward_TryStatus {
		return C.steward_try_Steward_enroll(nil, s.handle, id, cTerms, cCash, result)
	})
}

// SetTerms changes a courier's terms. Orders that were already approved stay on their route.
func (s *Steward) SetTerms(courier string, terms Terms) error {
	var args arguments
	id, cTerms := args.str(courier), args.terms(terms)
	return s.editOrFail(&args, func(result *C.steward_NothingOrProblem) C.steward_TryStatus {
		return C.steward_try_Steward_set_terms(nil, s.handle, id, cTerms, result)
	})
}

// StartShift lets a courier be given orders again. Couriers are enrolled on shift.
func (s *Steward) StartShift(courier string) error { return s.setShift(courier, true) }

// EndShift stops a courier from being given orders. They keep the stops that they have.
func (s *Steward) EndShift(courier string) error { return s.setShift(courier, false) }

func (s *Steward) setShift(courier string, onShift bool) error {
	var args arguments
	id := args.str(courier)
	return s.editOrFail(&args, func(result *C.steward_NothingOrProblem) C.steward_TryStatus {
		return C.steward_try_Steward_set_shift(nil, s.handle, id, C.bool(onShift), result)
	})
}

// Standing returns a courier's cash, terms and remaining stops, and whether they're on shift.
func (s *Steward) Standing(courier string) (Standing, error) {
	var args arguments
	var result C.steward_StandingOrProblem
	id := args.str(courier)
	if err := s.read(&args, func() C.steward_TryStatus {
		return C.steward_try_Steward_standing(nil, s.handle, id, &result)
	}); err != nil {
		return Standing{}, err
	}
	if result.kind != C.steward_StandingOrProblem_ok {
		return Standing{}, goProblem(&result.anon0)
	}
	standing := member[C.steward_Standing](&result.anon0)
	defer C.steward_drop_Standing(standing)
	return goStanding(standing), nil
}

// Offer adds an order to a courier's route, if their cash stays within bounds at every stop.
func (s *Steward) Offer(order Order, candidate Candidate) (Verdict, error) {
	var args arguments
	var result C.steward_VerdictOrProblem
	cOrder, cCandidate := args.order(order), args.candidate(candidate)
	if err := s.edit(&args, func() C.steward_TryStatus {
		return C.steward_try_Steward_offer(nil, s.handle, cOrder, &cCandidate, &result)
	}); err != nil {
		return Verdict{}, err
	}
	if result.kind != C.steward_VerdictOrProblem_ok {
		return Verdict{}, goProblem(&result.anon0)
	}
	return goVerdict(member[C.steward_Verdict](&result.anon0)), nil
}

// Rank returns the candidates who could take an order, best first. An order that drains cash goes
// to whoever will be furthest above their target, and one that adds cash to whoever will be furthest
// below it. Ties keep their order. It reserves nothing, so an Offer may still be refused.
func (s *Steward) Rank(order Order, candidates []Candidate) ([]Candidate, error) {
	var args arguments
	var result C.steward_IntListOrProblem
	var cCandidates C.steward_CandidateSlice
	cOrder := args.order(order)
	cCandidates.data, cCandidates.size = cSlice(&args, candidates, args.candidate)
	if err := s.read(&args, func() C.steward_TryStatus {
		return C.steward_try_Steward_rank(nil, s.handle, cOrder, cCandidates, &result)
	}); err != nil {
		return nil, err
	}
	if result.kind != C.steward_IntListOrProblem_ok {
		return nil, goProblem(&result.anon0)
	}
	positions := member[C.steward_IntList](&result.anon0)
	defer C.steward_drop_IntList(positions)
	return goSlice(&positions.data, positions.size, func(at *C.int64_t) Candidate { return candidates[*at] }), nil
}

// ReportPickup records the cash that a courier paid a restaurant, which may be zero.
func (s *Steward) ReportPickup(courier, order string, paid Pesos) (Receipt, error) {
	return s.report(C.steward_EntryKind_pickup, courier, order, paid)
}

// ReportHandover records the cash that a courier kept from a customer, after giving change.
func (s *Steward) ReportHandover(courier, order string, kept Pesos) (Receipt, error) {
	return s.report(C.steward_EntryKind_handover, courier, order, kept)
}

// ReportDeposit records a deposit. Its notice's id has to be unique in the whole fleet.
func (s *Steward) ReportDeposit(courier, notice string, amount Pesos) (Receipt, error) {
	return s.report(C.steward_EntryKind_deposit, courier, notice, amount)
}

// ReportChange records change that a courier collected. Its notice's id has to be unique too.
func (s *Steward) ReportChange(courier, notice string, amount Pesos) (Receipt, error) {
	return s.report(C.steward_EntryKind_change, courier, notice, amount)
}

func (s *Steward) report(kind C.steward_EntryKind, courier, reference string, amount Pesos) (Receipt, error) {
	var args arguments
	var result C.steward_ReceiptOrProblem
	report := C.steward_Report{
		kind: kind, courier: args.text(courier), reference: args.text(reference), amount: args.pesos(amount),
	}
	if err := s.edit(&args, func() C.steward_TryStatus {
		return C.steward_try_Steward_report(nil, s.handle, &report, &result)
	}); err != nil {
		return "", err
	}
	if result.kind != C.steward_ReceiptOrProblem_ok {
		return "", goProblem(&result.anon0)
	}
	return receipts[*member[C.steward_Receipt](&result.anon0)], nil
}

// CorrectPickup changes a pickup's amount from the one on record to the right one, which may be zero.
// A Debt for the order follows it, but can't go below what stands Repaid.
func (s *Steward) CorrectPickup(courier, order string, recorded, right Pesos) (Receipt, error) {
	return s.correct(C.steward_EntryKind_pickup, courier, order, recorded, right)
}

// CorrectHandover changes a handover's amount from the one on record to the right one.
func (s *Steward) CorrectHandover(courier, order string, recorded, right Pesos) (Receipt, error) {
	return s.correct(C.steward_EntryKind_handover, courier, order, recorded, right)
}

// CorrectDeposit changes a deposit's amount from the one on record to the right one.
func (s *Steward) CorrectDeposit(courier, notice string, recorded, right Pesos) (Receipt, error) {
	return s.correct(C.steward_EntryKind_deposit, courier, notice, recorded, right)
}

// CorrectChange changes a collection of change from the amount on record to the right one.
func (s *Steward) CorrectChange(courier, notice string, recorded, right Pesos) (Receipt, error) {
	return s.correct(C.steward_EntryKind_change, courier, notice, recorded, right)
}

func (s *Steward) correct(kind C.steward_EntryKind, courier, reference string, recorded, right Pesos) (Receipt, error) {
	var args arguments
	var result C.steward_ReceiptOrProblem
	correction := C.steward_Correction{
		kind: kind, courier: args.text(courier), reference: args.text(reference),
		recorded: args.pesos(recorded), right: args.pesos(right),
	}
	if err := s.edit(&args, func() C.steward_TryStatus {
		return C.steward_try_Steward_correct(nil, s.handle, &correction, &result)
	}); err != nil {
		return "", err
	}
	if result.kind != C.steward_ReceiptOrProblem_ok {
		return "", goProblem(&result.anon0)
	}
	return receipts[*member[C.steward_Receipt](&result.anon0)], nil
}

// CorrectOpeningCash changes the cash that a courier was enrolled with from the amount on record to
// the right one. It's refused once they have a Statement.
func (s *Steward) CorrectOpeningCash(courier string, recorded, right Pesos) (Receipt, error) {
	var args arguments
	var result C.steward_ReceiptOrProblem
	id, cRecorded, cRight := args.str(courier), args.pesos(recorded), args.pesos(right)
	if err := s.edit(&args, func() C.steward_TryStatus {
		return C.steward_try_Steward_correct_opening_cash(nil, s.handle, id, cRecorded, cRight, &result)
	}); err != nil {
		return "", err
	}
	if result.kind != C.steward_ReceiptOrProblem_ok {
		return "", goProblem(&result.anon0)
	}
	return receipts[*member[C.steward_Receipt](&result.anon0)], nil
}

// TakeBackPickup takes back a pickup whose amount on record is zero, as if it was never reported. If
// the courier has the order, and it isn't canceled, it's withdrawn, and has to be offered again.
func (s *Steward) TakeBackPickup(courier, order string) (withdrawn bool, err error) {
	return s.takeBackReport(C.steward_EntryKind_pickup, courier, order)
}

// TakeBackHandover takes back a handover whose amount on record is zero. It withdraws the order as
// TakeBackPickup does.
func (s *Steward) TakeBackHandover(courier, order string) (withdrawn bool, err error) {
	return s.takeBackReport(C.steward_EntryKind_handover, courier, order)
}

// TakeBackDeposit takes back a deposit whose amount on record is zero, and frees its notice's id.
func (s *Steward) TakeBackDeposit(courier, notice string) error {
	_, err := s.takeBackReport(C.steward_EntryKind_deposit, courier, notice)
	return err
}

// TakeBackChange takes back a collection of change whose amount on record is zero, and frees its
// notice's id.
func (s *Steward) TakeBackChange(courier, notice string) error {
	_, err := s.takeBackReport(C.steward_EntryKind_change, courier, notice)
	return err
}

func (s *Steward) takeBackReport(kind C.steward_EntryKind, courier, reference string) (bool, error) {
	var args arguments
	var result C.steward_BoolOrProblem
	id, key := args.str(courier), C.steward_EntryKey{kind: kind, reference: args.text(reference)}
	if err := s.edit(&args, func() C.steward_TryStatus {
		return C.steward_try_Steward_take_back_report(nil, s.handle, id, &key, &result)
	}); err != nil {
		return false, err
	}
	if result.kind != C.steward_BoolOrProblem_ok {
		return false, goProblem(&result.anon0)
	}
	return bool(*member[C.bool](&result.anon0)), nil
}

// Cancel cancels an order for good. What any courier has paid for it, or is later reported to have
// paid, is owed to them.
func (s *Steward) Cancel(order string) error {
	var args arguments
	id := args.str(order)
	return s.edit(&args, func() C.steward_TryStatus { return C.steward_try_Steward_cancel(nil, s.handle, id) })
}

// Withdraw frees an order that its courier hasn't started, so that it can be offered again.
func (s *Steward) Withdraw(courier, order string) error {
	var args arguments
	courierID, orderID := args.str(courier), args.str(order)
	return s.editOrFail(&args, func(result *C.steward_NothingOrProblem) C.steward_TryStatus {
		return C.steward_try_Steward_withdraw(nil, s.handle, courierID, orderID, result)
	})
}

// Debts lists a courier's debts, repaid or not, with one entry for each order, in the order of the
// pickups. A pickup of zero makes none, even if it was corrected to that.
func (s *Steward) Debts(courier string) ([]Debt, error) {
	var args arguments
	var result C.steward_DebtListOrProblem
	id := args.str(courier)
	if err := s.read(&args, func() C.steward_TryStatus {
		return C.steward_try_Steward_debts(nil, s.handle, id, &result)
	}); err != nil {
		return nil, err
	}
	if result.kind != C.steward_DebtListOrProblem_ok {
		return nil, goProblem(&result.anon0)
	}
	debts := member[C.steward_DebtList](&result.anon0)
	defer C.steward_drop_DebtList(debts)
	return goSlice(&debts.data, debts.size, goDebt), nil
}

// Repay counts a repayment against a courier's debts, in the order that they're listed now. Call it
// before the money moves, since it may be refused. Its id has to be unique in the whole fleet.
func (s *Steward) Repay(courier, id string, amount Pesos, way Way) (Receipt, error) {
	var args arguments
	var result C.steward_ReceiptOrProblem
	cID, repayment := args.str(id), args.repayment(courier, amount, way)
	if err := s.edit(&args, func() C.steward_TryStatus {
		return C.steward_try_Steward_repay(nil, s.handle, cID, repayment, &result)
	}); err != nil {
		return "", err
	}
	if result.kind != C.steward_ReceiptOrProblem_ok {
		return "", goProblem(&result.anon0)
	}
	return receipts[*member[C.steward_Receipt](&result.anon0)], nil
}

// TakeBackRepayment reverses what was repaid from a courier's cash for an order, by Repay or by
// Settle. It's owed again, and is added to their cash, even past their limit. Its id has to be unique
// in the whole fleet, but is separate from those of Repay.
func (s *Steward) TakeBackRepayment(courier, id, order string, amount Pesos) (Receipt, error) {
	var args arguments
	var result C.steward_ReceiptOrProblem
	cID, reversal := args.str(id), args.reversal(courier, order, amount)
	if err := s.edit(&args, func() C.steward_TryStatus {
		return C.steward_try_Steward_reverse_repayment(nil, s.handle, cID, reversal, &result)
	}); err != nil {
		return "", err
	}
	if result.kind != C.steward_ReceiptOrProblem_ok {
		return "", goProblem(&result.anon0)
	}
	return receipts[*member[C.steward_Receipt](&result.anon0)], nil
}

// Settle repays what a courier's cash covers of their debts, and returns their next Statement. They
// have to be off shift, with no stops left. A name that they have ever used gives that Statement
// again, as Repeated, and settles nothing. So name statements by date, and check the Receipt.
func (s *Steward) Settle(courier, name string) (Statement, Receipt, error) {
	var args arguments
	var result C.steward_SettlementOrProblem
	id, cName := args.str(courier), args.str(name)
	if err := s.edit(&args, func() C.steward_TryStatus {
		return C.steward_try_Steward_settle(nil, s.handle, id, cName, &result)
	}); err != nil {
		return Statement{}, "", err
	}
	if result.kind != C.steward_SettlementOrProblem_ok {
		return Statement{}, "", goProblem(&result.anon0)
	}
	settlement := member[C.steward_Settlement](&result.anon0)
	defer C.steward_drop_Settlement(settlement)
	return goStatement(member[C.steward_Statement](&settlement.anon0)), settlements[settlement.kind], nil
}

// Statements lists a courier's statements, oldest first.
func (s *Steward) Statements(courier string) ([]Statement, error) {
	var args arguments
	var result C.steward_StatementListOrProblem
	id := args.str(courier)
	if err := s.read(&args, func() C.steward_TryStatus {
		return C.steward_try_Steward_statements(nil, s.handle, id, &result)
	}); err != nil {
		return nil, err
	}
	if result.kind != C.steward_StatementListOrProblem_ok {
		return nil, goProblem(&result.anon0)
	}
	statements := member[C.steward_StatementList](&result.anon0)
	defer C.steward_drop_StatementList(statements)
	return goSlice(&statements.data, statements.size, goStatement), nil
}

// SetCashPoints replaces the cash points with those that are open now.
func (s *Steward) SetCashPoints(points []CashPoint) error {
	var args arguments
	var cPoints C.steward_CashPointSlice
	cPoints.data, cPoints.size = cSlice(&args, points, args.cashPoint)
	return s.edit(&args, func() C.steward_TryStatus {
		return C.steward_try_Steward_set_cash_points(nil, s.handle, cPoints)
	})
}

// Advise says what a courier who is at the given place should do about their cash. It changes
// nothing, so ask again whenever their cash, route, terms, shift or debts change. Off shift, they're
// sent to deposit all but what they're still owed, and never keep more than their limit.
func (s *Steward) Advise(courier string, here Place) (Advice, error) {
	var args arguments
	var result C.steward_AdviceOrProblem
	id, place := args.str(courier), args.place(here)
	if err := s.read(&args, func() C.steward_TryStatus {
		return C.steward_try_Steward_advise(nil, s.handle, id, &place, &result)
	}); err != nil {
		return Advice{}, err
	}
	if result.kind != C.steward_AdviceOrProblem_ok {
		return Advice{}, goProblem(&result.anon0)
	}
	advice := member[C.steward_Advice](&result.anon0)
	defer C.steward_drop_Advice(advice)
	return goAdvice(advice), nil
}

// Save returns the whole state, for Load. Calls that change the Steward wait until it's done.
func (s *Steward) Save() ([]byte, error) {
	var snapshot C.steward_U8List
	if err := s.read(&arguments{}, func() C.steward_TryStatus {
		return C.steward_try_Steward_save(nil, s.handle, &snapshot)
	}); err != nil {
		return nil, err
	}
	defer C.steward_drop_U8List(&snapshot)
	return bytes.Clone(unsafe.Slice((*byte)(snapshot.data), snapshot.size)), nil
}

// Load returns a Steward with the state that Save returned. Close it to free its memory.
func Load(snapshot []byte) (*Steward, error) {
	var result C.steward_StewardOrProblem
	input := C.steward_Bytes{data: (*C.uint8_t)(unsafe.SliceData(snapshot)), size: C.size_t(len(snapshot))}
	if err := try(func() C.steward_TryStatus { return C.steward_try_Steward_load(nil, input, &result) }); err != nil {
		return nil, err
	}
	if result.kind != C.steward_StewardOrProblem_ok {
		return nil, goProblem(&result.anon0)
	}
	handle := *member[C.steward_Steward](&result.anon0)
	return &Steward{handle: &handle}, nil
}
