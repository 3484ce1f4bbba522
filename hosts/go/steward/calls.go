package steward

// Every method calls the library through these, which take the lock and check how the call ended.

// #include "library.h"
import "C"

import (
	"fmt"
	"runtime"
)

// run makes one call of the library, unless its arguments were refused.
func (s *Steward) run(args *arguments, call func() C.steward_TryStatus) error {
	defer args.pins.Unpin()
	if s.handle == nil {
		return ErrClosed
	}
	if args.err != nil {
		return args.err
	}
	return try(call)
}

func try(call func() C.steward_TryStatus) error {
	// The reason that a call stopped belongs to its thread.
	runtime.LockOSThread()
	defer runtime.UnlockOSThread()
	if call() != C.steward_RETURNED {
		return fmt.Errorf("%w: %s", ErrStopped, C.GoString(C.steward_stopped()))
	}
	return nil
}

func (s *Steward) read(args *arguments, call func() C.steward_TryStatus) error {
	s.mutex.RLock()
	defer s.mutex.RUnlock()
	return s.run(args, call)
}

func (s *Steward) edit(args *arguments, call func() C.steward_TryStatus) error {
	s.mutex.Lock()
	defer s.mutex.Unlock()
	return s.run(args, func() C.steward_TryStatus {
		status := call()
		if status != C.steward_RETURNED {
			s.handle = nil // A half-edited handle can't be used, or even freed.
		}
		return status
	})
}

// editOrFail is edit, for a call that returns nothing but its problem.
func (s *Steward) editOrFail(args *arguments, call func(*C.steward_NothingOrProblem) C.steward_TryStatus) error {
	var result C.steward_NothingOrProblem
	err := s.edit(args, func() C.steward_TryStatus { return call(&result) })
	return failure(err, result.kind == C.steward_NothingOrProblem_ok, &result.anon0)
}

// editForReceipt is edit, for a call that returns a Receipt or its problem.
func (s *Steward) editForReceipt(args *arguments, call func(*C.steward_ReceiptOrProblem) C.steward_TryStatus) (Receipt, error) {
	var result C.steward_ReceiptOrProblem
	err := s.edit(args, func() C.steward_TryStatus { return call(&result) })
	return unwrap(err, result.kind == C.steward_ReceiptOrProblem_ok, &result.anon0, goReceipt)
}

// failure returns err if a call didn't finish, and otherwise the problem in its result's union, unless
// that result is ok.
func failure[Union any](err error, ok bool, union *Union) error {
	if err == nil && !ok {
		return problems[*member[C.steward_Problem](union)]
	}
	return err
}

// unwrap converts the value in a result's union, unless there's a failure. If that value owns memory,
// convert has to free it. Those that do are named consume.
func unwrap[Value, Answer, Union any](err error, ok bool, union *Union, convert func(*Value) Answer) (Answer, error) {
	if err := failure(err, ok, union); err != nil {
		var zero Answer
		return zero, err
	}
	return convert(member[Value](union)), nil
}
