package steward

import "errors"

// Pesos is an amount of whole Colombian pesos.
type Pesos int64

// MaxPesos is the largest amount that a call accepts. It's max_pesos in src/money.stet.
const MaxPesos Pesos = 1_000_000_000_000

// Place is a position in degrees. It's kept to a millionth of a degree.
type Place struct{ Latitude, Longitude float64 }

// Terms say how much cash a courier should carry, with Low <= Target <= High <= Limit. A courier on
// shift who will end their route below Low or above High is sent on an errand that brings them back
// to Target. No order may take them past Limit.
type Terms struct{ Low, Target, High, Limit Pesos }

// Order is the cash side of an order. Leave an amount zero if it isn't paid in cash.
type Order struct {
	ID                   string
	Restaurant, Customer Place
	Purchase             Pesos // What the courier pays the restaurant.
	Collection           Pesos // What the customer owes.
	Change               Pesos // The change that the customer will need.
}

// Placement names the stop that each of an order's stops goes just before. Leave one zero for the
// end of the route. If both name the same place, the pickup goes first.
type Placement struct{ PickupBefore, HandoverBefore StopID }

// Candidate is a courier who might take an order. With no Placement, it goes at the end.
type Candidate struct {
	Courier   string
	Placement *Placement
}

// StopKind tells a restaurant's stop from a customer's.
type StopKind string

const (
	Pickup   StopKind = "pickup"
	Handover StopKind = "handover"
)

// StopID names a stop, and means the same one however the route changes around it. The zero StopID
// names none, and stands for the end of the route.
type StopID struct {
	Order string
	Kind  StopKind
}

// Stop is a stop that a courier has left. They pay first, and receive afterward.
type Stop struct {
	Order          string
	Kind           StopKind
	Place          Place
	Pays, Receives Pesos
}

// ID names the stop, as a Placement does.
func (s Stop) ID() StopID { return StopID{s.Order, s.Kind} }

// Standing is a courier's state. Cash is negative if they have paid out more than they were known
// to have.
type Standing struct {
	Cash      Pesos
	Terms     Terms
	Stops     []Stop
	Projected []Pesos // The cash that they will leave each of the stops with.
	OnShift   bool
}

// BreachKind says which bound a route breaks.
type BreachKind string

const (
	Short     BreachKind = "short"
	OverLimit BreachKind = "over the limit"
)

// Breach is the first stop where a route goes wrong, and by how much.
type Breach struct {
	Stop int
	Kind BreachKind
	By   Pesos
}

// Outcome is the answer to an offer.
type Outcome string

const (
	Approved      Outcome = "approved"
	Unsafe        Outcome = "unsafe"         // It would take the courier's cash out of bounds.
	AlreadyTheirs Outcome = "already theirs" // An earlier offer gave it to this courier.
	Taken         Outcome = "taken"          // An earlier offer gave it to another courier.
	Canceled      Outcome = "canceled"
	RouteChanged  Outcome = "route changed" // The Placement names a stop that isn't on the route now.
	OffShift      Outcome = "off shift"
)

// Verdict is an Outcome, with a Breach if that's Unsafe. The breach's Stop counts the added stops.
type Verdict struct {
	Outcome Outcome
	Breach  Breach
}

// Receipt says what became of a request that may be sent twice.
type Receipt string

const (
	Counted   Receipt = "counted"
	Unplanned Receipt = "unplanned" // It was counted, but the stop wasn't on the courier's route.
	Repeated  Receipt = "repeated"  // It had been counted before, and nothing changed.
)

// Debt is money that a courier fronted for an order that was canceled, or that another courier has
// and has started. Amount stays whole, however much of it is Repaid.
type Debt struct {
	Order          string
	Amount, Repaid Pesos
}

// Way is how a courier is repaid.
type Way string

const (
	ByTransfer Way = "by transfer"
	FromCash   Way = "from cash" // They keep some of the cash that they carry, which lowers it.
)

// Statement is everything that was counted for a courier since their previous one, or since they
// were enrolled. Transfers don't pass through their cash. Correcting a report that's on an earlier
// Statement puts the difference into its total, which may then be below zero. So does reversing
// a repayment.
type Statement struct {
	Name                              string
	OpeningCash                       Pesos
	Handovers, Change                 Pesos // These add to the cash.
	Pickups, Deposits, RepaidFromCash Pesos // These take from it.
	Transfers                         Pesos
	ClosingCash, StillOwed            Pesos
}

// CashPoint is somewhere to deposit or collect change.
type CashPoint struct {
	ID                         string
	Place                      Place
	TakesDeposits, GivesChange bool
}

// ErrandKind says which way an errand moves cash.
type ErrandKind string

const (
	Deposit       ErrandKind = "deposit"
	CollectChange ErrandKind = "collect change"
)

// Errand is a visit to a cash point.
type Errand struct {
	Kind       ErrandKind
	Amount     Pesos
	Point      CashPoint
	BeforeStop int    // A position in Standing.Stops. Zero means now, and len(Stops) after the last.
	NextStop   StopID // The stop at that position, or zero if none. Unlike a position, it can't shift.
	Urgent     bool   // Whether a stop is unsafe without it, or they have no stops and are out of bounds.
}

// Action is what a courier should do about their cash.
type Action string

const (
	CarryOn     Action = "carry on"
	Go          Action = "go"            // Run the Errand.
	NoCashPoint Action = "no cash point" // No cash point offers the Errand.Kind that's needed.
	Stuck       Action = "stuck"         // No errand can make the Breach's stop safe.
)

// Advice is an Action, with the details that it mentions.
type Advice struct {
	Action Action
	Errand Errand
	Breach Breach
}

// A call that returns one of these errors has changed nothing.
var (
	ErrInvalid           = errors.New("steward: invalid argument")
	ErrUnknownCourier    = errors.New("steward: no such courier")
	ErrAlreadyEnrolled   = errors.New("steward: the courier is already enrolled")
	ErrBadPlacement      = errors.New("steward: the placement has the handover before the pickup")
	ErrConflict          = errors.New("steward: this was counted before, with another amount, courier, way or order")
	ErrBalanceOutOfRange = errors.New("steward: the courier's cash, or a total of it, would be too large to count")
	ErrNotTheirs         = errors.New("steward: the courier doesn't have that order")
	ErrAlreadyStarted    = errors.New("steward: the courier has already started that order")
	ErrBadSnapshot       = errors.New("steward: the snapshot is damaged, or isn't one")
	ErrMoreThanOwed      = errors.New("steward: that's more than the courier is still owed")
	ErrNeedsCash         = errors.New("steward: the courier would be below zero, or short at a stop")
	ErrOnShift           = errors.New("steward: the courier is on shift")
	ErrStopsLeft         = errors.New("steward: the courier has stops left")
	ErrNoSuchReport      = errors.New("steward: the courier has no such report")
	ErrAlreadyRepaid     = errors.New("steward: more than that has been repaid for the order")
	ErrNotZero           = errors.New("steward: the report's amount on record isn't zero")
	ErrWouldLoseDebt     = errors.New("steward: withdrawing the order would take a debt off another courier's list")
	ErrMoreThanRepaid    = errors.New("steward: that's more than stands repaid from cash for the order")
	ErrAlreadySettled    = errors.New("steward: the courier's opening cash is on a statement already")
	ErrClosed            = errors.New("steward: closed")
)

// ErrStopped means that the library couldn't finish a call, as when memory runs out. If the call
// was changing the Steward, its state is lost, and later calls return ErrClosed.
var ErrStopped = errors.New("steward: the call stopped")
