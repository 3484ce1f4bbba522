// Demo plays a dispatch service through one evening in Bogotá.
package main

import (
	"fmt"
	"log"

	"couriercash/steward"
)

var (
	restaurant = steward.Place{Latitude: 4.6486, Longitude: -74.0628}
	customer   = steward.Place{Latitude: 4.6668, Longitude: -74.0536}
)

func main() {
	fleet := steward.New()
	defer fleet.Close()

	terms := steward.Terms{Low: 20_000, Target: 50_000, High: 150_000, Limit: 200_000}
	check(fleet.Enroll("Ana", terms, 180_000))
	check(fleet.Enroll("Beto", terms, 130_000))
	check(fleet.SetCashPoints([]steward.CashPoint{
		{ID: "Calle 63", Place: steward.Place{Latitude: 4.6497, Longitude: -74.0634}, TakesDeposits: true},
		{ID: "Calle 82", Place: steward.Place{Latitude: 4.6672, Longitude: -74.0541}, GivesChange: true},
	}))
	advise(fleet, "Ana")

	// The customer paid by card, but the shop wants cash. That saves Ana her trip.
	dispatch(fleet, steward.Order{ID: "groceries", Restaurant: restaurant, Customer: customer, Purchase: 120_000})
	advise(fleet, "Ana")
	dispatch(fleet, steward.Order{ID: "banquet", Restaurant: restaurant, Customer: customer, Collection: 150_000})

	// Beto buys an order that's then canceled.
	dispatch(fleet, steward.Order{ID: "ajiaco", Restaurant: restaurant, Customer: customer, Purchase: 115_000, Collection: 125_000})
	must(fleet.ReportPickup("Beto", "ajiaco", 115_000))
	check(fleet.Cancel("ajiaco"))
	for _, debt := range must(fleet.Debts("Beto")) {
		fmt.Printf("%s is canceled, and Beto is owed $%d\n", debt.Order, debt.Amount)
	}
	advise(fleet, "Beto")

	// Ana's order is canceled before she pays, so she has to deposit after all.
	check(fleet.Cancel("groceries"))
	fmt.Println("groceries is canceled")
	advise(fleet, "Ana")
	for range 2 {
		receipt := must(fleet.ReportDeposit("Ana", "notice-17", 130_000))
		fmt.Printf("notice-17 is %s, and Ana carries $%d\n", receipt, must(fleet.Standing("Ana")).Cash)
	}

	// Ana's next deposit is typed with a zero too many, and dispatch corrects it.
	must(fleet.ReportDeposit("Ana", "notice-19", 100_000))
	fmt.Println("notice-19 is reported as $100000")
	advise(fleet, "Ana")
	must(fleet.CorrectDeposit("Ana", "notice-19", 100_000, 10_000))
	fmt.Println("notice-19 is corrected to $10000")
	advise(fleet, "Ana")

	// A notice of Beto's is reported for Ana. Dispatch takes it back, so that it can count for him.
	must(fleet.ReportDeposit("Ana", "notice-18", 5_000))
	must(fleet.CorrectDeposit("Ana", "notice-18", 5_000, 0))
	check(fleet.TakeBackDeposit("Ana", "notice-18"))
	fmt.Println("notice-18 is reported for Ana, and taken back")

	// Finance transfers most of what Beto is owed. He keeps the rest from his cash, and deposits what's left.
	must(fleet.Repay("Beto", "transfer-4", 105_000, steward.ByTransfer))
	check(fleet.EndShift("Beto"))
	fmt.Println("Beto is repaid $105000 by transfer, and his shift ends")
	advise(fleet, "Beto")
	must(fleet.ReportDeposit("Beto", "notice-18", 5_000))
	for range 2 {
		settle(fleet, "Beto", "2027-01-09")
	}
}

func settle(fleet *steward.Steward, courier, name string) {
	s, receipt, err := fleet.Settle(courier, name)
	check(err)
	if receipt == steward.Repeated {
		fmt.Printf("%s has a statement for %s already, so nothing is settled\n", courier, name)
		return
	}
	fmt.Printf("%s's statement for %s opens with $%d\n", courier, s.Name, s.OpeningCash)
	fmt.Printf("  in: handovers $%d, change $%d\n", s.Handovers, s.Change)
	fmt.Printf("  out: pickups $%d, deposits $%d, repaid from cash $%d\n", s.Pickups, s.Deposits, s.RepaidFromCash)
	fmt.Printf("  closes with $%d, with $%d transferred and $%d still owed\n", s.ClosingCash, s.Transfers, s.StillOwed)
}

// dispatch offers an order down the ranking, since another goroutine could have changed a courier's
// route since it was made.
func dispatch(fleet *steward.Steward, order steward.Order) {
	nearby := []steward.Candidate{{Courier: "Beto"}, {Courier: "Ana"}}
	for _, candidate := range must(fleet.Rank(order, nearby)) {
		if must(fleet.Offer(order, candidate)).Outcome == steward.Approved {
			fmt.Printf("%s goes to %s\n", order.ID, candidate.Courier)
			return
		}
	}
	fmt.Printf("nobody can take %s\n", order.ID)
}

func advise(fleet *steward.Steward, courier string) {
	advice := must(fleet.Advise(courier, restaurant))
	if errand := advice.Errand; advice.Action == steward.Go {
		fmt.Printf("%s: %s, $%d at %s\n", courier, errand.Kind, errand.Amount, errand.Point.ID)
	} else {
		fmt.Printf("%s: %s\n", courier, advice.Action)
	}
}

func check(err error) {
	if err != nil {
		log.Fatal(err)
	}
}

func must[T any](value T, err error) T {
	check(err)
	return value
}
