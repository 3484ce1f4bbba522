// Example takes one courier from enrolling to an approved order and a deposit.
package main

import (
	"fmt"
	"log"

	"couriercash/steward"
)

func main() {
	fleet := steward.New()
	defer fleet.Close()

	// Ana starts with 100,000 pesos. She should carry 20,000 to 150,000, and never over 200,000.
	terms := steward.Terms{Low: 20_000, Target: 50_000, High: 150_000, Limit: 200_000}
	check(fleet.Enroll("ana", terms, 100_000))
	here := steward.Place{Latitude: 4.6486, Longitude: -74.0628}
	check(fleet.SetCashPoints([]steward.CashPoint{{ID: "Calle 63", Place: here, TakesDeposits: true}}))

	// The customer will pay 80,000 in cash, which keeps her within her limit.
	order := steward.Order{ID: "order-1", Restaurant: here, Customer: here, Collection: 80_000}
	verdict := must(fleet.Offer(order, steward.Candidate{Courier: "ana"}))
	fmt.Println("The order is", verdict.Outcome)
	must(fleet.ReportPickup("ana", "order-1", 0))
	must(fleet.ReportHandover("ana", "order-1", 80_000))

	// She now carries more than she should, so she's sent to get back to her target.
	errand := must(fleet.Advise("ana", here)).Errand
	fmt.Println("Ana should", errand.Kind, errand.Amount, "at", errand.Point.ID)

	// The bank sends its notice twice.
	for range 2 {
		receipt := must(fleet.ReportDeposit("ana", "notice-1", errand.Amount))
		fmt.Printf("The notice is %s, and Ana carries %d\n", receipt, must(fleet.Standing("ana")).Cash)
	}
}

func check(err error) {
	if err != nil {
		log.Fatal(err)
	}
}

func must[T any](value T, err error) T {
	check(err)
	return value
}
