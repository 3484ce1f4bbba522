package main

func Example() {
	main()
	// Output:
	// Ana: deposit, $130000 at Calle 63
	// groceries goes to Ana
	// Ana: carry on
	// nobody can take banquet
	// ajiaco goes to Beto
	// ajiaco is canceled, and Beto is owed $115000
	// Beto: collect change, $35000 at Calle 82
	// groceries is canceled
	// Ana: deposit, $130000 at Calle 63
	// notice-17 is counted, and Ana carries $50000
	// notice-17 is repeated, and Ana carries $50000
	// notice-19 is reported as $100000
	// Ana: collect change, $100000 at Calle 82
	// notice-19 is corrected to $10000
	// Ana: carry on
	// notice-18 is reported for Ana, and taken back
	// Beto is repaid $105000 by transfer, and his shift ends
	// Beto: deposit, $5000 at Calle 63
	// Beto's statement for 2027-01-09 opens with $130000
	//   in: handovers $0, change $0
	//   out: pickups $115000, deposits $5000, repaid from cash $10000
	//   closes with $0, with $105000 transferred and $0 still owed
	// Beto has a statement for 2027-01-09 already, so nothing is settled
}
