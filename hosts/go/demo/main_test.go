package main

func Example() {
	main()
	// Output:
	// Ana: deposit, $130000 at Calle 63
	// groceries goes to Ana
	// Ana: carry on
	// nobody can take banquet
	// ajiaco goes to Beto
	// ajiaco is canceled, and Beto is owed $115000
	// Beto: collect change, $35000 at Calle 82
	// groceries is canceled
	// Ana: deposit, $130000 at Calle 63
	// notice-17 is counted, and Ana carries $50000
	// notice-17 is repeated, and Ana carries $50000
}
