package main

func Example() {
	main()
	// Output:
	// Mon 01 Mar  Ana   is short of funds
	// Mon 01 Mar  Bruno has an expired card
	// Mon 01 Mar  Carla hasn't paid her boleto
	// Mon 01 Mar  Davi  hasn't paid February's boleto
	// Mon 01 Mar  Davi  hasn't paid March's either
	// Mon 01 Mar  Elisa has an expired card
	// Mon 01 Mar  Ana   -> remind about R$ 89,90
	// Mon 01 Mar  Bruno -> remind about R$ 89,90
	// Mon 01 Mar  Carla -> remind about R$ 89,90
	// Mon 01 Mar  Davi  -> remind about R$ 89,90
	// Mon 01 Mar  Elisa -> remind about R$ 89,90
	// Tue 02 Mar  Bruno disputes R$ 30,00
	// Tue 02 Mar  Davi  agrees to pay both in three installments
	// Thu 04 Mar  Ana   -> offer Controle 5 GB at R$ 39,90
	// Thu 04 Mar  Carla -> offer Controle 15 GB at R$ 59,90
	// Fri 05 Mar  Carla asks to cancel
	// Fri 05 Mar  Carla -> cancel the plan
	// Fri 05 Mar  Ana   -> charge R$ 89,90 as mar/retry-1
	// Fri 05 Mar  Bruno -> remind about R$ 59,90
	// Fri 05 Mar  Elisa -> remind about R$ 89,90
	// Sat 06 Mar  Ana   has paid by the retry
	// Sat 06 Mar  Carla promises to pay by 12 March
	// Sat 06 Mar  Ana   -> stop collecting
	// Sun 07 Mar  Davi  -> installment of deal: pay R$ 59,94 by 11/03 (R$ 59,94 on feb)
	// Mon 08 Mar  Bruno -> warn: pay R$ 59,90 within 15 days
	// Mon 08 Mar  Elisa -> warn: pay R$ 89,90 within 15 days
	// Tue 09 Mar  Bruno gets the warning
	// Wed 10 Mar  Elisa gives a new card
	// Wed 10 Mar  Elisa -> charge R$ 89,90 as mar/retry-1
	// Thu 11 Mar  Elisa has paid by the retry
	// Thu 11 Mar  Davi  pays the first installment
	// Thu 11 Mar  Elisa -> stop collecting
	// Fri 12 Mar  Bruno -> remind about R$ 59,90
	// Mon 15 Mar  Carla has paid
	// Mon 15 Mar  Carla -> stop collecting
	// Tue 30 Mar  Bruno -> restrict the line
	// Wed 31 Mar  Bruno pays a boleto
	// Wed 31 Mar  Bruno -> restore the line
	// Fri 02 Apr  Bruno has paid, now that it has cleared
	// Wed 07 Apr  Bruno wins the dispute
	// Wed 07 Apr  Bruno -> stop collecting
	// Wed 07 Apr  Davi  -> installment of deal: pay R$ 59,93 by 11/04 (R$ 29,96 on feb and R$ 29,97 on mar)
	// Thu 15 Apr  Davi  -> mark deal as broken
	// Thu 15 Apr  Davi  -> warn: pay R$ 29,96 within 15 days
}
