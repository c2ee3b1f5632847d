Household  Quoted     Price  Verdict    Approved   Price
Achieng    Light 50  120.00  right      Light 50  120.00
Banda      Home 100  260.00  too small  Home 200  480.00
Chirwa     Shop 400  980.00  too large  Farm 600  750.00
Diallo     Home 200  480.00  too small  Farm 600  750.00
Eze        Home 100  260.00  too small  Farm 600  750.00
