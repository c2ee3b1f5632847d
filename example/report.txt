Household  Quoted     Price  Verdict    Approved   Price
Achieng    Light 50  120.00  right      Light 50  120.00
Banda      Home 100  260.00  too small  Home 200  480.00
Chirwa     Shop 400  980.00  too large  Farm 600  750.00
Diallo     Home 200  480.00  too small  Farm 600  750.00
Eze        Home 100  260.00  too small  Farm 600  750.00

Banda: Home 100 is too small. Use Home 200.
  The shortcut asked for 98 W of panels, 320 Wh of battery and 80 W of inverter.
  Home 100's 100 W panels leave a shortfall of 695 Wh, and it stores only 500 Wh.
  That builds up from Sunday 18:00 to Tuesday 22:00, if the dull days start on Monday.
  The biggest user in that time is the television.
  Home 200's 200 W panels leave a shortfall of 430 Wh, and it stores 1,000 Wh.

Chirwa: Shop 400 is too large. Farm 600 saves 230.00.
  The shortcut asked for 285 W of panels, 930 Wh of battery and 310 W of inverter.
  The shortcut stores a whole day's use, even what the panels supply as it's used.
  Farm 600's 600 W panels leave a shortfall of 577 Wh, and it stores 800 Wh.

Diallo: Home 200 is too small. Use Farm 600.
  The shortcut asked for 166 W of panels, 540 Wh of battery and 90 W of inverter.
  Home 200's inverter surges to 600 W, but starting the fridge takes 720 W on Monday 00:00.
  Farm 600's 600 W panels leave a shortfall of 326 Wh, and it stores 800 Wh.

Eze: Home 100 is too small. Use Farm 600.
  The shortcut asked for 63 W of panels, 206 Wh of battery and 120 W of inverter.
  Home 100's 100 W panels leave a shortfall of 1,308 Wh, and it stores only 500 Wh.
  That builds up from Saturday 20:00 to Monday 02:00, if the dull days start on Saturday.
  The biggest user in that time is the sound system.
  Farm 600's 600 W panels leave a shortfall of 720 Wh, and it stores 800 Wh.
