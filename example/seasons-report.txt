Household  Quoted     Price  Verdict    Approved   Price
Moyo       Home 100  260.00  too small  Home 200  480.00
Okello     Home 200  480.00  too small  Farm 600  750.00
Sesay      Light 50  120.00  too small  Home 200  480.00

Moyo: Home 100 is too small. Use Home 200.
  The shortcut asked for 68 W of panels, 200 Wh of battery and 60 W of inverter.
  Home 100 fails in July.
  In July, Home 100's 100 W panels can't replace the week's use of 1,400 Wh.
  After charging losses, any battery would end each week 184 Wh lower, if the dull days start on Monday.
  In July, Home 200's 200 W panels leave a shortfall of 335 Wh, and it stores 1,000 Wh.

Okello: Home 200 is too small. Use Farm 600.
  The shortcut asked for 189 W of panels, 560 Wh of battery and 200 W of inverter.
  Home 200 fails in January, February, November, December.
  In January, Home 200's inverter surges to 600 W, but starting the water pump takes 750 W on Monday 11:00.
  In June, Farm 600's 600 W panels leave a shortfall of 260 Wh, and it stores 800 Wh.

Sesay: Light 50 is too small. Use Home 200.
  The shortcut asked for 34 W of panels, 99 Wh of battery and 115 W of inverter.
  Light 50 fails in January, December.
  From December into January, Light 50's 50 W panels leave a shortfall of 690 Wh, and it stores only 200 Wh.
  That builds up from Sunday 18:00 to Monday 06:00, if the dull days start on Monday.
  The biggest user in that time is the sound system.
  From December into January, Home 200's 200 W panels leave a shortfall of 690 Wh, and it stores 1,000 Wh.
