household,appliance,count,watts,days,hours,minutes_per_hour,start_watts,starts_per_hour,months
Moyo,television,,40,daily,19:00-22:00,,,,
Moyo,light,4,5,daily,18:00-22:00,,,,
Okello,light,4,5,daily,18:00-22:00,,,,
Okello,water pump,,150,daily,11:00-13:00,,750,,nov-feb
Okello,chick lamp,,30,daily,00:00-06:00,,,,jun-aug
Sesay,sound system,,75,sun,18:00-24:00,,,,dec
Sesay,chick lamp,,40,mon,00:00-06:00,,,,jan
