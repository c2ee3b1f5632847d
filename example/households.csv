household,appliance,count,watts,days,hours,minutes_per_hour,start_watts,starts_per_hour
Achieng,light,3,5,daily,18:00-22:00,,,
Achieng,phone charger,,5,daily,12:00-14:00,,,
Banda,television,,60,daily,18:00-22:00,,,
Banda,light,4,5,daily,18:00-22:00,,,
Chirwa,water pump,,300,daily,11:00-14:00,,1200,
Chirwa,light,2,5,daily,19:00-22:00,,,
Diallo,fridge,,90,daily,00:00-24:00,15,720,3
Eze,sound system,,120,sat-sun,20:00-02:00,,,
