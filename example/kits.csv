kit,price,panel_watts,battery_wh,inverter_watts,surge_watts
Light 50,120,50,200,150,300
Home 100,260,100,500,300,600
Home 200,480,200,1000,300,600
Farm 600,750,600,800,600,1500
Shop 400,980,400,2000,600,1200
Max 800,1800,800,4000,1500,3000
