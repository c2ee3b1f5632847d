months,hour,clear,dull
sep-may,6,30,10
sep-may,7,160,50
sep-may,8,360,110
sep-may,9,550,170
sep-may,10,690,210
sep-may,11,760,230
sep-may,12,760,230
sep-may,13,690,210
sep-may,14,550,170
sep-may,15,360,110
sep-may,16,160,50
sep-may,17,30,10
jun aug,6,21,7
jun aug,7,112,35
jun aug,8,252,77
jun aug,9,385,119
jun aug,10,483,147
jun aug,11,532,161
jun aug,12,532,161
jun aug,13,483,147
jun aug,14,385,119
jun aug,15,252,77
jun aug,16,112,35
jun aug,17,21,7
Jul,6,15,5
Jul,7,80,25
Jul,8,180,55
Jul,9,275,85
Jul,10,345,105
Jul,11,380,115
Jul,12,380,115
Jul,13,345,105
Jul,14,275,85
Jul,15,180,55
Jul,16,80,25
Jul,17,15,5
