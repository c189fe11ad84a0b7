code,name,width_mm,height_mm,depth_mm,weight_g,max_stack,daily_sales,member_lift_percent,refill_days
1001,Maize meal 5 kg,230,340,130,5020,1,2.5,60,2
1002,Cake flour 2.5 kg,150,250,110,2520,1,1.2,,3
1003,White sugar 2.5 kg,150,230,105,2510,1,2,,3
1004,Samp 1 kg,125,200,65,1010,1,1.5,,4
1005,Rice 2 kg,170,260,70,2010,1,3,35,3
2001,Sunflower oil 2 L,115,290,110,1900,1,3.5,50,2
2002,Brown vinegar 750 ml,75,250,75,790,1,0.6,,7
2003,Tomato sauce 700 ml,80,240,70,820,1,2,,4
2004,Peach chutney 470 g,70,210,70,740,1,2.4,25,4
3001,Pilchards 400 g,75,112,75,460,2,11,45,3
3002,Baked beans 410 g,75,112,75,470,2,9,,3
3003,Chakalaka 410 g,75,112,75,470,2,4,,4
3004,Corned meat 300 g,95,85,65,350,2,2,,7
3005,Apricot jam 450 g,75,100,75,500,2,1.2,,7
4001,Rooibos tea 80 bags,150,85,80,230,,6,30,4
4002,Chicory coffee 750 g,130,190,130,900,1,1.6,,4
4003,Buttermilk rusks 500 g,140,220,85,550,1,1.8,,4
4004,Coffee creamer 750 g,130,200,75,790,1,1,,4
5001,Peanut butter 400 g,80,120,80,440,2,3.5,20,4
5002,Curry powder 100 g,80,115,35,115,1,2,,7
5003,Braai salt 200 ml,55,150,55,260,1,1.5,,7
5004,Custard powder 500 g,110,160,110,560,1,0.4,,7
5005,Sorghum porridge 1 kg,130,210,60,1010,1,1.1,,4
