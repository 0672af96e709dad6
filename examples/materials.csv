name,shelf_g,price_per_kg,SiO2,Al2O3,Na2O,K2O,CaO,MgO,Fe2O3,TiO2,LOI
Feldspar,1500,4.20,68.5,17.0,3.0,10.0,0.3,,0.1,,0.3
Silica,1000,2.60,99.7,0.1,,,,,,,0.2
Whiting,800,2.10,,,,,55.5,0.4,,,43.9
Kaolin,600,3.40,45.7,37.4,0.1,0.3,0.2,0.1,0.8,0.4,14.9
