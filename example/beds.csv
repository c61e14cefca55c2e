gully,bed,height,Al2O3,Fe2O3,CaO,TiO2,MnO
Aloe,A1,1.2,10.6,4.60,0.21,0.25,0.17
Aloe,A2,4.0,12.4,1.62,0.52,0.14,0.06
Aloe,A3,7.5,11.2,3.05,0.19,0.19,0.11
Baobab,B1,0.8,12.5,1.60,0.51,0.14,0.06
Baobab,B2,3.1,13.1,2.70,0.95,0.38,0.09
Baobab,B3,6.4,11.1,3.10,0.19,0.20,0.11
Croton,C1,2.0,13.0,2.74,0.93,0.38,0.09
Croton,C2,3.6,10.3,4.85,0.22,0.27,0.18
Croton,C3,5.9,,,,,
