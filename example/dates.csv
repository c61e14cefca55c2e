gully,bed,age,error
Baobab,B1,1.87,0.02
Croton,C3,1.5,0.05
Croton,C1,1.7,0.03
Aloe,A1,1.6,0.05
