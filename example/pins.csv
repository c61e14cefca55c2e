gully_a,bed_a,gully_b,bed_b
Baobab,B3,Croton,C3
Baobab,B2,Croton,C3
