gully,bed,name
Baobab,B1,KBS
Croton,C3,Chari
Croton,C1,Morutot Tuff
