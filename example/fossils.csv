fossil,gully,height
Hippo jaw,Aloe,5.2
Pig molar,Baobab,3.1
Hominin femur,Croton,1.4
