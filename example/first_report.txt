9 beds in 3 gullies, matched at a threshold of 0.92
Oxides: Al2O3, CaO, Fe2O3, MnO, TiO2

Shared bed order, from the top down
  Group  Lies above  Lowest score  Beds
  G6     G5          -             Croton/C3
  G5     G3          -             Croton/C2
  G4     G2, G3      0.985         Aloe/A3 = Baobab/B3
  G3     G2          0.991         Baobab/B2 = Croton/C1
  G2     G1          0.992         Aloe/A2 = Baobab/B1
  G1     -           -             Aloe/A1

Old links: 3 kept, 1 rejected
  Aloe/A1 = Croton/C2 (score 0.949)
    rejected because Aloe/A1 is below Aloe/A2 = Baobab/B1, which is below Baobab/B2 = Croton/C1, which is below Croton/C2

Fossils
  Fossil         Gully   Height  Bed below       Bed above
  Hippo jaw      Aloe    5.2 m   Aloe/A2 (G2)    Aloe/A3 (G4)
  Pig molar      Baobab  3.1 m   Baobab/B1 (G2)  Baobab/B3 (G4)  within Baobab/B2 (G3)
  Hominin femur  Croton  1.4 m   -               Croton/C1 (G3)
