9 beds in 3 gullies, matched at a threshold of 0.92
Oxides: Al2O3, CaO, Fe2O3, MnO, TiO2

Pins: 1 kept, 1 conflicting
  Baobab/B2 = Croton/C3
    conflicts because Baobab/B2 is below Baobab/B3 = Croton/C3

Shared bed order, from the top down
  Group         Lies above             Lowest score  Beds
  Chari         KBS, Morutot Tuff, G4  0.985         Aloe/A3 = Baobab/B3 = Croton/C3
  G4            Morutot Tuff           -             Croton/C2
  Morutot Tuff  KBS                    0.991         Baobab/B2 = Croton/C1
  KBS           G1                     0.992         Aloe/A2 = Baobab/B1
  G1            -                      -             Aloe/A1

Old links: 3 kept, 1 rejected
  Aloe/A1 = Croton/C2 (score 0.949)
    rejected because Aloe/A1 is below Aloe/A2 = Baobab/B1, which is below Baobab/B2 = Croton/C1, which is below Croton/C2

Fossils
  Fossil         Gully   Height  Bed below        Bed above
  Hippo jaw      Aloe    5.2 m   Aloe/A2 (KBS)    Aloe/A3 (Chari)
  Pig molar      Baobab  3.1 m   Baobab/B1 (KBS)  Baobab/B3 (Chari)         within Baobab/B2 (Morutot Tuff)
  Hominin femur  Croton  1.4 m   -                Croton/C1 (Morutot Tuff)

Dates: 3 kept, 1 conflicting
  Aloe/A1 at 1.6 ± 0.05 Ma
    conflicts with Baobab/B1 at 1.87 ± 0.02 Ma, because Aloe/A1 is below Aloe/A2 = Baobab/B1

Group ages
  Group         At least             At most
  Chari         1.45 Ma (Croton/C3)  1.55 Ma (Croton/C3)
  G4            1.45 Ma (Croton/C3)  1.73 Ma (Croton/C1)
  Morutot Tuff  1.67 Ma (Croton/C1)  1.73 Ma (Croton/C1)
  KBS           1.85 Ma (Baobab/B1)  1.89 Ma (Baobab/B1)
  G1            1.85 Ma (Baobab/B1)  -

Fossil ages
  Fossil         At least             At most
  Hippo jaw      1.45 Ma (Croton/C3)  1.89 Ma (Baobab/B1)
  Pig molar      1.67 Ma (Croton/C1)  1.73 Ma (Croton/C1)
  Hominin femur  1.67 Ma (Croton/C1)  -
