// Which sheets are read as they were typed, and which are refused.
import ../main { Command, pin_between_them }

test "a sheet may have no beds" {
  expect Command { beds: "gully,bed,height\n" }.report().starts_with("0 beds in 0 gullies")
}

test "sheets are read as a spreadsheet saves them, with heights below the datum" {
  beds = "\u{feff}Height, Gully ,FeO,BED,CaO,MnO,SiO2,\r\n,,,,,,,\r\n"
    + "-0.5,Aloe,6,A2,3,,60,\r\n-10, Aloe ,2,A1,1,,70,\r\n\r\n0,Baobab,2,B1,0.97,,70,\r\n"
  fossils = "Gully,finder,HEIGHT,fossil\r\nAloe,KK,-2.250,Rib\r\n"
  expect Command { beds, fossils }.report() == """
    3 beds in 2 gullies, matched at a threshold of 0.92
    Oxides: CaO, FeO, SiO2

    Shared bed order, from the top down
      Group  Lies above  Lowest score  Beds
      G2     G1          -             Aloe/A2
      G1     -           0.990         Aloe/A1 = Baobab/B1

    Old links: 1 kept, 0 rejected

    Fossils
      Fossil  Gully  Height   Bed below     Bed above
      Rib     Aloe   -2.25 m  Aloe/A1 (G1)  Aloe/A2 (G2)

    """
}

test "names and notes that only come close to a mistake are read" {
  beds = "gully,bed,height,SiO2,CaO,FeO,note\n1 11,x,1,70,1,2,\"grey,\nfine\"\n"
    + "1 11,y,2,60,3,6,\"\"\"\"\n11 1,x,1,70,1,2,\"\"\"\"\n"
  names = "gully,bed,name\n1 11,x,KBS-2\n1 11,y,kbs-2\n"
  expect Command { beds, names }.report() == """
    3 beds in 2 gullies, matched at a threshold of 0.92
    Oxides: CaO, FeO, SiO2
    Not used: note

    Shared bed order, from the top down
      Group  Lies above  Lowest score  Beds
      kbs-2  KBS-2       -             1 11/y
      KBS-2  -           1.000         1 11/x = 11 1/x

    Old links: 1 kept, 0 rejected

    """
}

test "a name can't put control characters in the report" {
  beds = "gully,bed,height,FeO,\u{1b}Fe\n\u{1b}A,x,1,1,\n\u{1b}A,y,2,2,\nB,x,1,2,\nB,y,2,1,"
  report = Command { beds }.report()
  expect report.contains("1 rejected") and not report.contains("\u{1b}")
}

test "a mistake in a sheet exits with 1, and prints no report" {
  expect Command { beds: "gully,bed,height\n", pins: pin_between_them }.mistake()
    == "pins.csv: line 2: there's no bed A/x"
}

test "two beds at one height are a mistake, however it was written" {
  beds = "gully,bed,height,SiO2,CaO,FeO\nAloe,A1,1,70,1,2\nAloe,A2,1.000,60,3,6\n"
  expect Command { beds }.mistake() == "beds.csv: Aloe/A1 and Aloe/A2 are at the same height"
}

test "a short row is a mistake, and blank lines count towards its line's number" {
  beds = "gully,bed,height,SiO2,CaO,FeO\nAloe,A1,1,70,1,2\n\nAloe,A2,2,60,3\n"
  expect Command { beds }.mistake()
    == "beds.csv: line 4: a row has a different number of cells than the header"
}

test "two beds that would print alike are a mistake in the sheet" {
  expect Command { beds: "gully,bed,height,SiO2\nA/b,x,1,75\nA,b/x,1,74.97\n" }.mistake()
    == "beds.csv: beds in the gullies A/b and A would both print as A/b/x"
}

test "a missing space doesn't make two gullies of one" {
  beds = """
    gully,bed,height,SiO2,CaO,FeO
    Area 103,T1,1,70,1,2
    Area 103,T2,2,60,3,6
    Area103,T3,3,70,1,2
    """
  expect Command { beds }.mistake()
    == "beds.csv: line 4: the gully Area103 is spelled Area 103 elsewhere"
}

test "ditto marks don't lose a row" {
  beds = """
    gully,bed,height,SiO2,CaO,FeO,note
    A,1,1,70,1,2,grey
    A,2,2,60,2,3,"
    A,3,3,50,3,4,"
    A,4,4,40,4,5,white
    """
  expect Command { beds }.mistake()
    == "beds.csv: line 3: a quote opens a cell that runs on into the next line. "
      + "If it's a ditto mark, write the value out"
}
