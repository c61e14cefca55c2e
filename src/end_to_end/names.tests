// What the groups are called, given a sheet of names.
import ../main { Command, two_alike_beds }

const two_groups = """
  gully,bed,height,Al2O3,CaO,Fe2O3
  Aloe,A1,1,10,1,5
  Baobab,B1,1,10,1,5
  Baobab,B2,3,13,0.3,2
  """

test "a group goes by the name of its bed, and the others keep their numbers" {
  names = "gully,bed,name\nAloe,A1,KBS"
  expect Command { beds: two_groups, names }.report() == """
    3 beds in 2 gullies, matched at a threshold of 0.92
    Oxides: Al2O3, CaO, Fe2O3

    Shared bed order, from the top down
      Group  Lies above  Lowest score  Beds
      G2     KBS         -             Baobab/B2
      KBS    -           1.000         Aloe/A1 = Baobab/B1

    Old links: 1 kept, 0 rejected

    """
}

test "a sheet with no names changes nothing" {
  names = "gully,bed,name\n"
  expect Command { beds: two_groups, names }.report() == Command { beds: two_groups }.report()
}

test "a group with several names shows each once, in the sheet's order" {
  fossils = "fossil,gully,height\nTusk,Aloe,0.5\nJaw,Baobab,1"
  names = "gully,bed,name\nBaobab,B1,KBS\nAloe,A1,H2\nAloe,A1,KBS"
  expect Command { beds: two_groups, fossils, names }.report() == """
    3 beds in 2 gullies, matched at a threshold of 0.92
    Oxides: Al2O3, CaO, Fe2O3

    Shared bed order, from the top down
      Group     Lies above  Lowest score  Beds
      G2        KBS = H2    -             Baobab/B2
      KBS = H2  -           1.000         Aloe/A1 = Baobab/B1

    Old links: 1 kept, 0 rejected

    Fossils
      Fossil  Gully   Height  Bed below  Bed above
      Tusk    Aloe    0.5 m   -          Aloe/A1 (KBS = H2)
      Jaw     Baobab  1 m     -          Baobab/B2 (G2)      within Baobab/B1 (KBS = H2)

    """
}

test "the group ages go by name too" {
  dates = "gully,bed,age,error\nAloe,A1,1.87,0.02"
  names = "Name,note,BED,Gully\n  Lower Okote ,grey,B2,Baobab\n,,,\nKBS,,A1,Aloe"
  expect Command { beds: two_groups, dates, names }.report() == """
    3 beds in 2 gullies, matched at a threshold of 0.92
    Oxides: Al2O3, CaO, Fe2O3

    Shared bed order, from the top down
      Group        Lies above  Lowest score  Beds
      Lower Okote  KBS         -             Baobab/B2
      KBS          -           1.000         Aloe/A1 = Baobab/B1

    Old links: 1 kept, 0 rejected

    Dates: 1 kept, 0 conflicting

    Group ages
      Group        At least           At most
      Lower Okote  -                  1.89 Ma (Aloe/A1)
      KBS          1.85 Ma (Aloe/A1)  1.89 Ma (Aloe/A1)

    """
}

test "one name on two groups doesn't put a tuff above itself" {
  fossils = "fossil,gully,height\nJaw,Baobab,2"
  names = "gully,bed,name\nAloe,A1,KBS\nBaobab,B2,KBS"
  expect Command { beds: two_groups, fossils, names }.report() == """
    3 beds in 2 gullies, matched at a threshold of 0.92
    Oxides: Al2O3, CaO, Fe2O3

    Shared bed order, from the top down
      Group     Lies above  Lowest score  Beds
      KBS (G2)  KBS (G1)    -             Baobab/B2
      KBS (G1)  -           1.000         Aloe/A1 = Baobab/B1

    Old links: 1 kept, 0 rejected

    Fossils
      Fossil  Gully   Height  Bed below             Bed above
      Jaw     Baobab  2 m     Baobab/B1 (KBS (G1))  Baobab/B2 (KBS (G2))

    """
}

test "a group with two names, one of them shared, keeps its number in every part" {
  beds = """
    gully,bed,height,SiO2,CaO,FeO
    Aloe,A1,1,70,1,2
    Baobab,B1,1,70,1,2
    Baobab,B2,3,60,3,6
    """
  fossils = "fossil,gully,height\nJaw,Baobab,2\n"
  dates = "gully,bed,age,error\nAloe,A1,1.87,0.02\n"
  names = "gully,bed,name\nAloe,A1,KBS\nBaobab,B1,H2\nBaobab,B2,KBS\n"
  expect Command { beds, fossils, dates, names }.report() == """
    3 beds in 2 gullies, matched at a threshold of 0.92
    Oxides: CaO, FeO, SiO2

    Shared bed order, from the top down
      Group          Lies above     Lowest score  Beds
      KBS (G2)       KBS = H2 (G1)  -             Baobab/B2
      KBS = H2 (G1)  -              1.000         Aloe/A1 = Baobab/B1

    Old links: 1 kept, 0 rejected

    Fossils
      Fossil  Gully   Height  Bed below                  Bed above
      Jaw     Baobab  2 m     Baobab/B1 (KBS = H2 (G1))  Baobab/B2 (KBS (G2))

    Dates: 1 kept, 0 conflicting

    Group ages
      Group          At least           At most
      KBS (G2)       -                  1.89 Ma (Aloe/A1)
      KBS = H2 (G1)  1.85 Ma (Aloe/A1)  1.89 Ma (Aloe/A1)

    Fossil ages
      Fossil  At least  At most
      Jaw     -         1.89 Ma (Aloe/A1)

    """
}

test "a group's name can't put control characters in the report" {
  names = "gully,bed,name\nAloe,A1,\"K\nB\u{1b}S\""
  report = Command { beds: two_groups, names }.report()
  expect report.count("K\u{fffd}B\u{fffd}S") == 2 and not report.contains("\u{1b}")
}

test "a mistake in the names exits with 1, and names the sheet" {
  (row, problem) = each(
    ("A,A9,KBS", "there's no bed A/A9"),
    ("A,x, ", "name is blank"),
    (`A,x,"Okote, lower"`, `the name "Okote, lower" has a comma in it`),
  )
  names = "gully,bed,name\n{row}"
  expect Command { beds: two_alike_beds, names }.mistake() == "names.csv: line 2: {problem}"
}

test "names that would put a tuff above itself are a mistake in the sheet" {
  (rows, problem) = each(
    (
      "Baobab,B1,KBS = H2\nBaobab,B2,KBS",
      `line 2: the name "KBS = H2" has "=" in it, so give each name its own row`,
    ),
    (
      "Baobab,B1,KBS Tuff\nBaobab,B2,KBS\u{a0}Tuff",
      "line 3: the name KBS<U+00A0>Tuff is spelled KBS Tuff elsewhere",
    ),
    ("Baobab,B1,-", `line 2: the name "-" would read as no group`),
    ("Baobab,B1,\u{200b}", `line 2: the name "<U+200B>" would read as no group`),
  )
  names = "gully,bed,name\n{rows}"
  expect Command { beds: two_groups, names }.mistake() == "names.csv: {problem}"
}
