// What a sheet of dates adds to the report.
import ../main { Command, two_alike_beds }

// The end of the report, where the rest has to be as it is without the dates.
fn added_by_dates(command: Command) -> Text {
  without = Command { ..command, dates: none }.report()
  command.report().strip_prefix(without) else panic("the dates changed the rest of the report")
}

test "a sheet with no dates adds nothing to the report" {
  beds = "gully,bed,height\nAloe,A1,1"
  fossils = "fossil,gully,height\nTusk,Aloe,0.5"
  expect added_by_dates(Command { beds, fossils, dates: "gully,bed,age,error\n" }) == ""
}

test "a date is carried across a match, and one that the order rules out conflicts" {
  beds = """
    gully,bed,height,Al2O3,CaO,Fe2O3
    Aloe,A1,1,10,1,5
    Baobab,B1,1,10,1,5
    Baobab,B2,3,13,0.3,2
    """
  dates = """
    gully,bed,age,error
    Aloe,A1,1.87,0.02
    Baobab,B2,2.10,0.05
    Baobab,B2,1.5,0.05
    """
  fossils = "fossil,gully,height\nTusk,Aloe,0.5"
  expect added_by_dates(Command { beds, dates, fossils }) == """

    Dates: 2 kept, 1 conflicting
      Baobab/B2 at 2.1 ± 0.05 Ma
        conflicts with Aloe/A1 at 1.87 ± 0.02 Ma, because Aloe/A1 = Baobab/B1 is below Baobab/B2

    Group ages
      Group  At least             At most
      G2     1.45 Ma (Baobab/B2)  1.55 Ma (Baobab/B2)
      G1     1.85 Ma (Aloe/A1)    1.89 Ma (Aloe/A1)

    Fossil ages
      Fossil  At least           At most
      Tusk    1.85 Ma (Aloe/A1)  -

    """
}

test "dates are carried through pinned groups, and through groups with no date" {
  beds = """
    gully,bed,height,Al2O3,Fe2O3,CaO,TiO2,MnO
    Aloe,A1,1.2,10.6,4.60,0.21,0.25,0.17
    Aloe,A2,4.0,12.4,1.62,0.52,0.14,0.06
    Aloe,A3,7.5,11.2,3.05,0.19,0.19,0.11
    Baobab,B1,0.8,12.5,1.60,0.51,0.14,0.06
    Baobab,B2,3.1,13.1,2.70,0.95,0.38,0.09
    Baobab,B3,6.4,11.1,3.10,0.19,0.20,0.11
    Croton,C1,2.0,13.0,2.74,0.93,0.38,0.09
    Croton,C2,3.6,10.3,4.85,0.22,0.27,0.18
    Croton,C3,5.9,,,,,
    """
  dates = """
    gully,bed,age,error
    Baobab,B1,1.87,0.02
    Croton,C3,1.5,0.05
    Croton,C1,1.7,0.03
    """
  fossils = """
    fossil,gully,height
    Hippo jaw,Aloe,5.2
    Pig molar,Baobab,3.1
    Hominin femur,Croton,1.4
    """
  pins = "gully_a,bed_a,gully_b,bed_b\nBaobab,B3,Croton,C3\nBaobab,B2,Croton,C3"
  expect added_by_dates(Command { beds, dates, fossils, pins }) == """

    Dates: 3 kept, 0 conflicting

    Group ages
      Group  At least             At most
      G5     1.45 Ma (Croton/C3)  1.55 Ma (Croton/C3)
      G4     1.45 Ma (Croton/C3)  1.73 Ma (Croton/C1)
      G3     1.67 Ma (Croton/C1)  1.73 Ma (Croton/C1)
      G2     1.85 Ma (Baobab/B1)  1.89 Ma (Baobab/B1)
      G1     1.85 Ma (Baobab/B1)  -

    Fossil ages
      Fossil         At least             At most
      Hippo jaw      1.45 Ma (Croton/C3)  1.89 Ma (Baobab/B1)
      Pig molar      1.67 Ma (Croton/C1)  1.73 Ma (Croton/C1)
      Hominin femur  1.67 Ma (Croton/C1)  -

    """
}

test "groups that the rocks don't order say nothing about each other's ages" {
  beds = """
    gully,bed,height,Al2O3,CaO,Fe2O3
    Aloe,A1,1,10,1,5
    Aloe,A2,2,13,0.3,2
    Baobab,B1,1,10,1,5
    Baobab,B2,2,7,3,9
    Croton,C1,1,16,0.1,0.5
    """
  dates = """
    Error,lab,AGE,bed,gully
    0.1,run 7,1,A2,Aloe
    0.1,,3,B2,Baobab
    """
  fossils = "fossil,gully,height\nRib,Aloe,1.5\nHorn,Baobab,2.5\nTooth,Croton,1\nSkull,Doum,1"
  expect added_by_dates(Command { beds, dates, fossils }) == """

    Dates: 2 kept, 0 conflicting

    Group ages
      Group  At least            At most
      G4     -                   -
      G3     2.9 Ma (Baobab/B2)  3.1 Ma (Baobab/B2)
      G2     0.9 Ma (Aloe/A2)    1.1 Ma (Aloe/A2)
      G1     2.9 Ma (Baobab/B2)  -

    Fossil ages
      Fossil  At least          At most
      Rib     0.9 Ma (Aloe/A2)  -
      Horn    -                 3.1 Ma (Baobab/B2)
      Tooth   -                 -
      Skull   -                 -

    """
}

test "a conflicting date limits nothing, and rules out no later date" {
  beds = """
    gully,bed,height,Al2O3,CaO,Fe2O3
    Aloe,A1,1,10,1,5
    Aloe,A2,2,13,0.3,2
    Baobab,B1,1,13,0.3,2
    Baobab,B2,2,7,3,9
    """
  dates = """
    gully,bed,age,error
    Baobab,B2,2,0.1
    Aloe,A1,1.5,0.1
    Aloe,A2,2.5,0.1
    Aloe,A1,2.2,0.1
    """
  fossils = "fossil,gully,height\nJaw,Aloe,1.5\nRib,Baobab,1.5"
  expect added_by_dates(Command { beds, dates, fossils }) == """

    Dates: 2 kept, 2 conflicting
      Aloe/A1 at 1.5 ± 0.1 Ma
        conflicts with Baobab/B2 at 2 ± 0.1 Ma, because Aloe/A1 is below Aloe/A2 = Baobab/B1, which is below Baobab/B2
      Aloe/A1 at 2.2 ± 0.1 Ma
        conflicts with Aloe/A2 at 2.5 ± 0.1 Ma, because Aloe/A1 is below Aloe/A2

    Group ages
      Group  At least            At most
      G3     1.9 Ma (Baobab/B2)  2.1 Ma (Baobab/B2)
      G2     2.4 Ma (Aloe/A2)    2.6 Ma (Aloe/A2)
      G1     2.4 Ma (Aloe/A2)    -

    Fossil ages
      Fossil  At least            At most
      Jaw     2.4 Ma (Aloe/A2)    -
      Rib     1.9 Ma (Baobab/B2)  2.6 Ma (Aloe/A2)

    """
}

test "a conflict within a group or a bed names the first kept date that it can't be true with" {
  beds = """
    gully,bed,height,Al2O3,CaO,Fe2O3
    Aloe,A1,1,10,1,5
    Baobab,B1,1,10,1,5
    """
  dates = """
    gully,bed,age,error
    Baobab,B1,1.9,0.1
    Aloe,A1,2,0.05
    Aloe,A1,2.5,0.1
    Aloe,A1,1.85,0.01
    """
  expect added_by_dates(Command { beds, dates }) == """

    Dates: 2 kept, 2 conflicting
      Aloe/A1 at 2.5 ± 0.1 Ma
        conflicts with Baobab/B1 at 1.9 ± 0.1 Ma, because Baobab/B1 = Aloe/A1
      Aloe/A1 at 1.85 ± 0.01 Ma
        conflicts with Aloe/A1 at 2 ± 0.05 Ma, because they date one bed

    Group ages
      Group  At least           At most
      G1     1.95 Ma (Aloe/A1)  2 Ma (Baobab/B1)

    """
}

test "a range includes its ends and stops at 0, and the earlier of tied dates is named" {
  beds = """
    gully,bed,height,Al2O3,CaO,Fe2O3
    Aloe,A1,1,10,1,5
    Aloe,A2,2,13,0.3,2
    Aloe,A3,3,7,3,9
    Aloe,A4,4,16,0.1,0.5
    """
  dates = """
    gully,bed,age,error
    Aloe,A1,0.7,0.1
    Aloe,A3,0.9,0.1
    Aloe,A2,0.8,0.5
    Aloe,A4,0.000001,0.02
    Aloe,A2,0.8,0
    """
  fossils = "fossil,gully,height\nShell,Aloe,2.5\nFlake,Aloe,4\nBead,Aloe,5"
  expect added_by_dates(Command { beds, dates, fossils }) == """

    Dates: 5 kept, 0 conflicting

    Group ages
      Group  At least          At most
      G4     0 Ma (Aloe/A4)    0.020001 Ma (Aloe/A4)
      G3     0.8 Ma (Aloe/A3)  0.8 Ma (Aloe/A1)
      G2     0.8 Ma (Aloe/A3)  0.8 Ma (Aloe/A1)
      G1     0.8 Ma (Aloe/A3)  0.8 Ma (Aloe/A1)

    Fossil ages
      Fossil  At least          At most
      Shell   0.8 Ma (Aloe/A3)  0.8 Ma (Aloe/A1)
      Flake   0 Ma (Aloe/A4)    0.020001 Ma (Aloe/A4)
      Bead    -                 0.020001 Ma (Aloe/A4)

    """
}

test "a mistake in the dates exits with 1, and names the sheet" {
  (row, problem) = each(("A,A9,1.5,0.05", "there's no bed A/A9"), ("A,x,1.87,", "error is blank"))
  dates = "gully,bed,age,error\nA,x,1.87,0.02\n{row}"
  expect Command { beds: two_alike_beds, dates }.mistake() == "dates.csv: line 3: {problem}"
}
