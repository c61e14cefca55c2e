// Which beds are listed under "Matches to check".
import ../main { Command }

const old_ash_beside_a_widespread_one = """
  gully,bed,height,SiO2,CaO,FeO
  A,old,1,70,1.0,2.0
  A,young,5,70,1.08,2.16
  B,old,1,70,1.0,2.0
  C,young,1,70,1.08,2.16
  D,young,1,70,1.08,2.16
  """

test "a bed that's drawn away from its twin is listed to check" {
  fossils = "fossil,gully,height\njaw,B,1"
  dates = "gully,bed,age,error\nA,old,1.9,0.01\nA,young,1.5,0.01"
  report = Command { beds: old_ash_beside_a_widespread_one, fossils, dates }.report()
  expect report == """
    5 beds in 4 gullies, matched at a threshold of 0.92
    Oxides: CaO, FeO, SiO2

    Shared bed order, from the top down
      Group  Lies above  Lowest score  Beds
      G2     G1          0.951         A/young = B/old = C/young = D/young
      G1     -           -             A/old

    Matches to check: 1
      B/old scores 1.000 with A/old, and at best 0.951 in its own group

    Old links: 5 kept, 1 rejected
      A/old = B/old (score 1.000)
        rejected because A/old is below A/young = B/old

    Fossils
      Fossil  Gully  Height  Bed below  Bed above
      jaw     B      1 m     -          -          within B/old (G2)

    Dates: 2 kept, 0 conflicting

    Group ages
      Group  At least           At most
      G2     1.49 Ma (A/young)  1.51 Ma (A/young)
      G1     1.89 Ma (A/old)    1.91 Ma (A/old)

    Fossil ages
      Fossil  At least           At most
      jaw     1.49 Ma (A/young)  1.51 Ma (A/young)

    """
}

test "a tie is listed to check, unless a kept pin names the bed" {
  beds = """
    gully,bed,height,SiO2,CaO,FeO
    D,z,1,70,0.97,2
    C,y,1,70,1,2
    B,x,1,70,1,2
    A,late,3,70,1,2
    A,middle,2,70,1,2
    A,old,1,70,1,2
    """
  pins = "gully_a,bed_a,gully_b,bed_b\nA,old,C,y"
  expect Command { beds, pins }.report() == """
    6 beds in 4 gullies, matched at a threshold of 0.92
    Oxides: CaO, FeO, SiO2

    Pins: 1 kept, 0 conflicting

    Shared bed order, from the top down
      Group  Lies above  Lowest score  Beds
      G3     G2          -             A/late
      G2     G1          -             A/middle
      G1     -           0.990         A/old = B/x = C/y = D/z

    Matches to check: 2
      B/x scores 1.000 with A/middle, and at best 1.000 in its own group
      D/z scores 0.990 with A/middle, and at best 0.990 in its own group

    Old links: 6 kept, 0 rejected

    """
}

test "a conflicting pin doesn't settle a doubt, and a pinned bed can still be the outside one" {
  beds = """
    gully,bed,height,SiO2,CaO,FeO
    A,old,1,70,1,2
    A,young,2,70,1,2
    B,x,1,70,1,2
    B,y,2,60,3,6
    """
  pins = "gully_a,bed_a,gully_b,bed_b\nB,y,B,x\nA,young,B,y\nB,y,A,young\n"
  expect Command { beds, pins }.report() == """
    4 beds in 2 gullies, matched at a threshold of 0.92
    Oxides: CaO, FeO, SiO2

    Pins: 2 kept, 1 conflicting
      B/y = B/x
        conflicts because B/x is below B/y

    Shared bed order, from the top down
      Group  Lies above  Lowest score  Beds
      G2     G1          0.508         A/young = B/y
      G1     -           1.000         A/old = B/x

    Matches to check: 1
      B/x scores 1.000 with A/young, and at best 1.000 in its own group

    Old links: 1 kept, 0 rejected

    """
}

test "a pin settles a doubtful match" {
  pins = "gully_a,bed_a,gully_b,bed_b\nA,old,B,old"
  report = Command { beds: old_ash_beside_a_widespread_one, pins }.report()
  expect report.contains("  A/old = B/old\n") and not report.contains("Matches to check")
}

test "scores that only tie once they're rounded raise no doubt" {
  beds = "gully,bed,height,SiO2\nA,old,1,75\nA,young,2,74.99\nB,x,1,75"
  report = Command { beds }.report()
  expect report.contains("  A/old = B/x\n") and not report.contains("Matches to check")
}
