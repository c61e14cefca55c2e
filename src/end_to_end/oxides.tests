// Which columns are used as oxides, and how many of them a match needs.
import random { Rng }
import ../main { Command, two_alike_beds }
import ../old_module { OldModule }

const trace_elements =
  "gully,bed,height,CaO,Nb,Zr\nAloe,x,1,1,100,1000\nBaobab,y,1,0.2,98,980\nCroton,z,1,1,,1000\n"

const one_bed_of_silica_only =
  "gully,bed,height,SiO2,CaO,Fe2O3\nAloe,A1,1,75,1,5\nBaobab,B1,1,75,0.97,5\nBaobab,B2,4,75,,\n"

test "a latitude and a longitude don't make unlike beds one ash" {
  beds = """
    gully,bed,height,Al2O3,CaO,Fe2O3,longitude,latitude
    Aloe,x,1,10,1,5,36.2,3.95
    Baobab,y,1,8.8,0.88,4.4,36.2,3.95
    """
  report = Command { beds }.report()
  expect not report.contains("Aloe/x = Baobab/y")
}

test "a column of notes is allowed, and the columns that aren't used are named" {
  beds = """
    gully,bed,height,notes,Al2O3,CaO,Fe2O3,longitude,latitude
    Aloe,x,1,grey and fine,10,1,5,36.2,3.95
    Baobab,y,1,,8.8,0.88,4.4,36.2,3.95
    """
  expect Command { beds }.report() == """
    2 beds in 2 gullies, matched at a threshold of 0.92
    Oxides: Al2O3, CaO, Fe2O3
    Not used: latitude, longitude, notes

    Shared bed order, from the top down
      Group  Lies above  Lowest score  Beds
      G2     -           -             Baobab/y
      G1     -           -             Aloe/x

    Old links: 0 kept, 0 rejected

    """
}

test "--oxides replaces the list, whatever its names' case, spacing, order and repeats" {
  chosen = each("zr, Nb", " NB ,Zr,nb,Zr\u{a0}")
  report = Command { beds: trace_elements, options: ["--oxides", chosen] }.report()
  expect report.contains("\nOxides: Nb, Zr\nNot used: CaO\n\n")
  expect report.contains("0.980         Aloe/x = Baobab/y")
}

test "--oxides can't have a blank name, or a column that places the bed" {
  chosen = each("", " ", "FeO,", ",FeO", "FeO, ,FeO", "gully", "FeO,Bed", " HEIGHT ")
  expect Command { beds: two_alike_beds, options: ["--oxides", chosen] }.refusal(2)
    .contains("--oxides")
}

test "a chosen oxide with no column is a mistake in the sheet" {
  expect Command { beds: trace_elements, options: ["--oxides", "Zr,Rb"] }.mistake()
    == "beds.csv: there's no column named Rb"
}

test "a bed with one oxide doesn't take the place of a fully analysed one" {
  expect Command { beds: one_bed_of_silica_only }.report() == """
    3 beds in 2 gullies, matched at a threshold of 0.92
    Oxides: CaO, Fe2O3, SiO2

    Shared bed order, from the top down
      Group  Lies above  Lowest score  Beds
      G2     G1          -             Baobab/B2
      G1     -           0.990         Aloe/A1 = Baobab/B1

    Old links: 0 kept, 1 rejected
      Aloe/A1 = Baobab/B2 (score 1.000)
        rejected because its beds share only 1 of the 3 oxides needed

    """
}

test "a pin can match beds with too few oxides, and their old link is then kept" {
  pins = "gully_a,bed_a,gully_b,bed_b\nAloe,A1,Baobab,B2\n"
  expect Command { beds: one_bed_of_silica_only, pins }.report() == """
    3 beds in 2 gullies, matched at a threshold of 0.92
    Oxides: CaO, Fe2O3, SiO2

    Pins: 1 kept, 0 conflicting

    Shared bed order, from the top down
      Group  Lies above  Lowest score  Beds
      G2     G1          -             Aloe/A1 = Baobab/B2
      G1     -           -             Baobab/B1

    Old links: 1 kept, 0 rejected

    """
}

test "if there are fewer than three oxides, all of them are needed" {
  expect Command { beds: trace_elements, options: ["--oxides", "zr, Nb"] }.report() == """
    3 beds in 3 gullies, matched at a threshold of 0.92
    Oxides: Nb, Zr
    Not used: CaO

    Shared bed order, from the top down
      Group  Lies above  Lowest score  Beds
      G2     -           -             Croton/z
      G1     -           0.980         Aloe/x = Baobab/y

    Old links: 1 kept, 2 rejected
      Aloe/x = Croton/z (score 1.000)
        rejected because its beds share only 1 of the 2 oxides needed
      Baobab/y = Croton/z (score 0.980)
        rejected because its beds share only 1 of the 2 oxides needed

    """
}

test "an amount of zero is a measurement" {
  beds = """
    gully,bed,height,SIO2,CaO,MgO,Fe2O3
    Aloe,K80/225,1,75,1,0,5
    Baobab,y,1,75,0.98,0,
    """
  expect Command { beds }.report() == """
    2 beds in 2 gullies, matched at a threshold of 0.92
    Oxides: CaO, Fe2O3, MgO, SIO2

    Shared bed order, from the top down
      Group  Lies above  Lowest score  Beds
      G1     -           0.990         Aloe/K80/225 = Baobab/y

    Old links: 1 kept, 0 rejected

    """
}

test "an oxide that was measured in no bed isn't needed" {
  beds = "gully,bed,height,FeO,CaO,MgO\nA,x,1,19,,19\nB,y,1,20,,20\n"
  report = Command { beds }.report()
  expect report.contains("\nOxides: FeO, MgO\n\n") and report.contains("0.950         A/x = B/y\n")
}

data Column { heading: Text, cells: List<Text> }

const drawn_beds = 6

// Some of the headings, each in a random case and with cells drawn from `cells`.
fn drawn_columns(headings: Str, cells: [Text], edit rng: Rng) -> List<Column> {
  var columns = List<Column>()
  share = rng.float()
  for word in headings.words() {
    if not rng.chance(share) { continue }
    spellings: List<Text> = [word, word.lower_ascii(), word.upper_ascii()]
    columns.push(Column {
      heading: spellings[rng.below(spellings.size)],
      cells: List.filled_by(drawn_beds, _ => cells[rng.below(cells.size)]),
    })
  }

  columns
}

// The beds are in three gullies.
fn sheet_with(columns: [Column]) -> Text {
  var sheet = "gully,bed,height{columns.map(column => ",{column.heading}").join("")}\n"
  for bed in 0..drawn_beds {
    sheet += "g{bed % 3},b{bed},{bed}{columns.map(column => ",{column.cells[bed]}").join("")}\n"
  }

  sheet
}

fn headings_of(columns: [Column]) -> Text {
  columns.map(column => column.heading).sorted().join(", ")
}

test "every oxide is used, and other columns change nothing but the line that names them" (
  seed: u32,
) {
  var rng = random.new(seed)
  oxides = drawn_columns(
    "SiO2 TiO2 Al2O3 Fe2O3 FeO MnO MgO CaO Na2O K2O P2O5 Cl F",
    ["", "0", "9", "9.5", "9.7", "10", "10", "10.2"],
    edit rng,
  )
  others = drawn_columns(
    "latitude notes Total Zr SiO FeOt Cl2 gully_a",
    ["", "0", "3.95", "36.2", "-1", "nan", "n.d.", "\"grey, \"\"fine\"\"\nash\""],
    edit rng,
  )
  var mixed = copy oxides
  for column in others { mixed.insert(rng.below(mixed.size + 1), column) }

  var expected = Command { beds: sheet_with(oxides) }.report().lines().map(line => "{line}")
  measured = oxides.filter(oxide => oxide.cells.any(cell => not cell.is_empty()))
  expect expected[1]
    == if measured.is_empty() { "Oxides: -" } else { "Oxides: {headings_of(measured)}" }

  if not others.is_empty() { expected.insert(2, "Not used: {headings_of(others)}") }
  expect Command { beds: sheet_with(mixed) }.report() == "{expected.join("\n")}\n"
  for call in OldModule.compare.calls {
    for analysis in call.args.first + call.args.second {
      expect others.all(other => not analysis.has(other.heading))
    }
  }
}
