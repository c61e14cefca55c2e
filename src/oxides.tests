import ./sheets { mistake_in, read_beds }

test "an oxide can't have two columns, even if one is blank" {
  expect mistake_in("gully,bed,height,FeO,CaO,FEO\nA,x,1,2,3,")
    == "FeO and FEO are two columns for one oxide"
  expect read_beds("gully,bed,height,notes,Notes", none).unused_columns == ["notes", "Notes"]
}

test "only the chosen oxides have to be numbers, each in one column" {
  sheet = "gully,bed,height,FeO,FEO,\u{3b4}18O,Zr,ZR\nA,x,1,n.d.,2,3,4,5"
  logged = read_beds(sheet, ChosenOxides.read("\u{394}18o"))
  expect logged.site.beds[0].analysis == Map.of_pairs([("\u{3b4}18O", 3.0)])
  expect logged.unused_columns == ["FeO", "FEO", "Zr", "ZR"]
  expect read_beds(sheet, ChosenOxides.read("zr")) fails Mistake {
    message: "Zr and ZR are two columns for one oxide",
  }
}
