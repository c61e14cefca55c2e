import ./fixtures { site_with }

// One gully has three beds, so each is a group. A row gives a bed's position and a name.
fn called(rows: [(Int, Str)]) -> List<Text> {
  namings = rows.map(((bed, name)) => Naming { bed, name })
  of_groups(Alignment.unmatched(site_with([3])), namings)
}

test "names that differ in case are different names" {
  expect called([(0, "KBS"), (0, "kbs"), (1, "Kbs")]) == ["KBS = kbs", "Kbs", "G3"]
}

test "groups that share a name keep their numbers, even if they have other names" {
  expect called([(0, "KBS"), (0, "H2"), (1, "Okote"), (2, "KBS")])
    == ["KBS = H2 (G1)", "Okote", "KBS (G3)"]
}

test "a name that looks like a number only needs its own if another group goes by it" {
  expect called([(0, "G2")]) == ["G2 (G1)", "G2", "G3"]
  expect called([(0, "G2"), (1, "KBS"), (2, "G3")]) == ["G2", "KBS", "G3"]
}

test "a name that's copied from a report isn't taken for another group's" {
  expect called([(0, "KBS"), (1, "KBS"), (2, "KBS (G1)")])
    == ["KBS (G1)", "KBS (G2)", "KBS (G1) (G3)"]
}

// No sheet can give such a name, but the claims of `of_groups` don't rely on that.
test "groups are told apart even if a name has \"=\" in it" {
  expect called([(0, "KBS"), (0, "H2"), (1, "KBS = H2")])
    == ["KBS = H2 (G1)", "KBS = H2 (G2)", "G3"]
}
