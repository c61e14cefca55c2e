// Made-up surveys, as the sheets and the old module would give them. This uses none of the
// program's own types, so that a test can judge a printed report by the survey alone.
import random { Rng }
import ../main { Command }
import ../old_module { Comparison, OldModule }
import ../site { Analysis }

// A bed or a fossil. Heights are in half metres.
pub data Find { gully: Text, name: Text, height: Int }

pub fn Find.label(self) -> Text { "{@gully}/{@name}" }
pub fn Find.metres(self) -> Text { "{F64(@height) / 2.0}" }
pub fn Find.is_below(self, other: Find) -> Bool { @gully == other.gully and @height < other.height }

// Two positions in `Survey.beds`.
pub data Pair { a: Size, b: Size }

// `bed` is a position in `Survey.beds`. The numbers are in quarters of a million years.
pub data Dating { bed: Size, age: Int, error: Int }

pub fn in_millions(quarters: Int) -> Text { "{F64(quarters) / 4.0}" }

// `bed` is a position in `Survey.beds`.
pub data Tuff { bed: Size, name: Text }

pub data Survey {
  beds: List<Find>,
  fossils: List<Find>,
  pins: List<Pair>,
  measured: List<List<Text>>,        // each bed's oxides
  percents: Map<Pair, Int> = Map(),  // each score, both ways round
  links: List<Pair> = [],            // the old module's, from the earlier gully to the later
  dates: List<Dating> = [],
  names: List<Tuff> = [],
}

pub const threshold_percent = 92

const oxide_columns: List<Text> = ["SiO2", "CaO", "FeO", "MgO", "Cl"]

// Up to 40 beds in no order, whose names don't follow their heights, and repeat between gullies.
pub fn Survey.drawn(edit rng: Rng) -> Survey {
  gully_count = 1 + rng.below(8)
  var beds = List<Find>()
  for _ in 0..=rng.below(40) {
    bed = Find {
      gully: "g{rng.below(gully_count)}",
      name: "b{rng.below(30)}",
      height: rng.below(20) - 5,
    }

    is_taken = beds.any(
      other => other.gully == bed.gully and (other.name == bed.name or other.height == bed.height)
    )
    if not is_taken { beds.push(bed) }
  }

  // One more gully has fossils and no beds.
  fossils = List.filled_by(rng.below(8), at => {
    Find { gully: "g{rng.below(gully_count + 1)}", name: "f{at}", height: rng.below(22) - 6 }
  })

  pins =
    List.filled_by(rng.below(10), _ => Pair { a: rng.below(beds.size), b: rng.below(beds.size) })
  var survey = Survey { beds, fossils, pins, measured: drawn_oxides(beds.size, edit rng) }
  survey.add_scores(edit rng)
  survey.dates = drawn_dates(beds, edit rng)
  survey.names = drawn_names(beds.size, edit rng)
  survey
}

// Names repeat, within groups and between them, and some look like what the report writes itself.
fn drawn_names(bed_count: Size, edit rng: Rng) -> List<Tuff> {
  usual: List<Text> = ["KBS", "kbs", "H2", "Lower Okote", "Kar\u{ee}", "Chari", "Ileret", "Moiti"]
  confusing: List<Text> = ["G1", "G2", "G3", "KBS (G1)", "KBS (G2)"]
  pool = if rng.chance(0.5) { usual } else { usual[..3] + confusing }
  List.filled_by(rng.below(10), _ => {
    Tuff { bed: rng.below(bed_count), name: pool[rng.below(pool.size)] }
  })
}

// Lower beds tend to be older. With so few ages, many ranges tie, just touch or reach below 0.
fn drawn_dates(beds: [Find], edit rng: Rng) -> List<Dating> {
  (spread, max_error) = (rng.below(12), rng.below(6))
  List.filled_by(rng.below(16), _ => {
    bed = rng.below(beds.size)
    age = (14 - beds[bed].height) / 4 + rng.below(spread + 1)
    Dating { bed, age, error: rng.below(max_error + 1) }
  })
}

// The site has from one to five oxides, and each bed has at least one of them.
fn drawn_oxides(bed_count: Size, edit rng: Rng) -> List<List<Text>> {
  oxides = oxide_columns[..1 + rng.below(oxide_columns.size)]
  blank_tenths = rng.below(6)
  List.filled_by(bed_count, _ => {
    surely = oxides[rng.below(oxides.size)]
    oxides.filter(oxide => oxide == surely or rng.below(10) >= blank_tenths)
  })
}

pub fn Survey.oxides_needed(self) -> Int {
  min(3, oxide_columns.count(oxide => @measured.any(oxides => oxides.has(oxide))))
}

pub fn Survey.oxides_shared(self, pair: Pair) -> Int {
  @measured[pair.a].count(oxide => @measured[pair.b].has(oxide))
}

// The scores that rest on enough oxides.
pub fn Survey.counted_percents(self) -> Map<Pair, Int> {
  var counted = copy @percents
  needed = @oxides_needed()
  counted.retain((pair, _) => @oxides_shared(pair) >= needed)
  counted
}

// The camp's module may not link as the stand-in does, so any pair that has a score may be linked.
fn Survey.add_scores(edit self, edit rng: Rng) {
  (spread, missing_tenths) = (rng.below(9), rng.below(10))
  for a in 0..@beds.size {
    for b in 0..@beds.size {
      if @beds[a].gully >= @beds[b].gully or rng.below(10) < missing_tenths { continue }
      percent = threshold_percent - spread + rng.below(2 * spread + 1)
      @percents[Pair { a, b }] = percent
      @percents[Pair { a: b, b: a }] = percent
      if rng.chance(if percent >= threshold_percent { 0.5 } else { 0.05 }) {
        @links.push(Pair { a, b })
      }
    }
  }
}

// What the command prints for these sheets, with the survey standing in for the old module.
pub fn Survey.report(self) -> Text {
  command = Command {
    beds: @beds_sheet(),
    fossils: @fossils_sheet(),
    pins: @pins_sheet(),
    dates: @dates_sheet(),
    names: @names_sheet(),
  }

  with OldModule = self { command.report() }
}

// Each of a bed's amounts is its position, by which the old module knows it.
fn Survey.beds_sheet(self) -> Text {
  var sheet = "gully,bed,height,{oxide_columns.join(",")}\n"
  for at, bed in @beds {
    amounts: List<Text> =
      oxide_columns.map(oxide => if @measured[at].has(oxide) { "{at}" } else { "" })
    sheet += "{bed.gully},{bed.name},{bed.metres()},{amounts.join(",")}\n"
  }

  sheet
}

fn Survey.pins_sheet(self) -> Text {
  var sheet = "gully_a,bed_a,gully_b,bed_b\n"
  for pin in @pins {
    (a, b) = (@beds[pin.a], @beds[pin.b])
    sheet += "{a.gully},{a.name},{b.gully},{b.name}\n"
  }

  sheet
}

fn Survey.fossils_sheet(self) -> Text {
  "fossil,gully,height\n"
    + @fossils.map(each => "{each.name},{each.gully},{each.metres()}\n").join("")
}

fn Survey.dates_sheet(self) -> Text {
  var sheet = "gully,bed,age,error\n"
  for date in @dates {
    bed = @beds[date.bed]
    sheet += "{bed.gully},{bed.name},{in_millions(date.age)},{in_millions(date.error)}\n"
  }

  sheet
}

fn Survey.names_sheet(self) -> Text {
  "gully,bed,name\n"
    + @names.map(each => "{@beds[each.bed].gully},{@beds[each.bed].name},{each.name}\n").join("")
}

pub Survey is OldModule {
  fn compare(self, first: [Analysis], second: [Analysis], _threshold: F64) -> Comparison {
    (rows, columns) = (first.map(position_of), second.map(position_of))
    Comparison {
      scores: rows.map(
        a => columns.map(b => @percents.get(Pair { a, b }).map(percent => F64(percent) / 100.0))
      ),
      links: @links.filter_map(link => (try rows.find(link.a), try columns.find(link.b))),
    }
  }
}

fn position_of(analysis: Analysis) -> Size {
  Size(analysis.values()[0].to_int() else panic("a position is a whole number"))
}
