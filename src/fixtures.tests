// Small sites for the tests. Gullies are named A, B, C…, and "B2" is the second bed up in B.
import random { Rng }
import ./scores { Score, ScoredLink, Scores }
import ./site { Bed, BedId, Height, Link, Site }

pub fn site_with(bed_counts: [Int]) -> Frozen<Site> {
  var beds = List<Bed>()
  for gully, count in bed_counts {
    for number in 1..=count {
      height = Height.units(number * 1000)
      beds.push(Bed { gully: "{Char(u8(65 + gully))}", name: "{number}", height })
    }
  }

  Frozen.of(Site.of(beds) catch _ { panic("the beds are all different") })
}

pub fn bed_named(site: Site, name: Str) -> BedId {
  site.find(name[..1], name[1..]) else panic("there's no such bed")
}

// Reads links such as "A1=B2 B1=C1".
pub fn links_in(site: Site, text: Str) -> List<Link> {
  text.words().map(word => {
    (a, some(b)) = word.cut('=') else panic("a link has two beds")
    Link { a: bed_named(site, a), b: bed_named(site, b) }
  })
}

pub fn name_of(site: Site, bed: BedId) -> Text { "{site.beds[bed].gully}{site.beds[bed].name}" }

// Writes groups as in "A1=B1 A2".
pub fn outline(site: Site, groups: [List<BedId>]) -> Text {
  groups.map(group => group.map(bed => name_of(site, bed)).join("=")).join(" ")
}

// The slow model of a contradiction: if beds with the same label are one ash, does following
// "lies below" lead from some bed back to itself?
pub fn has_contradiction(site: Site, labels: [Size]) -> Bool {
  count = (labels.max() else 0) + 1
  var is_below = List.filled(count, List.filled(count, false))
  for a, one in site.beds {
    for b, other in site.beds {
      if one.gully == other.gully and one.height < other.height {
        is_below[labels[a]][labels[b]] = true
      }
    }
  }

  for via in 0..count {
    for a in 0..count {
      for b in 0..count {
        if is_below[a][via] and is_below[via][b] { is_below[a][b] = true }
      }
    }
  }

  labels.any(label => is_below[label][label])
}

// Gives one label to all the beds that share a label with either end of the link.
pub fn with_link(labels: [Size], link: Link) -> List<Size> {
  labels.map(label => if label == labels[link.a] { labels[link.b] } else { label })
}

// A link to generate, for a site of ten beds.
pub data SmallLink { a: SmallBed, b: SmallBed }
pub type SmallBed = Int where 0 <= it < 10

pub fn SmallLink.link(self) -> Link { Link { a: @a, b: @b } }

// Scores each pair of beds from different gullies, in hundredths. The threshold is 90.
pub fn scores_by(site: Site, percent: fn(Link) -> Int) -> Scores {
  var rows = List.filled(site.beds.size, List<Score?>())
  for gully in site.gullies() {
    for b in gully.first..gully.end {
      for a in 0..gully.first { rows[b].push(Score(F64(percent(Link { a, b })) / 100.0)) }
    }
  }

  Scores { rows, threshold: 0.9 }
}

// Up to eight gullies of uneven depth, with up to eight beds each.
pub fn random_site(edit rng: Rng) -> Frozen<Site> {
  max_beds = 1 + rng.below(8)
  site_with(List.filled_by(1 + rng.below(8), _ => 1 + rng.below(max_beds)))
}

pub fn random_links(site: Site, max_count: Size, edit rng: Rng) -> List<Link> {
  bed_count = site.beds.size
  List.filled_by(rng.below(max_count + 1), _ => Link {
    a: rng.below(bed_count),
    b: rng.below(bed_count),
  })
}

// Scores around the threshold, from all tied with it to widely spread. Up to 90% are missing.
pub fn patchy_scores(site: Site, edit rng: Rng) -> Scores {
  (spread, missing_tenths) = (rng.below(11), rng.below(10))
  var scores = scores_by(site, _ => 90 - spread + rng.below(2 * spread + 1))
  for edit row in scores.rows {
    for edit score in row {
      if rng.below(10) < missing_tenths { score = none }
    }
  }

  scores
}

// Gives the listed links their scores, and every other pair 50.
pub fn scores_for(site: Site, listed: [(Str, Int)]) -> Scores {
  scores_by(site, link => {
    (_, percent) = listed.first_where(((text, _)) => links_in(site, text).has(link)) else return 50
    percent
  })
}

pub fn with_scores(links: [Link], scores: Scores) -> List<ScoredLink> {
  links.map(link => {
    ScoredLink { link, score: scores.between(link.a, link.b) else panic("a link has a score") }
  })
}

pub fn gain_of_labels(scores: Scores, labels: [Size]) -> Int {
  var total = 0
  for b in 0..labels.size {
    for a in 0..b {
      if labels[a] == labels[b] { total += scores.gain(a, b) }
    }
  }

  total
}
