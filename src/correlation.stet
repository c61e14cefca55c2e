// Works out all that the report says. It settles the pins and builds the alignment, and from that
// it finds the rejected links, the doubts, the groups' names, the fossils' beds and the ages.
import ./ages { Limits }
import ./alignment { Alignment, GroupId }
import ./dates { Date, Verdict, kept_in }
import ./doubts { Doubt, are_listed }
import ./fossils { Bracket, Fossil, bracket }
import ./names { Naming }
import ./old_links { Rejection, are_rejected }
import ./pins { Conflict, are_settled, keeps_as_many, settle, stay_settled }
import ./scores { OldResults, Score, Scores }
import ./search { keeps_alike_pairs }
import ./site { Link, Site }

pub data Correlation {
  alignment: Alignment,
  pins: List<Link>,
  conflicts: List<Conflict>,
  old_results: OldResults,
  rejections: List<Rejection>,
  doubts: List<Doubt>,
  groups: List<Group>,  // in the order of `alignment.groups`
  fossils: List<Bracketed>,
  dating: Dating?,  // none if there are no dates
}

pub data Group { name: Text, lies_above: List<GroupId>, lowest_score: Score? }
pub data Bracketed { fossil: Fossil, beds: Bracket }

// The ages are in the order of the correlation's groups and fossils.
pub data Dating { verdicts: List<Verdict>, group_ages: List<Limits>, fossil_ages: List<Limits> }

pub fn correlate(
  site: Frozen<Site>,
  pins: [Link],
  fossils: [Fossil],
  dates: [Date],
  namings: [Naming],
  take old_results: OldResults,
) -> Correlation {
  require pins.all(pin => pin.a < site.beds.size and pin.b < site.beds.size)
  proved require old_results.scores.rest_on_enough_oxides(site)
  claim identical(result.alignment.site, site)

  // The report prints the old module's own scores.
  claim identical(result.old_results, old old_results)

  // Every pin is kept or else reported, and none is both. It's only reported if it really
  // conflicts, with a reason that's true.
  claim are_settled(pins, result.alignment, result.conflicts)

  // No group can be split without parting a kept pin, or two beds that score as alike.
  claim every other: Alignment {
    if keeps_as_many(other, result.alignment, pins, pins.size)
        and keeps_alike_pairs(other, result.alignment, old old_results.scores) {
      other.keeps_all(result.alignment)
    }
  }

  // The rejected links are exactly the old links that it doesn't keep, each with its own score, and
  // a reason that's true.
  claim are_rejected(
    old old_results.links,
    result.alignment,
    old old_results.scores,
    result.rejections,
  )

  // The report counts the kept pins and links by subtracting.
  claim result.pins.size - result.conflicts.size
    == pins.count(pin => result.alignment.matches(pin.a, pin.b))
  claim result.old_results.links.size - result.rejections.size
    == (old old_results.links).count(each => result.alignment.matches(each.link.a, each.link.b))

  // The beds to check are exactly the doubtful ones that no kept pin names, and each line is true.
  claim are_listed(result.doubts, result.alignment, old old_results.scores, pins, site.beds.size)

  pinned = settle(site, pins)
  alignment = search.align(pinned.alignment, old_results.scores)
  proof stay_settled(pins, pinned.alignment, alignment, pinned.conflicts)

  rejections = old_links.rejected(alignment, old_results.scores, old_results.links)
  doubts = doubts.find(alignment, old_results.scores, pins)
  groups = describe_groups(alignment, old_results.scores, namings)
  bracketed = fossils.map(fossil => Bracketed { fossil, beds: bracket(site, fossil) })
  dating = find_ages(alignment, dates, fossils)
  Correlation {
    alignment,
    pins,
    conflicts: pinned.conflicts,
    old_results,
    rejections,
    doubts,
    groups,
    fossils: bracketed,
    dating,
  }
}

fn describe_groups(alignment: Alignment, scores: Scores, namings: [Naming]) -> List<Group> {
  called = names.of_groups(alignment, namings)
  List.filled_by(alignment.groups.size, group => {
    beds = alignment.groups[group]
    Group {
      name: called[group],
      lies_above: lies_above(alignment, group),
      lowest_score: scores.weakest(beds, beds)?.score,
    }
  })
}

fn lies_above(alignment: Alignment, group: GroupId) -> List<GroupId> {
  claim every lower in result { alignment.rests_on(group, lower) }
  claim every lower in 0..alignment.groups.size {
    if alignment.rests_on(group, lower) { result.has(lower) }
  }

  Set.of(alignment.next_below(group)).keys().sorted()
}

fn find_ages(alignment: Alignment, given: [Date], fossils: [Fossil]) -> Dating? {
  if given.is_empty() { return none }

  verdicts = dates.settle(alignment, given)
  group_ages = ages.of_groups(alignment, kept_in(verdicts))
  fossil_ages = fossils.map(fossil => ages.of_fossil(alignment, group_ages, fossil))
  Dating { verdicts, group_ages, fossil_ages }
}
