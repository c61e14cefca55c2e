// Takes one gully out of an alignment, and fits it back in.
//
// The other gullies order their groups only partly, so matching against the shared order as a
// sequence would let its arbitrary choices forbid good matches. This climbs the gully instead, and
// keeps track of the groups that each way of matching the beds so far has really passed.
import bitset { BitSet }
import ./alignment { Alignment, GroupId, Merge, is_consistent }
import ./scores { Scores }
import ./site { BedId, Gully, Site }

part proofs/refit

// How many partial fits are carried from one bed to the next. A refit is the best possible unless
// there are more, and without a limit their number could grow exponentially.
const default_max_fits = 64

data Match { group: GroupId, gain: Int }

// A way to match the gully's lower beds.
data Fit {
  groups: List<GroupId?> = [],  // the group that each bed joins, if any
  gain: Int = 0,
  passed: BitSet = BitSet.new(),  // the groups that a higher bed can no longer join
}

// Each of the gully's beds takes along the beds that it's pinned to.
pub fn refit(
  current: Alignment,
  scores: Scores,
  gully: Gully,
  pinned: Alignment,
  max_fits: Int = default_max_fits,
) -> Alignment {
  proved require current.site.has_gully(gully), current.keeps_all(pinned)
  claim result.keeps_all(pinned)

  beds = gully.beds()
  removed = taken_out(current, beds, pinned)

  fit = best_fit(removed, scores, beds, max_fits)
  fitted = moved(removed, beds, fit.groups)
  proof fit_is_consistent(removed, beds, fit.groups, fitted)
  Alignment.of_consistent(current.site, fitted)
}

// Puts each of the beds in a new group, with just the beds that it's pinned to.
fn taken_out(current: Alignment, beds: [BedId], pinned: Alignment) -> Alignment {
  proved require current.keeps_all(pinned)
  claim result.keeps_all(pinned)

  leaving = BitSet.of(beds.map(bed => pinned.group_of[bed]))
  labels = List.filled_by(current.group_of.size, bed => {
    set = pinned.group_of[bed]
    if leaving.has(set) { Size(current.groups.size + set) } else { current.group_of[bed] }
  })

  current.divided(labels)
}

// Labels each bed with its group, or with the destination of the one of `beds` that's in that
// group.
fn moved(from: Alignment, beds: [BedId], destinations: [GroupId?]) -> List<Size> {
  claim are_moved(result, from, beds, destinations)

  var label_of = List.filled_by(from.groups.size, group => Size(group))
  for at, bed in beds {
    if destinations[at] is some(group) { label_of[from.group_of[bed]] = group }
  }

  from.group_of.map(group => label_of[group])
}

fn best_fit(removed: Alignment, scores: Scores, beds: [BedId], max_fits: Int) -> Fit {
  claim result.groups.size == beds.size and is_sound(result.groups, removed, beds)

  at_or_below = removed.at_or_below()
  choices = beds.map(bed => possible_matches(removed, at_or_below, scores, bed))

  // Fits are compared only on the groups that a higher bed could join, which leaves far fewer.
  var wanted_above = List.filled(choices.size, BitSet.new())
  for at in reverse 1..choices.size {
    invariant every upper in max(at, 1)..choices.size {
      covers(wanted_above[upper - 1], wanted_above[upper], choices[upper])
    }

    var wanted = copy wanted_above[at]
    for count, choice in choices[at] {
      invariant covers(wanted, wanted_above[at], choices[at][..count])

      wanted.add(choice.group)
    }

    wanted_above[at - 1] = wanted
  }

  var fits: List<Fit> = [Fit {}]
  for at, matches in choices {
    // Every fit is sound, and not just the best, so it's safe to drop any of them.
    invariant every fit in fits {
      fit.groups.size == at and is_sound(fit.groups, removed, beds)
    }

    spec before = fits
    fits = extended(fits, matches, at_or_below, wanted_above[at], max_fits)
    proof stay_sound(before, fits, matches, at_or_below, removed, beds, at)
  }

  fits[0]
}

// The groups that the bed's own gains by joining, and that aren't known to be above or below it.
fn possible_matches(
  removed: Alignment,
  at_or_below: [BitSet],
  scores: Scores,
  bed: BedId,
) -> List<Match> {
  proved require removed.is_tabled_in(at_or_below)
  claim are_open_to(result, removed, bed)

  own = removed.group_of[bed]
  var matches = List<Match>()
  for group, members in removed.groups {
    if at_or_below[own].has(group) or at_or_below[group].has(own) { continue }
    gain = scores.gain_between(removed.groups[own], members)
    if gain > 0 { matches.push(Match { group, gain }) }
  }

  matches
}

// One of the fits so far, with a match for the next bed or with that bed left alone.
data Extension { fit: Size, added: Match?, gain: Int }

// Extends the fits by one bed, and returns those worth keeping, best first. A fit is dropped if
// another gains as much and has passed no group that this one hasn't.
fn extended(
  fits: [Fit],
  matches: [Match],
  at_or_below: [BitSet],
  wanted: BitSet,
  max_fits: Int,
) -> List<Fit> {
  proved require every fit in fits {
    fit.has_noted_all(wanted, at_or_below)
      and every each in matches { fit.has_noted(each.group, at_or_below) }
  }

  claim every longer in result {
    any fit in fits { longer.extends(fit, matches, at_or_below) }
  }

  claim every longer in result { longer.has_noted_all(wanted, at_or_below) }

  // The limit holds, and it never leaves nothing to go on with.
  claim if max_fits > 0 and not fits.is_empty() { 1 <= result.size <= max_fits }

  var kept = List<Fit>()
  for extension in extensions_best_first(fits, matches) {
    fit = fits[extension.fit]
    var passed = fit.passed
    if extension.added is some(added) { passed.add_all(at_or_below[added.group]) }
    passed.retain_all(wanted)
    if kept.any(better => passed.has_all(better.passed)) { continue }

    kept.push(Fit { groups: fit.groups + [extension.added?.group], gain: extension.gain, passed })
    if kept.size == max_fits { break }
  }

  kept
}

fn extensions_best_first(fits: [Fit], matches: [Match]) -> List<Extension> {
  claim result.size >= fits.size
  claim every extension in result {
    extension.fit < fits.size
      and if extension.added is some(added) {
        matches.has(added) and not fits[extension.fit].passed.has(added.group)
      }
  }

  var extensions = List<Extension>()
  for at, fit in fits {
    extensions.push(Extension { fit: at, added: none, gain: fit.gain })
    for added in matches {
      if fit.passed.has(added.group) { continue }
      extensions.push(Extension { fit: at, added, gain: fit.gain + added.gain })
    }
  }

  extensions.sort_by_int(extension => -extension.gain)
  extensions
}
