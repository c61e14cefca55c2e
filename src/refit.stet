// Takes one gully out of an alignment, and fits it back in.
//
// The other gullies order their groups only partly, so matching against the shared order as a
// sequence would let its arbitrary choices forbid good matches. This climbs the gully instead, and
// keeps track of the groups that each way of matching the beds so far has really passed.
import bitset { BitSet }
import ./alignment { Alignment, GroupId, Levels, Merge, are_levels_of, is_consistent }
import ./scores { Scores }
import ./site { BedId, Gully, Site }

part proofs/refit

// How many partial fits are carried from one bed to the next. A refit is the best possible unless
// there are more, and without a limit their number could grow exponentially.
const default_max_fits = 64

data Match { group: GroupId, gain: Int }

// A way to match the gully's lower beds.
data Fit {
  groups: List<GroupId?> = [],  // the group that each bed joins, if any
  gain: Int = 0,
  passed: BitSet = BitSet.new(),  // the groups that a higher bed can no longer join
}

pub fn refit(
  current: Alignment,
  scores: Scores,
  gully: Gully,
  is_pinned: [Bool],
  max_fits: Int = default_max_fits,
) -> Alignment {
  require is_pinned.size == current.site.beds.size
  proved require current.site.has_gully(gully)
  claim identical(result.site, current.site)

  // Pinned beds stay together.
  claim every a in 0..is_pinned.size {
    every b in 0..is_pinned.size {
      if is_pinned[a] and is_pinned[b] and current.group_of[a] == current.group_of[b] {
        result.group_of[a] == result.group_of[b]
      }
    }
  }

  free_beds = gully.beds().filter(bed => not is_pinned[bed])
  prove are_rising(free_beds, current.site)
  new_groups = List.filled_by(free_beds.size, at => some(GroupId(current.groups.size + at)))
  split = moved(current, free_beds, new_groups)
  proof split_is_consistent(current, free_beds, new_groups, split)
  removed = Alignment.of_consistent(current.site, split)

  fit = best_fit(removed, scores, free_beds, max_fits)
  fitted = moved(removed, free_beds, fit.groups)
  proof fit_is_consistent(removed, free_beds, fit.groups, fitted)
  Alignment.of_consistent(current.site, fitted)
}

// Labels each bed with its group, or with its destination if it's one of `beds` and has one.
fn moved(from: Alignment, beds: [BedId], destinations: [GroupId?]) -> List<Size> {
  claim are_moved(result, from, beds, destinations)

  var labels = copy from.group_of
  for at, bed in beds {
    if destinations[at] is some(group) { labels[bed] = group }
  }

  labels
}

fn best_fit(removed: Alignment, scores: Scores, free_beds: [BedId], max_fits: Int) -> Fit {
  claim result.groups.size == free_beds.size and is_sound(result.groups, removed, free_beds)

  at_or_below = removed.at_or_below()
  choices = free_beds.map(bed => possible_matches(removed, at_or_below, scores, bed))

  // Fits are compared only on the groups that a higher bed could join, which leaves far fewer.
  var wanted_above = List.filled(choices.size, BitSet.new())
  for at in reverse 1..choices.size {
    invariant every upper in max(at, 1)..choices.size {
      covers(wanted_above[upper - 1], wanted_above[upper], choices[upper])
    }

    var wanted = copy wanted_above[at]
    for count, choice in choices[at] {
      invariant covers(wanted, wanted_above[at], choices[at][..count])

      wanted.add(choice.group)
    }

    wanted_above[at - 1] = wanted
  }

  var fits: List<Fit> = [Fit {}]
  for at, matches in choices {
    // Every fit is sound, and not just the best, so it's safe to drop any of them.
    invariant every fit in fits {
      fit.groups.size == at and is_sound(fit.groups, removed, free_beds)
    }

    spec before = fits
    fits = extended(fits, matches, at_or_below, wanted_above[at], max_fits)
    proof stay_sound(before, fits, matches, at_or_below, removed, free_beds, at)
  }

  fits[0]
}

// The groups that the bed gains by joining, and that are known to be neither above nor below it.
fn possible_matches(
  removed: Alignment,
  at_or_below: [BitSet],
  scores: Scores,
  bed: BedId,
) -> List<Match> {
  proved require removed.is_tabled_in(at_or_below)
  claim are_open_to(result, removed, bed)

  own = removed.group_of[bed]
  var matches = List<Match>()
  for group, members in removed.groups {
    if at_or_below[own].has(group) or at_or_below[group].has(own) { continue }
    gain = scores.gain_between([bed], members)
    if gain > 0 { matches.push(Match { group, gain }) }
  }

  matches
}

// One of the fits so far, with a match for the next bed or with that bed left alone.
data Extension { fit: Size, added: Match?, gain: Int }

// Extends the fits by one bed, and returns those worth keeping, best first. A fit is dropped if
// another gains as much and has passed no group that this one hasn't.
fn extended(
  fits: [Fit],
  matches: [Match],
  at_or_below: [BitSet],
  wanted: BitSet,
  max_fits: Int,
) -> List<Fit> {
  proved require every fit in fits {
    fit.has_noted_all(wanted, at_or_below)
      and every each in matches { fit.has_noted(each.group, at_or_below) }
  }

  claim every longer in result {
    any fit in fits { longer.extends(fit, matches, at_or_below) }
  }

  claim every longer in result { longer.has_noted_all(wanted, at_or_below) }

  // The limit holds, and it never leaves nothing to go on with.
  claim if max_fits > 0 and not fits.is_empty() { 1 <= result.size <= max_fits }

  var kept = List<Fit>()
  for extension in extensions_best_first(fits, matches) {
    fit = fits[extension.fit]
    var passed = fit.passed
    if extension.added is some(added) { passed.add_all(at_or_below[added.group]) }
    passed.retain_all(wanted)
    if kept.any(better => passed.has_all(better.passed)) { continue }

    kept.push(Fit { groups: fit.groups + [extension.added?.group], gain: extension.gain, passed })
    if kept.size == max_fits { break }
  }

  kept
}

fn extensions_best_first(fits: [Fit], matches: [Match]) -> List<Extension> {
  claim result.size >= fits.size
  claim every extension in result {
    extension.fit < fits.size
      and if extension.added is some(added) {
        matches.has(added) and not fits[extension.fit].passed.has(added.group)
      }
  }

  var extensions = List<Extension>()
  for at, fit in fits {
    extensions.push(Extension { fit: at, added: none, gain: fit.gain })
    for added in matches {
      if fit.passed.has(added.group) { continue }
      extensions.push(Extension { fit: at, added, gain: fit.gain + added.gain })
    }
  }

  extensions.sort_by_int(extension => -extension.gain)
  extensions
}
