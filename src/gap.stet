// Chooses the districts that would close an obligation's gap.
import ./units { People }

// A district that isn't fully credited, with what a proven, unshared site there would add.
pub data Opening { district: Size, is_unserved: Bool, gain: People }

// Takes unserved districts, largest first, until the gap is closed. If they aren't enough, it goes
// on to those that have only shared sites. Ties keep their order.
pub fn districts_to_close(gap: People, openings: [Opening]) -> List<Opening> {
  // They close the gap if it can be closed, and wouldn't without the last of them.
  claim if total_gain(openings) >= gap.units { total_gain(result) >= gap.units }
  claim result.is_empty() or total_gain(result[..result.size - 1]) < gap.units

  // None is invented or used twice.
  claim every chosen in result {
    result.count(each => each == chosen) <= openings.count(each => each == chosen)
  }

  claim every chosen in result { openings.has(chosen) }
  claim if openings.all_distinct(each => each.district) {
    result.all_distinct(each => each.district)
  }

  // None that's left out is unserved where a chosen one isn't, or else has more to gain.
  claim every other in openings {
    result.has(other) or every chosen in result {
      if chosen.is_unserved == other.is_unserved {
        chosen.gain >= other.gain
      } else {
        chosen.is_unserved
      }
    }
  }

  var ranked = openings.sorted_by(opening => (not opening.is_unserved, -opening.gain.units))
  var count = 0, gained: People = 0
  while gained < gap and count < ranked.size {
    invariant 0 <= count <= ranked.size and gained.units == total_gain(ranked[..count])

    gained += ranked[count].gain
    count += 1
  }

  ranked.truncate(count)
  ranked
}

pub spec fn total_gain(openings: [Opening]) -> Int { openings.sum(opening => opening.gain.units) }
