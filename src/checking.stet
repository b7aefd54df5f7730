// Checks whether the sightings agree on a fix, and if they don't, looks for the ones that bounced.
import ./agreement { Tolerance, are_apart, is_spread }
import ./estimate { BearingError }
import ./plane { EastNorth }
import ./lemmas { without }
import ./screening { Crossing, Kept, LeftOut }

// No way is looked for among more kept sightings than this.
const most_searched = 40

pub type Verdict =
  // No tolerance was stated.
  | unchecked
  // The sightings agree, and are spread.
  | confirmed
  // They agree, but aren't spread, so a bounce could go unseen.
  | unconfirmed
  // They don't agree, and there's just one way to mend that, which leaves out two sightings at
  // most. The fix is made from the rest.
  | corrected
  // They don't agree, and can't be corrected. It holds the suspects, which are the indexes that any
  // way leaves out, in order.
  | disputed(List<Size>)

pub Verdict is Shown {
  fn text(self) -> Text {
    match self {
      :unchecked => "unchecked"
      :confirmed => "confirmed"
      :unconfirmed => "unconfirmed"
      :corrected => "corrected"
      :disputed([]) => "disputed, with no suspects"
      :disputed(suspects) => "disputed, with suspects {suspects}"
    }
  }
}

// Nothing has bounced unless the verdict is corrected.
pub data Finding { verdict: Verdict, bounced: LeftOut = LeftOut() }

// What a check goes by.
pub data Check { tolerance: Tolerance, least_separation: Int, bearing_error: BearingError }

// The crossings and the position are the ones that all the kept sightings give.
pub fn Check.judge(self, kept: [Kept], crossings: [Crossing], position: EastNorth) -> Finding {
  spec agrees = every member in kept { @fits(member, position) }
  claim result.verdict is not :unchecked
  claim (result.verdict is :confirmed) == (agrees and is_spread(crossings, @least_separation))
  claim (result.verdict is :unconfirmed) == (agrees and not is_spread(crossings, @least_separation))
  claim if result.verdict is :corrected {
    kept.size <= 40
      and 1 <= result.bounced.size <= 2
      and @can_blame(result.bounced, kept, crossings)
  } else {
    result.bounced.is_empty()
  }

  // A correction never picks one explanation when a different spot would do as well.
  claim if result.verdict is :corrected {
    every member in kept {
      if @can_blame_spot(member, kept, crossings) {
        @leaves_out_whole_spot(result.bounced, member, kept)
      }
    }
  }

  if kept.all(member => @fits(member, position)) {
    verdict: Verdict = if is_spread(crossings, @least_separation) {
      :confirmed
    } else {
      :unconfirmed
    }

    return Finding { verdict }
  }

  ways = @ways(kept, crossings)
  if ways is [only] and only.size is 1 | 2 { return Finding { verdict: :corrected, bounced: only } }

  suspects = kept.map(member => member.index).filter(index => ways.any(way => way.has(index)))
  Finding { verdict: :disputed(suspects) }
}

// A way leaves out one or two sightings or a whole spot, and those are the only ones that don't fit
// the rest, which are spread.
fn Check.ways(self, kept: [Kept], crossings: [Crossing]) -> List<LeftOut> {
  claim every way in result { kept.size <= 40 and @can_blame(way, kept, crossings) }
  claim every member in kept {
    if kept.size <= 40 and @can_blame_spot(member, kept, crossings) {
      any way in result { @leaves_out_whole_spot(way, member, kept) }
    }
  }

  var ways = List<LeftOut>()
  if kept.size > most_searched { return ways }

  // A whole spot counts as one, since the same cliff may turn every bearing that's taken there.
  groups = @singles_and_spots(kept)
  for at, group in groups {
    // Each spot that's been tried has been found, if it's a way.
    invariant every center in kept {
      if @can_blame_spot(center, kept, crossings)
          and any k in 0..at { @group_is_whole_spot(groups[k], center, kept) } {
        any way in ways { @leaves_out_whole_spot(way, center, kept) }
      }
    }

    if @way_without(group, kept, crossings) is some(way) { ways.push(way) }
  }

  // Other ways that leave out two count only if there's none of those.
  if not ways.is_empty() { return ways }

  for i, first in kept {
    invariant every way in ways { @can_blame(way, kept, crossings) }

    for second in kept[i + 1..] {
      if @way_without([first.index, second.index], kept, crossings) is some(way) { ways.push(way) }
    }
  }

  ways
}

// Each sighting alone, and each one's spot, with no group listed twice.
fn Check.singles_and_spots(self, kept: [Kept]) -> List<List<Size>> {
  claim every group in result { are_all_kept(group, kept) }
  claim every center in kept {
    any group in result { @group_is_whole_spot(group, center, kept) }
  }

  var groups = List<List<Size>>()
  for member in kept {
    groups.push_unique([member.index])
    groups.push_unique(@spot_of(member, kept))
  }

  groups
}

// The indexes of the kept sightings that were taken at or beside this one's station.
fn Check.spot_of(self, center: Kept, kept: [Kept]) -> List<Size> {
  claim @group_is_whole_spot(result, center, kept)

  here = center.sighting.station
  spot = kept.filter(member => not are_apart(here, member.sighting.station, @least_separation))
  spot.map(member => member.index)
}

// Returns none unless leaving out the sightings at these indexes is a way.
fn Check.way_without(self, group: [Size], kept: [Kept], crossings: [Crossing]) -> LeftOut? {
  proved require are_all_kept(group, kept)

  claim if result is some(way) { @can_blame(way, kept, crossings) }

  // If they're a whole spot, and that's a way, it's found.
  claim every center in kept {
    if @can_blame_spot(center, kept, crossings) and @group_is_whole_spot(group, center, kept) {
      result is some(way) and @leaves_out_whole_spot(way, center, kept)
    }
  }

  // Each pair is screened by itself, so these are the crossings that the rest would make alone.
  rest = crossings.filter(crossing => {
    not group.has(crossing.first.index) and not group.has(crossing.second.index)
  })

  if not is_spread(rest, @least_separation) { return none }

  position = estimate.from_crossings(rest, @bearing_error).position
  var way = LeftOut()
  for at, member in kept {
    invariant every k in 0..at { way.has(kept[k].index) == group.has(kept[k].index) }
    invariant every k in 0..at { @fits(kept[k], position) != group.has(kept[k].index) }
    invariant every index, miss in way {
      any k in 0..at {
        kept[k].index == index and miss == agreement.miss(kept[k].sighting, position)
      }
    }

    is_left_out = group.has(member.index)

    // All the rest have to fit, and none that's left out may.
    if @fits(member, position) == is_left_out { return none }
    if is_left_out {
      way[member.index] = agreement.miss(member.sighting, position)
    }
  }

  prove every index: Size { way.has(index) == group.has(index) }
  prove identical(rest, without(crossings, way))
  way
}

fn Check.fits(self, member: Kept, position: EastNorth) -> Bool {
  agreement.fits(member.sighting, position, @tolerance, @least_separation)
}

// The claims are written in these terms.

// The rest are spread, and those left out are just the kept sightings that don't fit them. Every
// way passes this, but it puts no limit on how many are left out, so not all that passes is a way.
pub spec fn Check.can_blame(self, left_out: LeftOut, kept: [Kept], crossings: [Crossing]) -> Bool {
  opaque

  rest = without(crossings, left_out)
  if rest.is_empty() { return false }
  position = estimate.from_crossings(rest, @bearing_error).position
  is_spread(rest, @least_separation)
    and (every member in kept { @fits(member, position) != left_out.has(member.index) })
    and every index, miss in left_out {
      any member in kept {
        member.index == index and miss == agreement.miss(member.sighting, position)
      }
    }
}

// Without this one's whole spot, the rest agree and are spread, and nothing in the spot fits them.
// So leaving it out is a way.
pub spec fn Check.can_blame_spot(self, center: Kept, kept: [Kept], crossings: [Crossing]) -> Bool {
  rest = crossings.filter(crossing => {
    not @is_in_spot(crossing.first.index, center, kept)
      and not @is_in_spot(crossing.second.index, center, kept)
  })

  if rest.is_empty() { return false }
  position = estimate.from_crossings(rest, @bearing_error).position
  is_spread(rest, @least_separation) and every member in kept {
    @fits(member, position) != @is_in_spot(member.index, center, kept)
  }
}

// The index is that of a kept sighting whose station is the center's, or too close to pair with it.
pub spec fn Check.is_in_spot(self, index: Int, center: Kept, kept: [Kept]) -> Bool {
  here = center.sighting.station
  any member in kept {
    there = member.sighting.station
    member.index == index
      and (here == there or not ((there - here).length() >= F64(@least_separation)))
  }
}

// The search first lists each group to try, by its indexes. This one is the spot and nothing else.
spec fn Check.group_is_whole_spot(self, group: [Size], center: Kept, kept: [Kept]) -> Bool {
  every index: Size { group.has(index) == @is_in_spot(index, center, kept) }
}

// The same, for the sightings that the search then leaves out.
spec fn Check.leaves_out_whole_spot(self, left_out: LeftOut, center: Kept, kept: [Kept]) -> Bool {
  every index: Size { left_out.has(index) == @is_in_spot(index, center, kept) }
}

spec fn are_all_kept(group: [Size], kept: [Kept]) -> Bool {
  every index in group {
    any member in kept { member.index == index }
  }
}
