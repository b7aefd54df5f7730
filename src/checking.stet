// Checks whether the sightings agree on a fix, and if they don't, looks for the ones that bounced.
import ./agreement { Tolerance, are_apart, is_spread }
import ./estimate { BearingError }
import ./plane { EastNorth }
import ./lemmas { without }
import ./screening { Crossing, Kept, Miss }

// No way is looked for among more kept sightings than this.
const most_searched = 40

pub type Verdict =
  // No tolerance was stated.
  | unchecked
  // The sightings agree, and are spread.
  | confirmed
  // They agree, but aren't spread, so a bounce could go unseen.
  | unconfirmed
  // They don't agree, and there's just one way to mend that, which leaves out two sightings at
  // most. The fix is made from the rest.
  | corrected
  // They don't agree, and can't be corrected. It holds the suspects, which are the indexes that any
  // way leaves out, in order.
  | disputed(List<Size>)

pub Verdict is Shown {
  fn text(self) -> Text {
    match self {
      :unchecked => "unchecked"
      :confirmed => "confirmed"
      :unconfirmed => "unconfirmed"
      :corrected => "corrected"
      :disputed([]) => "disputed, with no suspects"
      :disputed(suspects) => "disputed, with suspects {suspects}"
    }
  }
}

// The sightings to leave out so that the rest agree and are spread: one, two or a whole spot. The
// key is a sighting's index, and the value is how far it points from the rest's position.
type Way = Map<Int, Miss>

// Nothing has bounced unless the verdict is corrected.
pub data Finding { verdict: Verdict, bounced: Way = Way() }

// What a check goes by.
pub data Check { tolerance: Tolerance, least_separation: Int, bearing_error: BearingError }

// The crossings and the position are the ones that all the kept sightings give.
pub fn Check.judge(self, kept: [Kept], crossings: [Crossing], position: EastNorth) -> Finding {
  spec agrees = every member in kept { @fits(member, position) }
  claim result.verdict is not :unchecked
  claim (result.verdict is :confirmed) == (agrees and is_spread(crossings, @least_separation))
  claim (result.verdict is :unconfirmed) == (agrees and not is_spread(crossings, @least_separation))
  claim if result.verdict is :corrected {
    kept.size <= 40 and 1 <= result.bounced.size <= 2 and @is_way(result.bounced, kept, crossings)
  } else {
    result.bounced.is_empty()
  }

  // A correction never picks one explanation when a different spot would do as well.
  claim if result.verdict is :corrected {
    every member in kept {
      if @spot_is_way(member, kept, crossings) { @is_spot(result.bounced, member, kept) }
    }
  }

  if kept.all(member => @fits(member, position)) {
    verdict: Verdict = if is_spread(crossings, @least_separation) {
      :confirmed
    } else {
      :unconfirmed
    }

    return Finding { verdict }
  }

  ways = @ways(kept, crossings)
  if ways is [only] and only.size is 1 | 2 { return Finding { verdict: :corrected, bounced: only } }

  suspects = kept.map(member => member.index).filter(index => ways.any(way => way.has(index)))
  Finding { verdict: :disputed(suspects) }
}

fn Check.ways(self, kept: [Kept], crossings: [Crossing]) -> List<Way> {
  claim every way in result { kept.size <= 40 and @is_way(way, kept, crossings) }
  claim every member in kept {
    if kept.size <= 40 and @spot_is_way(member, kept, crossings) {
      any way in result { @is_spot(way, member, kept) }
    }
  }

  var ways = List<Way>()
  if kept.size > most_searched { return ways }

  // A whole spot counts as one, since the same cliff may turn every bearing that's taken there.
  groups = @singles_and_spots(kept)
  for at, group in groups {
    // Each spot that's been tried has been found, if it's a way.
    invariant every center in kept {
      if @spot_is_way(center, kept, crossings)
          and any k in 0..at { @lists_spot(groups[k], center, kept) } {
        any way in ways { @is_spot(way, center, kept) }
      }
    }

    if @way_without(group, kept, crossings) is some(way) { ways.push(way) }
  }

  // Other ways that leave out two count only if there's none of those.
  if not ways.is_empty() { return ways }

  for i, first in kept {
    invariant every way in ways { @is_way(way, kept, crossings) }

    for second in kept[i + 1..] {
      if @way_without([first.index, second.index], kept, crossings) is some(way) { ways.push(way) }
    }
  }

  ways
}

// Each sighting alone, and each one's spot, with no group listed twice.
fn Check.singles_and_spots(self, kept: [Kept]) -> List<List<Size>> {
  claim every group in result { are_all_kept(group, kept) }
  claim every center in kept {
    any group in result { @lists_spot(group, center, kept) }
  }

  var groups = List<List<Size>>()
  for member in kept {
    groups.push_unique([member.index])
    groups.push_unique(@spot_of(member, kept))
  }

  groups
}

// The indexes of the kept sightings that were taken at or beside this one's station.
fn Check.spot_of(self, center: Kept, kept: [Kept]) -> List<Size> {
  claim @lists_spot(result, center, kept)

  here = center.sighting.station
  spot = kept.filter(member => not are_apart(here, member.sighting.station, @least_separation))
  spot.map(member => member.index)
}

// Returns none unless leaving out the sightings at these indexes is a way.
fn Check.way_without(self, left_out: [Size], kept: [Kept], crossings: [Crossing]) -> Way? {
  proved require are_all_kept(left_out, kept)

  claim if result is some(way) { @is_way(way, kept, crossings) }

  // If they're a whole spot, and that's a way, it's found.
  claim every center in kept {
    if @spot_is_way(center, kept, crossings) and @lists_spot(left_out, center, kept) {
      result is some(way) and @is_spot(way, center, kept)
    }
  }

  // Each pair is screened by itself, so these are the crossings that the rest would make alone.
  rest = crossings.filter(crossing => {
    not left_out.has(crossing.first.index) and not left_out.has(crossing.second.index)
  })

  if not is_spread(rest, @least_separation) { return none }

  position = estimate.from_crossings(rest, @bearing_error).position
  var way = Way()
  for at, member in kept {
    invariant every k in 0..at { way.has(kept[k].index) == left_out.has(kept[k].index) }
    invariant every k in 0..at { @fits(kept[k], position) != left_out.has(kept[k].index) }
    invariant every index, miss in way {
      any k in 0..at {
        kept[k].index == index and miss == agreement.miss(kept[k].sighting, position)
      }
    }

    is_left_out = left_out.has(member.index)

    // All the rest have to fit, and none that's left out may.
    if @fits(member, position) == is_left_out { return none }
    if is_left_out {
      way[member.index] = agreement.miss(member.sighting, position)
    }
  }

  prove every index: Size { way.has(index) == left_out.has(index) }
  prove identical(rest, without(crossings, way))
  way
}

fn Check.fits(self, member: Kept, position: EastNorth) -> Bool {
  agreement.fits(member.sighting, position, @tolerance, @least_separation)
}

// The rest are spread, and the way names just the kept sightings that don't fit them.
pub spec fn Check.is_way(self, way: Way, kept: [Kept], crossings: [Crossing]) -> Bool {
  opaque

  rest = without(crossings, way)
  if rest.is_empty() { return false }
  position = estimate.from_crossings(rest, @bearing_error).position
  is_spread(rest, @least_separation)
    and (every member in kept { @fits(member, position) != way.has(member.index) })
    and every index, miss in way {
      any member in kept {
        member.index == index and miss == agreement.miss(member.sighting, position)
      }
    }
}

// Without this one's whole spot, the rest agree and are spread, and nothing in the spot fits them.
pub spec fn Check.spot_is_way(self, center: Kept, kept: [Kept], crossings: [Crossing]) -> Bool {
  rest = crossings.filter(crossing => {
    not @is_in_spot(crossing.first.index, center, kept)
      and not @is_in_spot(crossing.second.index, center, kept)
  })

  if rest.is_empty() { return false }
  position = estimate.from_crossings(rest, @bearing_error).position
  is_spread(rest, @least_separation) and every member in kept {
    @fits(member, position) != @is_in_spot(member.index, center, kept)
  }
}

spec fn Check.is_spot(self, way: Way, center: Kept, kept: [Kept]) -> Bool {
  every index: Size { way.has(index) == @is_in_spot(index, center, kept) }
}

// The index is that of a kept sighting whose station is the center's, or too close to pair with it.
pub spec fn Check.is_in_spot(self, index: Int, center: Kept, kept: [Kept]) -> Bool {
  here = center.sighting.station
  any member in kept {
    there = member.sighting.station
    member.index == index
      and (here == there or not ((there - here).length() >= F64(@least_separation)))
  }
}

spec fn Check.lists_spot(self, group: [Size], center: Kept, kept: [Kept]) -> Bool {
  every index: Size { group.has(index) == @is_in_spot(index, center, kept) }
}

spec fn are_all_kept(group: [Size], kept: [Kept]) -> Bool {
  every index in group {
    any member in kept { member.index == index }
  }
}
