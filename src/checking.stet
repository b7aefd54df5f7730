// Checks whether the sightings agree on a fix, and if they don't, looks for the ones that bounced.
import ./agreement { Tolerance, is_spread }
import ./estimate { BearingError }
import ./plane { EastNorth }
import ./lemmas { without }
import ./screening { Crossing, Kept, Miss }

// No way is looked for among more kept sightings than this.
const most_searched = 40

pub type Verdict =
  // No tolerance was stated.
  | unchecked
  // The sightings agree, and are spread.
  | confirmed
  // They agree, but aren't spread, so a bounce could go unseen.
  | unconfirmed
  // They don't agree, and there's just one way to mend that. The fix is made from the rest.
  | corrected
  // They don't agree, and there's no way to mend that, or more than one. It holds the suspects,
  // which are the indexes that any way leaves out, in order.
  | disputed(List<Size>)

pub Verdict is Shown {
  fn text(self) -> Text {
    match self {
      :unchecked => "unchecked"
      :confirmed => "confirmed"
      :unconfirmed => "unconfirmed"
      :corrected => "corrected"
      :disputed([]) => "disputed, with no suspects"
      :disputed(suspects) => "disputed, with suspects {suspects}"
    }
  }
}

// The one or two sightings to leave out so that the rest agree and are spread. The key is a
// sighting's index, and the value is how far it points from the rest's position.
type Way = Map<Int, Miss>

// Nothing has bounced unless the verdict is corrected.
pub data Finding { verdict: Verdict, bounced: Way = Way() }

// What a check goes by.
pub data Check { tolerance: Tolerance, least_separation: Int, bearing_error: BearingError }

// The crossings and the position are the ones that all the kept sightings give.
pub fn Check.judge(self, kept: [Kept], crossings: [Crossing], position: EastNorth) -> Finding {
  spec agrees = every member in kept { @fits(member, position) }
  claim result.verdict is not :unchecked
  claim (result.verdict is :confirmed) == (agrees and is_spread(crossings, @least_separation))
  claim (result.verdict is :unconfirmed) == (agrees and not is_spread(crossings, @least_separation))
  claim if result.verdict is :corrected {
    kept.size <= 40 and @is_way(result.bounced, kept, crossings)
  } else {
    result.bounced.is_empty()
  }

  // A correction never picks one explanation when a different spot would do as well.
  claim if result.verdict is :corrected {
    every member in kept {
      if @spot_is_way(member, kept, crossings) { @is_spot(result.bounced, member, kept) }
    }
  }

  if kept.all(member => @fits(member, position)) {
    verdict: Verdict = if is_spread(crossings, @least_separation) {
      :confirmed
    } else {
      :unconfirmed
    }

    return Finding { verdict }
  }

  ways = @ways(kept, crossings)
  if ways is [only] { return Finding { verdict: :corrected, bounced: only } }

  suspects = kept.map(member => member.index).filter(index => ways.any(way => way.has(index)))
  Finding { verdict: :disputed(suspects) }
}

fn Check.ways(self, kept: [Kept], crossings: [Crossing]) -> List<Way> {
  claim every way in result { kept.size <= 40 and @is_way(way, kept, crossings) }

  var ways = List<Way>()
  if kept.size > most_searched { return ways }

  for member in kept {
    if @way_without([member.index], kept, crossings) is some(way) { ways.push(way) }
  }

  // Ways that leave out two count only if no way leaves out one.
  if not ways.is_empty() { return ways }

  for i, first in kept {
    for second in kept[i + 1..] {
      if @way_without([first.index, second.index], kept, crossings) is some(way) { ways.push(way) }
    }
  }

  ways
}

// Returns none unless leaving out the sightings at these indexes is a way.
fn Check.way_without(self, left_out: [Size], kept: [Kept], crossings: [Crossing]) -> Way? {
  proved require 1 <= left_out.size <= 2
  proved require every index in left_out {
    any member in kept { member.index == index }
  }

  claim if result is some(way) { @is_way(way, kept, crossings) }

  // Each pair is screened by itself, so these are the crossings that the rest would make alone.
  rest = crossings.filter(crossing => {
    not left_out.has(crossing.first.index) and not left_out.has(crossing.second.index)
  })

  if not is_spread(rest, @least_separation) { return none }

  position = estimate.from_crossings(rest, @bearing_error).position
  var way = Way()
  for at, member in kept {
    invariant every k in 0..at { way.has(kept[k].index) == left_out.has(kept[k].index) }
    invariant every k in 0..at { @fits(kept[k], position) != left_out.has(kept[k].index) }
    invariant every index, miss in way {
      any k in 0..at {
        kept[k].index == index and miss == agreement.miss(kept[k].sighting, position)
      }
    }

    is_left_out = left_out.has(member.index)

    // All the rest have to fit, and none that's left out may.
    if @fits(member, position) == is_left_out { return none }
    if is_left_out {
      way[member.index] = agreement.miss(member.sighting, position)
    }
  }

  prove every index: Size { way.has(index) == left_out.has(index) }
  prove way.has(left_out[0])
  prove every index, _ in way { index == left_out[0] or index == left_out[left_out.size - 1] }
  prove identical(rest, without(crossings, way))
  way
}

fn Check.fits(self, member: Kept, position: EastNorth) -> Bool {
  agreement.fits(member.sighting, position, @tolerance, @least_separation)
}

// The rest are spread, and the way names just the one or two kept sightings that don't fit them.
pub spec fn Check.is_way(self, way: Way, kept: [Kept], crossings: [Crossing]) -> Bool {
  opaque

  rest = without(crossings, way)
  if rest.is_empty() { return false }
  position = estimate.from_crossings(rest, @bearing_error).position
  not way.is_empty()
    and (any a: Int {
      any b: Int {
        every index, _ in way { index == a or index == b }
      }
    })
    and is_spread(rest, @least_separation)
    and (every member in kept { @fits(member, position) != way.has(member.index) })
    and every index, miss in way {
      any member in kept {
        member.index == index and miss == agreement.miss(member.sighting, position)
      }
    }
}

// Without this one's whole spot, the rest agree and are spread, and nothing in the spot fits them.
pub spec fn Check.spot_is_way(self, center: Kept, kept: [Kept], crossings: [Crossing]) -> Bool {
  rest = crossings.filter(crossing => {
    not @is_in_spot(crossing.first.index, center, kept)
      and not @is_in_spot(crossing.second.index, center, kept)
  })

  if rest.is_empty() { return false }
  position = estimate.from_crossings(rest, @bearing_error).position
  is_spread(rest, @least_separation) and every member in kept {
    @fits(member, position) != @is_in_spot(member.index, center, kept)
  }
}

spec fn Check.is_spot(self, way: Way, center: Kept, kept: [Kept]) -> Bool {
  every index: Size { way.has(index) == @is_in_spot(index, center, kept) }
}

pub spec fn Check.is_in_spot(self, index: Int, center: Kept, kept: [Kept]) -> Bool {
  here = center.sighting.station
  any member in kept {
    there = member.sighting.station
    member.index == index
      and (here == there or not ((there - here).length() >= F64(@least_separation)))
  }
}
