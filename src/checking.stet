// Checks whether the sightings agree on a fix.
import ./agreement { Tolerance }
import ./plane { EastNorth }
import ./screening { Crossing, Kept }

pub type Verdict =
  | unchecked    // No tolerance was stated.
  | confirmed    // The sightings agree, and are spread.
  | unconfirmed  // They agree, but aren't spread, so a bounce could go unseen.
  | disputed     // They don't agree.

// What a check goes by.
pub data Check { tolerance: Tolerance, least_separation: Int }

// The crossings and the position are the ones that all the kept sightings give.
pub fn Check.judge(self, kept: [Kept], crossings: [Crossing], position: EastNorth) -> Verdict {
  if not kept.all(member => @fits(member, position)) { return :disputed }
  if agreement.is_spread(crossings, @least_separation) { :confirmed } else { :unconfirmed }
}

fn Check.fits(self, member: Kept, position: EastNorth) -> Bool {
  agreement.fits(member.sighting, position, @tolerance, @least_separation)
}
