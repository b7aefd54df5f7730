// Facts about what screening returns, for the proofs in other modules.
import ./screening { Crossing, LeftOut, Refusal, Rules, Sighting, is_in_order, is_kept, screen }

pub spec fn without(crossings: [Crossing], bounced: LeftOut) -> [Crossing] {
  crossings.filter(crossing => {
    not bounced.has(crossing.first.index) and not bounced.has(crossing.second.index)
  })
}

// The check tries a way by dropping crossings, and the fix is then screened afresh. The two agree.
pub proof fn bounces_drop_their_crossings(sightings: [Sighting], rules: Rules, bounced: LeftOut) {
  require rules.bounced.is_empty()

  spec all = screen(sightings, rules).crossings
  spec rest = screen(sightings, Rules { ..rules, bounced }).crossings
  claim identical(rest, without(all, bounced))

  dropping_keeps_order(all, bounced)
  prove is_subset(rest, without(all, bounced))
  prove every crossing in without(all, bounced) {
    any other in rest { identical(crossing, other) }
  } by {
    prove screening.is_sound(crossing, sightings, rules)
    prove not bounced.has(crossing.first.index) and not bounced.has(crossing.second.index)
    sound_crossing_is_used(sightings, Rules { ..rules, bounced }, crossing)
  }

  ordered_lists_match(rest, without(all, bounced))
}

proof fn sound_crossing_is_used(sightings: [Sighting], rules: Rules, crossing: Crossing) {
  require screening.is_sound(crossing, sightings, rules)

  claim any other in screen(sightings, rules).crossings { identical(crossing, other) }
}

pub spec fn is_bounced(refusals: [Refusal], index: Int) -> Bool {
  any refusal in refusals { refusal is :bounced(i, _) and i == index }
}

pub proof fn bounces_are_reported(sightings: [Sighting], rules: Rules) {
  claim every i: Int {
    is_bounced(screen(sightings, rules).refusals, i)
      == (is_kept(sightings, rules, i) and rules.bounced.has(i))
  }
}

proof fn dropping_keeps_order(crossings: [Crossing], bounced: LeftOut) {
  require is_in_order(crossings, [])

  claim is_in_order(without(crossings, bounced), [])

  if crossings.size > 0 {
    dropping_keeps_order(crossings[..crossings.size - 1], bounced)
  }
}

pub spec fn is_subset<T: Exact>(a: [T], b: [T]) -> Bool {
  every item in a {
    any other in b { identical(item, other) }
  }
}

pub proof fn ordered_lists_match(a: [Crossing], b: [Crossing]) {
  require is_in_order(a, []), is_in_order(b, []), is_subset(a, b), is_subset(b, a)

  claim identical(a, b)

  if a.size > 0 and b.size > 0 { ordered_lists_match(a[..a.size - 1], b[..b.size - 1]) }
}
