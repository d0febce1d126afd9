// Pairs each number in one text with a number of the same value in another. None is used twice.
import ./english/numbers { Number }

pub data Pair { own: Number, other: Number }

// `changed` has the pairs whose units differ. The other two have found no partner.
pub data Pairing { changed: List<Pair>, own_left: List<Number>, others_left: List<Number> }

spec fn mentions(numbers: [Number], value: Text) -> Int { numbers.count(it => it.value == value) }

pub spec fn mentions_in_unit(numbers: [Number], value: Text, unit: Text?) -> Int {
  numbers.count(it => it.value == value and it.unit == unit)
}

pub spec fn has_more(own: [Number], others: [Number], value: Text, unit: Text?) -> Bool {
  mentions_in_unit(own, value, unit) > mentions_in_unit(others, value, unit)
}

// The closest matches go first, so it's "5 goats" that's left of "5 goats and 5 cows" when only "5
// cows" comes back. A number with no known unit goes last, so that a flag names both units if it
// can.
pub fn Pairing.new(own: [Number], others: [Number]) -> Pairing {
  claim every value: Text {
    mentions(result.own_left, value) == max(0, mentions(own, value) - mentions(others, value))
      and mentions(result.others_left, value)
        == max(0, mentions(others, value) - mentions(own, value))
  }

  claim every value: Text, lost: Text?, gained: Text? {
    if has_more(own, others, value, lost) and has_more(others, own, value, gained) {
      result.changed.any(it => it.own.value == value)
    }
  }

  claim every it in result.changed {
    has_more(own, others, it.own.value, it.own.unit)
      and has_more(others, own, it.own.value, it.other.unit)
  }

  claim if result.changed.is_empty()
      and result.own_left.is_empty()
      and result.others_left.is_empty() {
    every value: Text, unit: Text? {
      mentions_in_unit(own, value, unit) == mentions_in_unit(others, value, unit)
    }
  }

  var own_left: List<Number> = own, others_left: List<Number> = others
  _ = pair_off(edit own_left, edit others_left, :same_unit)
  spec own_extra = own_left
  spec others_extra = others_left
  both_known = pair_off(edit own_left, edit others_left, :known_units)
  one_known = pair_off(edit own_left, edit others_left, :any_units)
  changed = both_known + one_known

  // Each mention that found no partner in its own unit is now left over or changed.
  prove every it in own_extra { own_left.has(it) or changed.any(pair => pair.own == it) }
  prove every it in others_extra { others_left.has(it) or changed.any(pair => pair.other == it) }
  prove every it in changed { own_extra.has(it.own) and others_extra.has(it.other) }
  Pairing { changed, own_left, others_left }
}

type Round = same_unit | known_units | any_units

fn can_pair(own: Number, other: Number, round: Round) -> Bool {
  own.value == other.value and match round {
    :same_unit => own.unit == other.unit
    :known_units => own.unit is not none and other.unit is not none
    :any_units => true
  }
}

// Takes every pair that it can out of the two lists, earliest mentions first.
fn pair_off(edit own: List<Number>, edit others: List<Number>, round: Round) -> List<Pair> {
  claim every value: Text {
    mentions(own, value) - mentions(others, value)
      == mentions(old own, value) - mentions(old others, value)
  }

  claim if round is :same_unit {
    every value: Text, unit: Text? {
      mentions_in_unit(own, value, unit) - mentions_in_unit(others, value, unit)
        == mentions_in_unit(old own, value, unit) - mentions_in_unit(old others, value, unit)
    }
  }

  claim every it in own { (old own).has(it) }
  claim every it in others { (old others).has(it) }
  claim every it in old own { own.has(it) or result.any(pair => pair.own == it) }
  claim every it in old others { others.has(it) or result.any(pair => pair.other == it) }
  claim every it in result {
    can_pair(it.own, it.other, round) and (old own).has(it.own) and (old others).has(it.other)
  }

  claim every number in own {
    every other in others { not can_pair(number, other, round) }
  }

  var pairs = List<Pair>(), left = List<Number>()
  for number in own {
    if others.find_where(other => can_pair(number, other, round)) is some(at) {
      pairs.push(Pair { own: number, other: others.remove(at) })
    } else {
      left.push(number)
    }
  }

  own = left
  pairs
}
