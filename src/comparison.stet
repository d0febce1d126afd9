// Compares an explanation with the English that came back from its rendering.
import ./english/numbers
import ./english/numbers { Number }
import ./english/wording
import ./marking
import ./marking { Highlight, Piece }

// A number that came back, but counting something else, as "30 months" does for "30 days".
pub data ChangedUnit { value: Text, sent: Text, returned: Text }

// A number is listed once for each time that it's missing or added.
pub data Flags {
  missing_numbers: List<Text> = [],
  added_numbers: List<Text> = [],
  changed_units: List<ChangedUnit> = [],
  missing_words: List<Text> = [],
}

pub fn Flags.count(self) -> Int {
  @missing_numbers.size + @added_numbers.size + @changed_units.size + @missing_words.size
}

spec fn mentions(text: Str, value: Text) -> Int {
  numbers.find(text).count(number => number.value == value)
}

spec fn mentions_in_unit(text: Str, value: Text, unit: Text) -> Int {
  numbers.find(text).count(number => number.value == value and number.unit == some(unit))
}

spec fn says_more_often(text: Str, other: Str, value: Text, unit: Text) -> Bool {
  mentions_in_unit(text, value, unit) > mentions_in_unit(other, value, unit)
}

spec fn has_every_unit(text: Str) -> Bool {
  numbers.find(text).all(number => number.unit is not none)
}

pub fn flags(original: Str, required_words: [Text], back: Str) -> Flags {
  claim every value: Text {
    result.missing_numbers.count(it => it == value)
      == max(0, mentions(original, value) - mentions(back, value))
  }

  claim every value: Text {
    result.added_numbers.count(it => it == value)
      == max(0, mentions(back, value) - mentions(original, value))
  }

  // A number that's short of one unit and has too many of another is flagged, and no other is.
  claim every value: Text, lost: Text, gained: Text {
    if says_more_often(original, back, value, lost)
        and says_more_often(back, original, value, gained) {
      result.changed_units.any(it => it.value == value)
    }
  }

  claim every it in result.changed_units {
    says_more_often(original, back, it.value, it.sent)
      and says_more_often(back, original, it.value, it.returned)
  }

  claim every word in required_words {
    result.missing_words.has(word) == wording.find(back, word).is_empty()
  }

  // An editor is never told that the numbers agree when they don't.
  claim if result.missing_numbers.is_empty() and result.added_numbers.is_empty() {
    every value: Text { mentions(original, value) == mentions(back, value) }
  }

  (sent, returned) = (numbers.find(original), numbers.find(back))
  Flags {
    missing_numbers: unmatched(sent, returned).map(number => number.value),
    added_numbers: unmatched(returned, sent).map(number => number.value),
    changed_units: changed_units(sent, returned).map(((_, change)) => change),
    missing_words: required_words.filter(word => wording.find(back, word).is_empty()),
  }
}

// Pairs off the numbers that have the same value, and returns those of `own` that are left.
fn unmatched(own: [Number], others: [Number]) -> List<Number> {
  claim every value: Text {
    result.count(it => it.value == value)
      == max(0, own.count(it => it.value == value) - others.count(it => it.value == value))
  }

  // Those that count the same thing pair off first, so it's "5 goats" that's left of "5 goats and 5
  // cows" when only "5 cows" comes back.
  ordered = own.sorted_by(number => not has_twin(number, others))
  var left = List<Number>()
  for index, number in ordered {
    invariant every value: Text {
      left.count(it => it.value == value) == max(
        0,
        ordered[..index].count(it => it.value == value) - others.count(it => it.value == value),
      )
    }

    paired = ordered[..index].count(it => it.value == number.value)
    if paired >= others.count(it => it.value == number.value) { left.push(number) }
  }

  left
}

fn has_twin(number: Number, others: [Number]) -> Bool {
  others.any(other => other.value == number.value and other.unit == number.unit)
}

// The numbers of `own` that count something which no equal number of `others` does.
fn strays(own: [Number], others: [Number]) -> List<Number> {
  own.filter(number => number.unit is not none and not has_twin(number, others))
}

// Gives each of `own` whose unit has changed, with the change.
fn changed_units(own: [Number], others: [Number]) -> List<(Number, ChangedUnit)> {
  partners = strays(others, own)
  strays(own, others).filter_map(number => {
    partner = try partners.first_where(other => other.value == number.value)
    (number, ChangedUnit { value: number.value, sent: try number.unit, returned: try partner.unit })
  })
}

// The two texts as they're drawn side by side.
pub data Comparison { original: List<Piece>, back: List<Piece>, flags: Flags, flag_count: Int }

pub fn compare(original: Str, required_words: [Text], back: Str) -> Comparison {
  // "Nothing is flagged" means that each number came back with its unit as often as it was said.
  claim if result.flag_count == 0 and has_every_unit(original) and has_every_unit(back) {
    every value: Text, unit: Text {
      mentions_in_unit(original, value, unit) == mentions_in_unit(back, value, unit)
    }
  }

  found = flags(original, required_words, back)
  Comparison {
    original: marked_against(original, back, required_words, :missing),
    back: marked_against(back, original, required_words, :added),
    flag_count: found.count(),
    flags: found,
  }
}

// An explanation by itself, with a mark on all that has to come back.
pub fn marked(original: Str, required_words: [Text]) -> List<Piece> {
  marked_against(original, original, required_words, :missing)
}

// `alone` is the mark for what `text` has and `other` lacks.
fn marked_against(
  text: Str,
  other: Str,
  required_words: [Text],
  alone: marking.Mark,
) -> List<Piece> {
  (own, others) = (numbers.find(text), numbers.find(other))
  left = unmatched(own, others)
  changed = changed_units(own, others).map(((number, _)) => number)
  var highlights = own.map(number => Highlight {
    start: number.start,
    end: number.end,
    mark: if left.has(number) { alone } else if changed.has(number) { :changed } else { :kept },
  })

  for word in required_words {
    mark = if wording.find(other, word).is_empty() { alone } else { :kept }
    for span in wording.find(text, word) {
      highlights.push(Highlight { start: span.start, end: span.end, mark })
    }
  }

  marking.pieces(text, highlights)
}
