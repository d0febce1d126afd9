// Compares an explanation with the English that came back from its rendering.
import ./english/numbers
import ./english/word_search
import ./marking
import ./marking { Highlight, Piece }
import ./pairing { Pair, Pairing }

// A number that came back, but counting something else, as "30 months" does for "30 days". A side
// that has no known unit is none.
pub data ChangedUnit { value: Text, sent: Text?, returned: Text? }

fn ChangedUnit.new(pair: Pair) -> ChangedUnit {
  ChangedUnit { value: pair.own.value, sent: pair.own.unit, returned: pair.other.unit }
}

// A number is listed once for each time that it's missing or added.
pub data Flags {
  missing_numbers: List<Text> = [],
  added_numbers: List<Text> = [],
  changed_units: List<ChangedUnit> = [],
  missing_words: List<Text> = [],
}

pub fn Flags.count(self) -> Int {
  @missing_numbers.size + @added_numbers.size + @changed_units.size + @missing_words.size
}

spec fn mentions(text: Str, value: Text) -> Int {
  numbers.find(text).count(number => number.value == value)
}

spec fn mentions_in_unit(text: Str, value: Text, unit: Text?) -> Int {
  pairing.mentions_in_unit(numbers.find(text), value, unit)
}

spec fn says_more_often(text: Str, other: Str, value: Text, unit: Text?) -> Bool {
  pairing.has_more(numbers.find(text), numbers.find(other), value, unit)
}

// Each number came back as many times as it was said, with the same known unit or with none on both
// sides, and every required word came back.
spec fn all_came_back(original: Str, required_words: [Text], back: Str) -> Bool {
  keeps_numbers = every value: Text { mentions(original, value) == mentions(back, value) }
  keeps_units = every value: Text, unit: Text? {
    mentions_in_unit(original, value, unit) == mentions_in_unit(back, value, unit)
  }

  keeps_words = every word in required_words { not word_search.find(back, word).is_empty() }
  keeps_numbers and keeps_units and keeps_words
}

pub fn flags(original: Str, required_words: [Text], back: Str) -> Flags {
  claim every value: Text {
    result.missing_numbers.count(it => it == value)
      == max(0, mentions(original, value) - mentions(back, value))
  }

  claim every value: Text {
    result.added_numbers.count(it => it == value)
      == max(0, mentions(back, value) - mentions(original, value))
  }

  // A number that's short of one unit and has too many of another is flagged, and no other is.
  // Having no known unit counts as one of those.
  claim every value: Text, lost: Text?, gained: Text? {
    if says_more_often(original, back, value, lost)
        and says_more_often(back, original, value, gained) {
      result.changed_units.any(it => it.value == value)
    }
  }

  claim every it in result.changed_units {
    says_more_often(original, back, it.value, it.sent)
      and says_more_often(back, original, it.value, it.returned)
  }

  claim every word in required_words {
    result.missing_words.has(word) == word_search.find(back, word).is_empty()
  }

  claim every word in result.missing_words { required_words.has(word) }

  claim (result.count() == 0) == all_came_back(original, required_words, back)

  paired = Pairing(numbers.find(original), numbers.find(back))
  found = Flags {
    missing_numbers: paired.own_left.map(number => number.value),
    added_numbers: paired.others_left.map(number => number.value),
    changed_units: paired.changed.map(pair => ChangedUnit(pair)),
    missing_words: required_words.filter(word => word_search.find(back, word).is_empty()),
  }

  prove every value in found.missing_numbers { mentions(original, value) > mentions(back, value) }
  prove every value in found.added_numbers { mentions(original, value) < mentions(back, value) }
  prove if all_came_back(original, required_words, back) {
    found.missing_numbers.is_empty() and found.added_numbers.is_empty()
  }

  prove if found.changed_units.first() is some(it) {
    says_more_often(original, back, it.value, it.sent)
      and says_more_often(back, original, it.value, it.returned)
  }

  found
}

// The two texts as they're drawn side by side.
pub data Comparison { original: List<Piece>, back: List<Piece>, flags: Flags, flag_count: Int }

pub fn compare(original: Str, required_words: [Text], back: Str) -> Comparison {
  // The review screen gets every flag, and is told how many there are.
  claim result.flags == flags(original, required_words, back)
  claim result.flag_count
    == result.flags.missing_numbers.size
      + result.flags.added_numbers.size
      + result.flags.changed_units.size
      + result.flags.missing_words.size

  // Nothing is lost without a flag, and a faithful text gets none.
  claim (result.flag_count == 0) == all_came_back(original, required_words, back)

  found = flags(original, required_words, back)
  Comparison {
    original: marked_against(original, back, required_words, :missing),
    back: marked_against(back, original, required_words, :added),
    flag_count: found.count(),
    flags: found,
  }
}

// An explanation by itself, with a mark on all that has to come back.
pub fn marked(original: Str, required_words: [Text]) -> List<Piece> {
  marked_against(original, original, required_words, :missing)
}

// `alone` is the mark for what `text` has and `other` lacks.
fn marked_against(
  text: Str,
  other: Str,
  required_words: [Text],
  alone: marking.Mark,
) -> List<Piece> {
  own = numbers.find(text)
  paired = Pairing(own, numbers.find(other))
  (left, changed) = (paired.own_left, paired.changed.map(pair => pair.own))
  var highlights = own.map(number => Highlight {
    start: number.start,
    end: number.end,
    mark: if left.has(number) { alone } else if changed.has(number) { :changed } else { :kept },
  })

  for word in required_words {
    mark = if word_search.find(other, word).is_empty() { alone } else { :kept }
    for span in word_search.find(text, word) {
      highlights.push(Highlight { start: span.start, end: span.end, mark })
    }
  }

  marking.pieces(text, highlights)
}
