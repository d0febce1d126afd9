// Tells whether two explanations are the same.
import unicode
import ./tokens { telephone_digits }

// Capitals, spacing and punctuation make no difference, unless they make another figure, as in
// "2.5" and "25".
pub fn is_same_text(text: Str, other: Str) -> Bool {
  // Texts with different figures are never taken for each other.
  claim if result { figures(text) == figures(other) }

  run_together(text) == run_together(other) and figures(text) == figures(other)
}

fn run_together(text: Str) -> Text {
  plain = unicode.name_key(unicode.nfkc(text))
  unicode.split_where(plain, is_space_or_punctuation).join("")
}

// Unicode calls "%" punctuation, but it's a unit.
fn is_space_or_punctuation(c: Char) -> Bool {
  c.is_space()
    or unicode.is_default_ignorable(c)
    or (c != '%' and unicode.category(c).label.starts_with("P"))
}

// A telephone number is one figure, whatever stands between its groups.
fn figures(text: Str) -> List<Text> {
  var apart = tokens.split(text).filter(token => token.has_digits()).map(token => token.text)
  var found = List<Text>(), index = 0
  while index < apart.size {
    joined = telephone(apart[index..]) else Joined { digits: apart[index] }
    found.push(joined.digits)
    index += joined.length
    if joined.left_over is some(decimals) {
      found.push(".")
      apart.insert(index, decimals)
    }
  }

  found
}

// `length` is how many figures it took. It may end at the last one's decimal point, as in
// "0722 000 123.24", and then the digits after that are `left_over`.
data Joined { digits: Text, length: Int = 1, left_over: Text? = none }

// The telephone number that these figures begin with. Each side of a decimal point is a group.
fn telephone(apart: [Text]) -> Joined? {
  if not tokens.begins_telephone(apart[0].cut('.').0) { return none }
  var digits = ""
  for index, figure in apart {
    (whole, decimals) = figure.cut('.')
    if whole.is_empty() or digits.size > telephone_digits { break }
    digits.add(whole)
    if digits.size == telephone_digits {
      return Joined { digits, length: index + 1, left_over: decimals }
    }

    digits.add(decimals else "")
    if digits.size == telephone_digits { return Joined { digits, length: index + 1 } }
  }

  none
}

expect is_same_text("It’s KSh 5,000, or 10 %.", "“it's ksh5000 or 10%”")
expect is_same_text("Call 0722 000 123", each("Call 0722000123", "Call (0722)  000.123"))
expect not is_same_text("A calf is covered.", each("A calf is not covered.", "Is a calf covered?"))
expect is_same_text("0722 000 123.24 hours", "0722000123.24 hours")
expect is_same_text("0722.000.123.0733.000.456", "0722000123.0733 000 456")
expect not is_same_text("0722 000 123", each("0722 000 .123", "07 22 000 123"))
