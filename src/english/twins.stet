// Tells whether two explanations are the same.
import unicode
import ./tokens

// Capitals, spacing and punctuation make no difference, unless they make another figure, as in
// "2.5" and "25".
pub fn is_same_text(text: Str, other: Str) -> Bool {
  // Texts with different figures are never taken for each other.
  claim if result { figures(text) == figures(other) }

  run_together(text) == run_together(other) and figures(text) == figures(other)
}

fn run_together(text: Str) -> Text {
  plain = unicode.name_key(unicode.nfkc(text))
  unicode.split_where(plain, is_space_or_punctuation).join("")
}

// Unicode calls "%" punctuation, but it's a unit.
fn is_space_or_punctuation(c: Char) -> Bool {
  c.is_space()
    or unicode.is_default_ignorable(c)
    or (c != '%' and unicode.category(c).label.starts_with("P"))
}

// They're read a second time, so that a telephone number is one figure whatever is between its
// groups.
fn figures(text: Str) -> List<Text> {
  apart = tokens.split(text).map(token => token.text).filter(word => tokens.is_figure(word))
  tokens.split(apart.join(" "), joins_groups: true).map(token => token.text)
}

expect is_same_text("It’s KSh 5,000, or 10 %.", "“it's ksh5000 or 10%”")
expect is_same_text("Call 0722 000 123", each("Call 0722000123", "Call (0722)  000.123"))
expect not is_same_text("A calf is covered.", each("A calf is not covered.", "Is a calf covered?"))
