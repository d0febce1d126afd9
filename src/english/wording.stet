// Finds a required word, a run of words or a copy of an original in a text, and tells whether two
// texts are the same.
import unicode
import ./tokens

// These are offsets in bytes.
pub data Span { start: Int, end: Int }

// Only whole words match. Capitals, hyphens and a plural make no difference.
pub fn find(text: Str, wanted: Str) -> List<Span> {
  (parts, wanted_parts) = (tokens.split(text), tokens.split(wanted))
  var found = List<Span>()
  if wanted_parts.is_empty() { return found }
  for first in 0..=parts.size - wanted_parts.size {
    run = parts[first..first + wanted_parts.size]
    if are_same_words(run, wanted_parts) {
      found.push(Span { start: run[0].start, end: run[run.size - 1].end })
    }
  }

  found
}

// Whether `text` has every word and figure of `original` in order, whatever stands between them.
pub fn has_copy(text: Str, original: Str) -> Bool {
  wanted = tokens.split(original).filter(token => not is_sign(token))
  var matched = 0
  for token in tokens.split(text) {
    if wanted.get(matched) is some(next) and is_same_word(token.text, next.text) { matched += 1 }
  }

  not wanted.is_empty() and matched == wanted.size
}

// A shorter sentence may be a name, which has to stay in English.
const fewest_telling_words = 5

// Returns the first sentence of `original` that's long enough to matter, and is in `text` word
// after word, whatever its capitals and punctuation.
pub fn copied_sentence(text: Str, original: Str) -> Text? {
  // A translator is only ever told to take out a sentence of the original.
  claim if result is some(sentence) { sentences(original).has(sentence) }

  parts = bare_parts(text)
  sentences(original).first_where(sentence => {
    word_count(sentence) >= fewest_telling_words and has_run(parts, bare_parts(sentence).join(""))
  })
}

pub fn quotes(text: Str, original: Str) -> Bool {
  has_copy(text, original) or copied_sentence(text, original) is not none
}

// A sentence ends with its line, or at ".", "!" or "?" before a space.
fn sentences(text: Str) -> List<Text> {
  var found = List<Text>(), start = 0
  for (at, c) in unicode.char_indices(text) {
    is_line_end = c is '\n'..='\r' | '\u{85}' | '\u{2028}' | '\u{2029}'
    if is_line_end or (c.is_space() and at > 0 and text[at - 1] is '.' | '!' | '?') {
      found.push(unicode.trim(text[start..at]))
      start = at
    }
  }

  found.push(unicode.trim(text[start..]))
  found
}

// Figures don't count, and nor do their endings, as in "21st" or "5k".
fn word_count(text: Str) -> Int {
  tokens.split(text).count(token => {
    follows_digit = token.start > 0 and text[token.start - 1].is_digit()
    is_ending = follows_digit and token.text is "st" | "nd" | "rd" | "th" | "k" | "m" | "bn"
    not is_ending and not is_sign(token) and not tokens.is_figure(token.text)
  })
}

// The runs of letters and of digits, in lower case.
fn bare_parts(text: Str) -> List<Text> {
  plain = unicode.nfkc(text)
  runs = unicode.split_where(plain, c => not unicode.is_word_char(c))
  runs.flat_map(run => tokens.split(run).map(token => token.text))
}

// Whether some of the parts in a row spell `wanted`. Where they're cut makes no difference, so that
// "cant" is "can't", and "5000" is "5,000".
fn has_run(parts: [Text], wanted: Str) -> Bool {
  for first in 0..parts.size {
    var rest = wanted
    for part in parts[first..] {
      rest = rest.strip_prefix(part) else break
      if rest.is_empty() { return true }
    }
  }

  false
}

// Capitals, spacing and punctuation make no difference, unless they make another figure, as in
// "2.5" and "25".
pub fn is_same_text(text: Str, other: Str) -> Bool {
  // Texts with different figures are never taken for each other.
  claim if result { figures(text) == figures(other) }

  run_together(text) == run_together(other) and figures(text) == figures(other)
}

fn run_together(text: Str) -> Text {
  plain = unicode.name_key(unicode.nfkc(text))
  unicode.split_where(plain, is_space_or_punctuation).join("")
}

// Unicode calls "%" punctuation, but it's a unit.
fn is_space_or_punctuation(c: Char) -> Bool {
  c.is_space()
    or unicode.is_default_ignorable(c)
    or (c != '%' and unicode.category(c).label.starts_with("P"))
}

// They're read a second time, so that a telephone number is one figure whatever is between its
// groups.
fn figures(text: Str) -> List<Text> {
  apart = tokens.split(text).map(token => token.text).filter(word => tokens.is_figure(word))
  tokens.split(apart.join(" "), joins_groups: true).map(token => token.text)
}

fn is_sign(token: tokens.Token) -> Bool {
  unicode.trim_where(token.text, c => not unicode.is_word_char(c)).is_empty()
}

fn are_same_words(run: [tokens.Token], wanted: [tokens.Token]) -> Bool {
  for index, token in run {
    if not is_same_word(token.text, wanted[index].text) { return false }
  }

  true
}

fn is_same_word(word: Str, other: Str) -> Bool {
  word == other or is_plural_of(word, other) or is_plural_of(other, word)
}

fn is_plural_of(word: Str, singular: Str) -> Bool {
  word == regular_plural(singular)
    or irregular_plural(singular) == word
    or (singular.strip_suffix("man") is some(stem) and word.strip_suffix("men") == stem)
}

table irregular_plural(word: Str) -> Str? {
  "calf"    => "calves"
  "hoof"    => "hooves"
  "life"    => "lives"
  "wife"    => "wives"
  "thief"   => "thieves"
  "ox"      => "oxen"
  "buffalo" => "buffaloes"
  "child"   => "children"
  "person"  => "people"
  "foot"    => "feet"
  "tooth"   => "teeth"
  else      => none
}

// A short word has none, or "a" would match "as".
fn regular_plural(word: Str) -> Text {
  if word.size < 3 { return word }
  if ["s", "x", "z", "ch", "sh"].any(ending => word.ends_with(ending)) { return "{word}es" }
  if word.strip_suffix("y") is some(stem) and not "aeiou".has(stem[stem.size - 1]) {
    return "{stem}ies"
  }

  "{word}s"
}

expect find("Two Waiting-Periods.", "waiting period") == [Span { start: 4, end: 19 }]
expect find("policies, a policy, the policy's end", "policy").size == 3
expect find("a loss of days", each("losses", "day")).size == 1
expect find("nothing in the notes", "not").is_empty()
expect find("you can't, you cannot", "can").is_empty()
expect find("waiting. Period", "waiting period").is_empty()
expect find("grass", each("", "-", "green grass")).is_empty()

expect has_copy(`Say "it's paid" now`, "“It’s paid.”")
expect not has_copy(each("", "pay you", "you 30"), "You pay 30.")
expect not has_copy("Lipa.", "…")

expect copied_sentence("You cant claim over KSh5000.", "Wait. You can’t claim over KSh 5,000")
  == "You can’t claim over KSh 5,000"

expect copied_sentence(each("", "You can claim after 3 days"), "You can claim after 30 days.")
  is none

expect copied_sentence("Then you pay us again", "Pay Ksh.500.Then you pay us again.") is none

expect is_same_text("It’s KSh 5,000, or 10 %.", "“it's ksh5000 or 10%”")
expect is_same_text("Call 0722 000 123", each("Call 0722000123", "Call (0722)  000.123"))
expect not is_same_text("A calf is covered.", each("A calf is not covered.", "Is a calf covered?"))
