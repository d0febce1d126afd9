// Finds an explanation, or one of its sentences, in a text that mustn't give it away.
import unicode
import ./number_words { is_ordinal_ending, letter_scale }
import ./tokens
import ./word_search { is_same_word }

// Whether `text` has every word and figure of `original` in order, whatever stands between them.
pub fn has_copy(text: Str, original: Str) -> Bool {
  wanted = tokens.split(original).filter(token => token.kind is not :sign)
  var matched = 0
  for token in tokens.split(text) {
    if wanted.get(matched) is some(next) and is_same_word(token.text, next.text) { matched += 1 }
  }

  not wanted.is_empty() and matched == wanted.size
}

// A shorter sentence may be a name, which has to stay in English.
const fewest_telling_words = 5

// Returns the first sentence of `original` that's long enough to matter, and is in `text` word
// after word, whatever its capitals and punctuation.
pub fn copied_sentence(text: Str, original: Str) -> Text? {
  // A translator is only ever told to take out a sentence of the original.
  claim if result is some(sentence) { sentences(original).has(sentence) }

  parts = bare_parts(text)
  sentences(original).first_where(sentence => {
    word_count(sentence) >= fewest_telling_words and has_run(parts, bare_parts(sentence).join(""))
  })
}

pub fn quotes(text: Str, original: Str) -> Bool {
  has_copy(text, original) or copied_sentence(text, original) is not none
}

// A sentence ends with its line, or at ".", "!" or "?" before a space.
fn sentences(text: Str) -> List<Text> {
  var found = List<Text>(), start = 0
  for (at, c) in unicode.char_indices(text) {
    is_line_end = c is '\n'..='\r' | '\u{85}' | '\u{2028}' | '\u{2029}'
    if is_line_end or (c.is_space() and at > 0 and text[at - 1] is '.' | '!' | '?') {
      found.push(unicode.trim(text[start..at]))
      start = at
    }
  }

  found.push(unicode.trim(text[start..]))
  found
}

// Figures don't count, and nor do their endings, as in "21st" or "5k".
fn word_count(text: Str) -> Int {
  tokens.split(text).count(token => {
    follows_digit = token.start > 0 and text[token.start - 1].is_digit()
    is_ending =
      follows_digit and (is_ordinal_ending(token.text) or letter_scale(token.text) is not none)
    token.kind is :word and not is_ending
  })
}

// The runs of letters and of digits, in lower case.
fn bare_parts(text: Str) -> List<Text> {
  plain = unicode.nfkc(text)
  runs = unicode.split_where(plain, c => not unicode.is_word_char(c))
  runs.flat_map(run => tokens.split(run).map(token => token.text))
}

// Whether some of the parts in a row spell `wanted`. Where they're cut makes no difference, so that
// "cant" is "can't", and "5000" is "5,000".
fn has_run(parts: [Text], wanted: Str) -> Bool {
  for first in 0..parts.size {
    var rest = wanted
    for part in parts[first..] {
      rest = rest.strip_prefix(part) else break
      if rest.is_empty() { return true }
    }
  }

  false
}

expect has_copy(`Say "it's paid" now`, "“It’s paid.”")
expect not has_copy(each("", "pay you", "you 30"), "You pay 30.")
expect not has_copy("Lipa.", "…")

expect copied_sentence("You cant claim over KSh5000.", "Wait. You can’t claim over KSh 5,000")
  == "You can’t claim over KSh 5,000"

expect copied_sentence(each("", "You can claim after 3 days"), "You can claim after 30 days.")
  is none

expect copied_sentence("Then you pay us again", "Pay Ksh.500.Then you pay us again.") is none
