// Splits English text into words, figures and signs.
import unicode

// `start` and `end` are offsets in the text, in bytes. `text` is in a standard form: a word is in
// lower case, and a figure has only ASCII digits and a decimal point.
pub data Token { text: Text, start: Int, end: Int }

// Spaces and hyphens only separate tokens, so "twenty-one" is the same as "twenty one".
// With `joins_telephones`, the groups of "0722 000 123" are one token.
pub fn split(text: Str, joins_telephones: Bool = false) -> List<Token> {
  var tokens = List<Token>(), start = 0
  while first_char(text[start..]) is some(first) {
    telephone = if joins_telephones { telephone_at(text, start) } else { none }
    token = telephone else token_at(text, start, first)
    start = token.end
    if not is_separator(first) { tokens.push(token) }
  }

  tokens
}

pub fn is_figure(word: Str) -> Bool { word.bytes.any(byte => byte.is_digit()) }

fn token_at(text: Str, start: Int, first: Char) -> Token {
  if is_digit(first) or is_leading_point(text, start) {
    end = figure_end(text, start)
    return Token { text: plain_figure(text[start..end]), start, end }
  }

  if unicode.is_letter(first) {
    end = word_end(text, start)
    return Token { text: plain_word(text[start..end]), start, end }
  }

  sign: Text = "{first}"
  Token { start, end: start + sign.size, text: sign }
}

const telephone_digits = 10

pub fn is_telephone(word: Str) -> Bool {
  word.size == telephone_digits and word.starts_with("0") and not word.has('.')
}

// Its first group begins with 0 and has three digits or more, so that "08-01-2027 10" isn't one.
fn telephone_at(text: Str, start: Int) -> Token? {
  first = leading_digits(text[start..])
  var digits = plain_figure(first), end = start + first.size
  if digits.size < 3 or not digits.starts_with("0") { return none }
  while digits.size < telephone_digits {
    joint = try first_char(text[end..])
    if not (joint == '.' or is_hyphen(joint) or is_space_in_line(joint)) { return none }
    end += "{joint}".size
    group = leading_digits(text[end..])
    if group.is_empty() { return none }
    digits.add(plain_figure(group))
    end += group.size
  }

  // The 1 of "020 123 456 1,000" isn't a group.
  if digits.size > telephone_digits or begins_with_thousands(text[end..]) { return none }
  Token { text: digits, start, end }
}

fn first_char(text: Str) -> Char? {
  for first in text.chars { return first }
  none
}

fn is_digit(c: Char) -> Bool { unicode.digit_value(c) is not none }

fn is_hyphen(c: Char) -> Bool { c is '-' | '\u{2010}' | '\u{2011}' }

pub fn begins_with_hyphen(text: Str) -> Bool { first_char(text) is some(c) and is_hyphen(c) }

// It takes a space after it, so the point in "Ksh.500" isn't one.
pub fn begins_with_full_stop(text: Str) -> Bool {
  rest = unicode.trim(text).strip_prefix(".") else return false
  first_char(rest) is some(c) and c.is_space()
}

fn is_space_in_line(c: Char) -> Bool { unicode.category(c) is :space_separator }

fn is_separator(c: Char) -> Bool { is_hyphen(c) or c.is_space() or is_space_in_line(c) }

fn leading_digits(text: Str) -> Str { unicode.split_prefix_where(text, is_digit).0 }

// The point in " .5" begins a figure, but the one in "Ksh.500" doesn't.
fn is_leading_point(text: Str, at: Int) -> Bool {
  rest = text[at..].strip_prefix(".") else return false
  not leading_digits(rest).is_empty() and not may_take_full_stop(text[..at])
}

fn may_take_full_stop(text: Str) -> Bool {
  (_, last_word) = unicode.split_suffix_where(
    text,
    c => unicode.is_word_char(c) or unicode.category(c) is :close_punctuation | :final_punctuation,
  )

  not last_word.is_empty() or ["%", ".", "/-", "/="].any(sign => text.ends_with(sign))
}

// A comma is part of a figure only if three digits follow it, as in "5,000" and not in "1,2".
fn begins_with_thousands(text: Str) -> Bool {
  text.strip_prefix(",") is some(rest) and leading_digits(rest).char_count() == 3
}

fn figure_end(text: Str, start: Int) -> Int {
  var end = start + leading_digits(text[start..]).size
  while begins_with_thousands(text[end..]) { end += 1 + leading_digits(text[end + 1..]).size }

  if text[end..].strip_prefix(".") is some(rest) and not leading_digits(rest).is_empty() {
    end += 1 + leading_digits(rest).size
  }

  end
}

fn plain_figure(written: Str) -> Text {
  var plain = ""
  for c in written.chars {
    if unicode.digit_value(c) is some(digit) { plain.add("{digit}") }
    if c == '.' { plain.add(".") }
  }

  plain
}

// An apostrophe stays inside its word, so that "can't" is never taken for "can".
fn word_end(text: Str, start: Int) -> Int {
  (word, _) =
    unicode.split_prefix_where(text[start..], c => unicode.is_letter(c) or is_apostrophe(c))
  start + unicode.trim_where(word, is_apostrophe).size
}

fn is_apostrophe(c: Char) -> Bool { c is '\'' | '’' }

fn plain_word(written: Str) -> Text {
  word = unicode.lower(written).replace("’", "'")
  word.strip_suffix("'s") else word
}
