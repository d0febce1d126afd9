// Splits English text into words, figures and signs.
import unicode
import ./number_words

pub type Kind = word | figure | telephone | date | sign

// `start` and `end` are offsets in the text, in bytes. `text` is in a standard form: a word is in
// lower case, and a figure has only ASCII digits and a decimal point.
pub data Token { kind: Kind, text: Text, start: Int, end: Int }

pub fn Token.has_digits(self) -> Bool { @kind is :figure | :telephone | :date }

// Spaces and hyphens only separate tokens, so "twenty-one" is the same as "twenty one". Each group
// of a date or a telephone number is a token of its own, since it may be a required word.
pub fn split(text: Str) -> List<Token> { split_with(text, _ => none) }

// The same, except that "0722 000 123", "15/10/2027" and "/-" are one token each.
pub fn split_for_numbers(text: Str) -> List<Token> {
  split_with(text, at => telephone_at(text, at) else date_at(text, at) else slash_dash_at(text, at))
}

fn split_with(text: Str, longer_token_at: fn(Int) -> Token?) -> List<Token> {
  var tokens = List<Token>(), start = 0
  while first_char(text[start..]) is some(first) {
    if is_separator(first) {
      start += "{first}".size
      continue
    }

    token = longer_token_at(start) else token_at(text, start, first)
    start = token.end
    tokens.push(token)
  }

  tokens
}

fn token_at(text: Str, start: Int, first: Char) -> Token {
  if is_digit(first) or is_leading_point(text, start) { return figure_at(text, start) }
  if unicode.is_letter(first) {
    end = word_end(text, start)
    return Token { kind: :word, text: plain_word(text[start..end]), start, end }
  }

  // An accent that stands by itself, or a numeral such as Ⅷ, is no letter but counts as a word.
  alone: Text = "{first}"
  kind: Kind = if unicode.is_word_char(first) { :word } else { :sign }
  Token { kind, start, end: start + alone.size, text: alone }
}

// A telephone number may be written as one figure, even with commas.
fn figure_at(text: Str, start: Int) -> Token {
  point = whole_end(text, start)
  end = decimals_end(text, point)
  digits = plain_figure(text[start..end])
  is_telephone = end == point and digits.size == telephone_digits and begins_telephone(digits)
  Token { kind: if is_telephone { :telephone } else { :figure }, text: digits, start, end }
}

// This sign for shillings needs its hyphen, or "500/- 30 days" would have a fraction.
fn slash_dash_at(text: Str, start: Int) -> Token? {
  if not text[start..].starts_with("/-") { return none }
  Token { kind: :sign, text: "/-", start, end: start + 2 }
}

pub const telephone_digits = 10

// The first group begins with 0 and has three digits or more, so that "08 01 2027 10" isn't one.
pub fn begins_telephone(group: Str) -> Bool { group.size >= 3 and group.starts_with("0") }

// It takes nothing from a date, or "007 1.11.2027" would be the same as "007 11.1.2027".
fn telephone_at(text: Str, start: Int) -> Token? {
  first = leading_digits(text[start..])
  var digits = plain_figure(first), end = start + first.size
  if not begins_telephone(digits) { return none }
  while digits.size < telephone_digits {
    joint = try first_char(text[end..])
    if not (joint == '.' or is_hyphen(joint) or is_space_in_line(joint)) { return none }
    end += "{joint}".size
    group = leading_digits(text[end..])
    if group.is_empty() or date_at(text, end) is not none { return none }
    digits.add(plain_figure(group))
    end += group.size
  }

  // The 1 of "020 123 456 1,000" isn't a group.
  if digits.size > telephone_digits or begins_with_thousands(text[end..]) { return none }
  Token { kind: :telephone, text: digits, start, end }
}

// Its text is as in "5.10.2027", whichever sign joins its groups.
fn date_at(text: Str, start: Int) -> Token? {
  (day, after_day) = try group_up_to(31, text[start..])
  sign = try first_char(after_day)
  if not (sign is '.' | '/' or is_hyphen(sign)) { return none }
  (month, after_month) = try group_up_to(12, try past_sign(after_day, sign))
  (year, rest) = unicode.split_prefix_where(try past_sign(after_month, sign), is_digit)
  end = text.size - rest.size
  is_year = year.char_count() == 4 or (year.char_count() == 2 and not goes_on(text, end))
  if not is_year or has_fourth_group(text[..start], rest, sign) { return none }
  Token { kind: :date, text: "{day}.{month}.{plain_figure(year)}", start, end }
}

// Reads one or two digits that make a number from 1 to `highest`, and gives what follows them.
fn group_up_to(highest: Int, text: Str) -> (Int, Str)? {
  (group, rest) = unicode.split_prefix_where(text, is_digit)
  value = try plain_figure(group).to_int()
  if group.char_count() <= 2 and 1 <= value <= highest { (value, rest) } else { none }
}

fn is_same_sign(c: Char, sign: Char) -> Bool { c == sign or (is_hyphen(c) and is_hyphen(sign)) }

fn past_sign(text: Str, sign: Char) -> Str? {
  first = try first_char(text)
  if is_same_sign(first, sign) { text["{first}".size..] } else { none }
}

// Whether the digits before `at` only begin a figure, as in "12.5", "15,000" or "20k".
fn goes_on(text: Str, at: Int) -> Bool {
  (letters, _) = unicode.split_prefix_where(text[at..], unicode.is_letter)
  decimals_end(text, whole_end(text, at)) > at
    or number_words.letter_scale(plain_word(letters)) is not none
}

fn has_fourth_group(before: Str, after: Str, sign: Char) -> Bool {
  (earlier, signs) = unicode.split_suffix_where(before, c => is_same_sign(c, sign))
  (signs.char_count() == 1 and not unicode.split_suffix_where(earlier, is_digit).1.is_empty())
    or (past_sign(after, sign) is some(rest) and not leading_digits(rest).is_empty())
}

fn first_char(text: Str) -> Char? {
  for first in text.chars { return first }
  none
}

fn is_digit(c: Char) -> Bool { unicode.digit_value(c) is not none }

fn is_hyphen(c: Char) -> Bool { c is '-' | '\u{2010}' | '\u{2011}' }

pub fn begins_with_hyphen(text: Str) -> Bool { first_char(text) is some(c) and is_hyphen(c) }

// It takes a space after it, so the point in "Ksh.500" isn't one.
pub fn begins_with_full_stop(text: Str) -> Bool {
  rest = unicode.trim(text).strip_prefix(".") else return false
  first_char(rest) is some(c) and c.is_space()
}

fn is_space_in_line(c: Char) -> Bool { unicode.category(c) is :space_separator }

fn is_separator(c: Char) -> Bool { is_hyphen(c) or c.is_space() or is_space_in_line(c) }

fn leading_digits(text: Str) -> Str { unicode.split_prefix_where(text, is_digit).0 }

// The point in " .5" begins a figure, but the one in "Ksh.500" doesn't.
fn is_leading_point(text: Str, at: Int) -> Bool {
  rest = text[at..].strip_prefix(".") else return false
  not leading_digits(rest).is_empty() and not may_take_full_stop(text[..at])
}

fn may_take_full_stop(text: Str) -> Bool {
  (_, last_word) = unicode.split_suffix_where(
    text,
    c => unicode.is_word_char(c) or unicode.category(c) is :close_punctuation | :final_punctuation,
  )

  not last_word.is_empty() or ["%", ".", "/-", "/="].any(sign => text.ends_with(sign))
}

// A comma is part of a figure only if three digits follow it, as in "5,000" and not in "1,2".
fn begins_with_thousands(text: Str) -> Bool {
  text.strip_prefix(",") is some(rest) and leading_digits(rest).char_count() == 3
}

fn whole_end(text: Str, start: Int) -> Int {
  var end = start + leading_digits(text[start..]).size
  while begins_with_thousands(text[end..]) { end += 1 + leading_digits(text[end + 1..]).size }
  end
}

// This is `point` if no decimals begin there.
fn decimals_end(text: Str, point: Int) -> Int {
  decimals = leading_digits(text[point..].strip_prefix(".") else return point)
  if decimals.is_empty() { point } else { point + 1 + decimals.size }
}

fn plain_figure(written: Str) -> Text {
  var plain = ""
  for c in written.chars {
    if unicode.digit_value(c) is some(digit) { plain.add("{digit}") }
    if c == '.' { plain.add(".") }
  }

  plain
}

// An apostrophe stays inside its word, so that "can't" is never taken for "can".
fn word_end(text: Str, start: Int) -> Int {
  (word, _) =
    unicode.split_prefix_where(text[start..], c => unicode.is_letter(c) or is_apostrophe(c))
  start + unicode.trim_where(word, is_apostrophe).size
}

fn is_apostrophe(c: Char) -> Bool { c is '\'' | '’' }

fn plain_word(written: Str) -> Text {
  word = unicode.lower(written).replace("’", "'")
  word.strip_suffix("'s") else word
}
