// Works out what a number counts, from the words on either side of it.
import unicode
import ./number_words { scale, word_at }

// Where the sign for shillings is that leads into the number at `words[start..end]`. The "a" of
// "500 KSh a month" is only a number because of its period, so it's no amount.
pub fn sign_before(words: [Text], start: Int, end: Int) -> Int? {
  if begins_one_period(words[end - 1..]) { return none }
  has_article = word_at(words, start - 1) == "a" and scale(words[start]) is not none  // "a million"
  last = if has_article { start - 2 } else { start - 1 }
  at = if word_at(words, last) == "." { last - 1 } else { last }
  if is_shilling_sign(word_at(words, at)) { at } else { none }
}

// Where the sign for shillings is that follows the number that ends at `end`.
pub fn sign_after(words: [Text], end: Int) -> Int? {
  at = words.size - past_gap(words[end..]).size
  if is_shilling_sign(word_at(words, at)) { at } else { none }
}

fn is_shilling_sign(word: Str) -> Bool { word is "ksh" | "kshs" | "kes" | "sh" | "shs" }

// As in "an hour" or "a full year".
pub fn begins_one_period(words: [Text]) -> Bool {
  word_at(words, 0) is "a" | "an"
    and word_at(past_qualifiers(words[1..]), 0) is "hour" | "day" | "week" | "month" | "season"
      | "year"
}

// The unit that these words name, if they follow a number.
pub fn at_start(words: [Text]) -> Text? {
  match past_gap(words) {
    ["/", "=", ..] | ["/-", ..] => "shillings"
    ["per", "cent", ..] => "percent"
    [word, ..] => named(word)
    [] => none
  }
}

// Passes over all that may stand between a number and its unit, as in "(5) head of cattle".
fn past_gap(words: [Text]) -> [Text] {
  var rest = words
  loop {
    rest = past_qualifiers(rest)
    match rest {
      ["head", "of", ..] => rest = rest[2..]
      [sign, ..] if is_closing_bracket(sign) => rest = rest[1..]
      else => return rest
    }
  }
}

fn is_closing_bracket(word: Str) -> Bool {
  unicode.trim_where(word, c => unicode.category(c) is :close_punctuation).is_empty()
}

// These words make no difference to a unit, so "7 full working days" is 7 days.
fn past_qualifiers(words: [Text]) -> [Text] {
  first = words.find_where(it => it is not "working" | "business" | "calendar" | "full" | "whole")
  words[(first else words.size)..]
}

// The things that an explanation of livestock cover is likely to count.
table named(word: Str) -> Text? {
  "hour" or "hours"                  => "hours"
  "day" or "days"                    => "days"
  "week" or "weeks"                  => "weeks"
  "month" or "months"                => "months"
  "season" or "seasons"              => "seasons"
  "year" or "years"                  => "years"
  "time" or "times"                  => "times"
  "%" or "percent"                   => "percent"
  "shilling" or "shillings" or "bob" => "shillings"
  "cow" or "cows" or "cattle"        => "cattle"
  "camel" or "camels"                => "camels"
  "goat" or "goats"                  => "goats"
  "sheep"                            => "sheep"
  else                               => none
}
