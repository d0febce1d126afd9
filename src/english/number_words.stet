// Reads numbers that are spelled out. Each function is given the words from some point on, and
// reads the number that they begin with.

// `length` is how many words it took.
pub data Spelled { value: Int, length: Int }
pub data Decimals { digits: Text, length: Int }

const cardinals: [Str] = [
  "zero", "one", "two", "three", "four", "five", "six", "seven", "eight", "nine", "ten", "eleven",
  "twelve", "thirteen", "fourteen", "fifteen", "sixteen", "seventeen", "eighteen", "nineteen",
  "twenty", "thirty", "forty", "fifty", "sixty", "seventy", "eighty", "ninety",
]

const ordinals: [Str] = [
  "zeroth", "first", "second", "third", "fourth", "fifth", "sixth", "seventh", "eighth", "ninth",
  "tenth", "eleventh", "twelfth", "thirteenth", "fourteenth", "fifteenth", "sixteenth",
  "seventeenth", "eighteenth", "nineteenth", "twentieth", "thirtieth", "fortieth", "fiftieth",
  "sixtieth", "seventieth", "eightieth", "ninetieth", "hundredth",
]

// Both lists go up in ones as far as twenty, and then in tens.
fn value_in(names: [Str], word: Str) -> Int? {
  index = try names.find(word)
  if index <= 20 { index } else { (index - 18) * 10 }
}

// How many zeros the word adds to the number before it.
pub table scale(word: Str) -> Int? {
  "hundred"  => 2
  "thousand" => 3
  "million"  => 6
  "billion"  => 9
  else       => none
}

// The same for the letters that may end a figure, as in "5k".
pub table letter_scale(letters: Str) -> Int? {
  "k"  => 3
  "m"  => 6
  "bn" => 9
  else => none
}

// As in "21st".
pub fn is_ordinal_ending(letters: Str) -> Bool { letters is "st" | "nd" | "rd" | "th" }

// This is "" past the end.
pub fn word_at(words: [Text], index: Int) -> Str { words.get(index) else "" }

// As in "first" or "twenty-first".
pub fn ordinal(words: [Text]) -> Spelled? { below_hundred(words, ordinals) }

// What "third" or "quarters" divides by.
pub fn denominator(word: Str) -> Int? {
  singular = word.strip_suffix("s") else word
  if singular == "half" { return 2 }
  if singular == "quarter" { return 4 }
  value = try value_in(ordinals, singular)
  if value >= 3 { value } else { none }
}

// As in "two thousand five hundred and one". Each scale has to be smaller than the last, so
// "between two thousand and five thousand" has two numbers.
pub fn cardinal(words: [Text]) -> Spelled? {
  var total = Spelled { value: 0, length: 0 }, last_zeros = Int.max_value(), start = 0
  while below_thousand(words[start..]) is some(group) {
    end = start + group.length
    zeros = scale(word_at(words, end))
      else return Spelled { value: total.value + group.value, length: end }
    if zeros >= last_zeros { break }
    total = Spelled { value: total.value + group.value * 10.pow(zeros), length: end + 1 }
    last_zeros = zeros
    start = after_and(words, after_comma(words, total.length))
  }

  if total.length > 0 { total } else { none }
}

// As in "point five", "point oh five" or "point twenty-five".
pub fn decimals(words: [Text]) -> Decimals? {
  if word_at(words, 0) != "point" { return none }
  var digits = "", length = 1
  while decimal_group(words[length..]) is some(group) {
    digits.add("{group.value}")
    length += group.length
  }

  if digits.is_empty() { none } else { Decimals { digits, length } }
}

fn decimal_group(words: [Text]) -> Spelled? {
  if word_at(words, 0) is "oh" | "nought" { return Spelled { value: 0, length: 1 } }
  below_hundred(words, cardinals)
}

fn below_thousand(words: [Text]) -> Spelled? {
  first = try multiplier(words)
  if word_at(words, first.length) != "hundred" { return first }
  hundreds = Spelled { value: first.value * 100, length: first.length + 1 }
  start = after_and(words, hundreds.length)
  rest = below_hundred(words[start..], cardinals) else return hundreds
  if word_at(words, start + rest.length) == "hundred" { return hundreds }
  Spelled { value: hundreds.value + rest.value, length: start + rest.length }
}

// A scale with no number before it, as in "a hundred", has an unspoken "one".
fn multiplier(words: [Text]) -> Spelled? {
  if scale(word_at(words, 0)) is not none { return Spelled { value: 1, length: 0 } }
  below_hundred(words, cardinals)
}

// `last_names` has the words that the number may end with.
fn below_hundred(words: [Text], last_names: [Str]) -> Spelled? {
  tens = value_in(cardinals, word_at(words, 0)) else 0
  if tens >= 20 and value_in(last_names, word_at(words, 1)) is some(ones) and 1 <= ones <= 9 {
    return Spelled { value: tens + ones, length: 2 }
  }

  Spelled { value: try value_in(last_names, word_at(words, 0)), length: 1 }
}

fn after_and(words: [Text], index: Int) -> Int {
  if word_at(words, index) == "and" { index + 1 } else { index }
}

// A comma after one of these words doesn't end a number, as in "two thousand, five hundred".
pub fn after_comma(words: [Text], index: Int) -> Int {
  follows_scale = word_at(words, index - 1) is "thousand" | "million" | "billion"
  if follows_scale and word_at(words, index) == "," { index + 1 } else { index }
}
