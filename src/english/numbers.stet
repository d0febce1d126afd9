// Finds the numbers in English text, whether they're in figures or in words.
import unicode
import ./amounts { Amount }
import ./number_words { Decimals, after_comma, scale, word_at }
import ./tokens { Token }
import ./units

// `value` is the same however the number was written, so "5,000" and "five thousand" are both
// "5000". It's text so that no figure is too long for it. `start` and `end` are offsets in bytes.
pub data Number { value: Text, unit: Text?, start: Int, end: Int }

// Only an amount can be added to or multiplied. A date, "2/3" or "thousands" is `fixed`.
type Value = amount(Amount) | fixed(Text)

fn whole(count: Int) -> Value { :amount(Amount { whole: "{count}" }) }

fn below_one(decimals: Str) -> Value { :amount(amounts.with_point("0", decimals)) }

fn Value.text(take self) -> Text {
  match take self {
    :amount(amount) => amount.text()
    :fixed(text) => text
  }
}

// `length` is how many tokens it took. It has a `unit` only if those tokens say what they count.
data Reading { value: Value, unit: Text? = none, length: Int = 1 }

// A reading of the tokens from `start` up to `end`.
data Mention { value: Text, unit: Text?, start: Int, end: Int }

pub fn find(text: Str) -> List<Number> {
  parts = tokens.split_for_numbers(text)
  words = parts.map(it => it.text)
  var mentions = read_numbers(words, parts)
  give_units(edit mentions, words, parts, text)
  var found = List<Number>()
  for Mention { value, unit, start, end } in take mentions {
    number = Number { value, unit, start: parts[start].start, end: parts[end - 1].end }

    is_no_one = word_at(words, start - 1) == "no" and words[start..end] == ["one"]
    if not (is_no_one and means_nobody(text, number)) { found.push(number) }
  }

  found
}

// `words` has the text of each of the `parts`, here and below.
fn read_numbers(words: [Text], parts: [Token]) -> List<Mention> {
  var found = List<Mention>(), index = 0
  while index < words.size {
    Reading { value, unit, length } = read_number(words[index..], parts[index..]) else {
      // "At that point two cows die" has no decimal.
      index += if words[index..] is ["this" | "that" | "which", "point", ..] { 2 } else { 1 }
      continue
    }

    found.push(Mention { value: value.text(), unit, start: index, end: index + length })
    index += length
  }

  found
}

// A sign for shillings belongs to just one number. It outranks the word after that number, so
// "KSh 500 goat cover" isn't goats.
fn give_units(edit mentions: List<Mention>, words: [Text], parts: [Token], text: Str) {
  var taken: Int? = none  // where the last sign is that went with the number before it
  for index in 0..mentions.size {
    if mentions[index].unit is not none { continue }
    (start, end) = (mentions[index].start, mentions[index].end)
    mentions[index].unit = if units.sign_before(words, start, end) is some(sign) and sign != taken {
      "shillings"
    } else if units.sign_after(words, end) is some(sign) {
      leads_on = mentions.get(index + 1) is some(next)
        and next.unit is none
        and units.sign_before(words, next.start, next.end) == sign
        and not tokens.begins_with_full_stop(text[parts[sign].end..])
      if leads_on { continue }
      taken = sign
      "shillings"
    } else {
      units.at_start(words[end..])
    }
  }
}

// As in "no one pays" or "no one's goats", but not "no one year limit" or "no one-off fee".
fn means_nobody(text: Str, one: Number) -> Bool {
  is_possessive = one.end - one.start > "one".size
  is_possessive or (one.unit is none and not tokens.begins_with_hyphen(text[one.end..]))
}

fn begins_with(words: [Text], wanted: [Str]) -> Bool {
  for index, word in wanted {
    if word_at(words, index) != word { return false }
  }

  true
}

// Reads a number with what may follow it, as in "2 and a half million" or "half a million".
fn read_number(words: [Text], parts: [Token]) -> Reading? {
  // Neither is ever multiplied, or part of a fraction.
  if parts[0].kind is :telephone | :date { return Reading { value: :fixed(words[0]) } }

  // Nothing adds to an ordinal, so "the first hundred days" has two numbers.
  if number_words.ordinal(words) is some(ordinal) {
    return Reading { value: whole(ordinal.value), length: ordinal.length }
  }

  if period_count(words) is some(count) { return count }
  number = try (fraction(words, parts) else figure(words, parts) else spelled(words))
  if number.unit is none and number.value is :amount(amount) {
    if read_on(amount, words, number.length) is some(longer) { return longer }
  }

  number
}

// Takes in the fractional part and the scale that follow an amount of `length` words. This is none
// if it has neither.
fn read_on(amount: Amount, words: [Text], length: Int) -> Reading? {
  at = after_comma(words, length)
  if amount.is_whole() and fractional_part(words[at..]) is some(part) {
    (mixed, end) = (amounts.with_point(amount.whole, part.digits), at + part.length)
    return scaled(mixed, words, end) else Reading { value: :amount(mixed), length: end }
  }

  scaled(amount, words, if begins_with(words, ["half", "a"]) { at + 1 } else { at })
}

// Multiplies an amount by the word at `index`, if that's one such as "million".
fn scaled(amount: Amount, words: [Text], index: Int) -> Reading? {
  zeros = try scale(word_at(words, index))
  Reading { value: :amount(amount.shifted(zeros)), length: index + 1 }
}

// What a whole number may go on with, as in "2½" or "two point five".
fn fractional_part(words: [Text]) -> Decimals? {
  if period_count(words) is not none { return none }  // "KSh 500 ½ a year"
  match words {
    ["½", ..] => Decimals { digits: "5", length: 1 }
    ["and", "a", "half", ..] | ["1", "/", "2", ..] => Decimals { digits: "5", length: 3 }
    else => number_words.decimals(words)
  }
}

// As in "a month" or "half a year". The period itself is left, to be read as the unit.
fn period_count(words: [Text]) -> Reading? {
  if units.begins_one_period(words) { return Reading { value: whole(1) } }
  half_length = match words {
    ["half" | "½", ..] => 1
    ["a" | "one", "half", ..] => 2
    ["1", "/", "2", ..] => 3
    else => return none
  }

  if not units.begins_one_period(words[half_length..]) { return none }
  Reading { value: below_one("5"), length: half_length + 1 }
}

// As in "2,500", "2.5k" or "21st".
fn figure(words: [Text], parts: [Token]) -> Reading? {
  if parts[0].kind is not :figure { return none }
  (amount, ending) = (amounts.of_figure(words[0]), word_at(words, 1))
  if number_words.letter_scale(ending) is some(zeros)
      and parts[1].start == parts[0].end
      and not begins_with(words[1..], ["m", "pesa"]) {
    return Reading { value: :amount(amount.shifted(zeros)), length: 2 }
  }

  Reading {
    value: :amount(amount),
    length: if number_words.is_ordinal_ending(ending) { 2 } else { 1 },
  }
}

fn spelled(words: [Text]) -> Reading? {
  if other_number_word(words[0]) is some(number) { return number }
  if is_inexact(words[0]) { return Reading { value: :fixed(words[0]) } }
  if number_words.decimals(words) is some(part) {
    return Reading { value: below_one(part.digits), length: part.length }
  }

  number = try number_words.cardinal(words)
  Reading { value: whole(number.value), length: number.length }
}

// A word such as "thousands" or "thirds" isn't given a value, so it matches only itself.
fn is_inexact(word: Str) -> Bool {
  if word is "halves" | "dozens" | "fortnights" | "thousandth" | "millionth" { return true }
  singular = word.strip_suffix("s") else return false
  scale(singular) is not none or number_words.denominator(word) is not none
}

table other_number_word(word: Str) -> Reading? {
  "half" or "halved"                => Reading { value: below_one("5") }
  "quarter"                         => Reading { value: below_one("25") }
  "once"                            => Reading { value: whole(1), unit: "times" }
  "twice" or "double" or "doubled"  => Reading { value: whole(2), unit: "times" }
  "thrice" or "triple" or "tripled" => Reading { value: whole(3), unit: "times" }
  "dozen"                           => Reading { value: whole(12) }
  "fortnight"                       => Reading { value: whole(14), unit: "days" }
  else                              => none
}

// As in "½", "2/3", "a third" or "three quarters".
fn fraction(words: [Text], parts: [Token]) -> Reading? {
  (first, second, third) = (word_at(words, 0), word_at(words, 1), word_at(words, 2))
  if unicode.nfkc(first).cut_text("\u{2044}") is (above, some(below)) {
    return Reading { value: ratio(above, below), length: 1 }
  }

  if parts[0].kind is :figure and second == "/" and parts.get(2)?.kind is some(:figure) {
    return Reading { value: ratio(first, third), length: 3 }
  }

  divisor = try number_words.denominator(second)
  count = if first is "a" | "an" { 1 } else { (try number_words.cardinal(words[..1])).value }
  if count < divisor { Reading { value: ratio("{count}", "{divisor}"), length: 2 } } else { none }
}

fn ratio(above: Str, below: Str) -> Value {
  match (above, below) {
    ("1", "2") => below_one("5")
    ("1", "4") => below_one("25")
    ("3", "4") => below_one("75")
    else => :fixed("{above}/{below}")
  }
}
