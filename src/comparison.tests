// Writes each marked piece as in "[missing: 30]".
fn drawn(pieces: [Piece]) -> Text {
  pieces.map(it => if it.mark is :plain { it.text } else { "[{it.mark.name}: {it.text}]" }).join("")
}

expect flags("Wait 30 days, and pay 5,000.", ["pay"], "Pay five thousand after thirty days.")
  == Flags {}

test "a number that changes is both missing and added" {
  compared = compare("No payout for 30 days.", ["payout", "days"], "No money for thirteen days.")
  expect compared.flags
    == Flags { missing_numbers: ["30"], added_numbers: ["13"], missing_words: ["payout"] }
  expect compared.flag_count == 3
  expect drawn(compared.original) == "No [missing: payout] for [missing: 30] [kept: days]."
  expect drawn(compared.back) == "No money for [added: thirteen] [kept: days]."
}

test "a number that's said twice has to come back twice" {
  compared = compare("5 goats and 5 cows", [], "goats and five cattle")
  expect compared.flags == Flags { missing_numbers: ["5"] }
  expect drawn(compared.original) == "[missing: 5] goats and [kept: 5] cows"
}

test "numbers that come back counting something else are flagged" {
  compared = compare("1 cow is 10 goats", [], "ten cows are one goat")
  expect compared.flags == Flags {
    changed_units: [
      ChangedUnit { value: "1", sent: "cattle", returned: "goats" },
      ChangedUnit { value: "10", sent: "goats", returned: "cattle" },
    ],
  }

  expect drawn(compared.back) == "[changed: ten] cows are [changed: one] goat"
  expect flags("30 days", [], "30 whole days") == Flags {}
  expect flags("30 days", [], "30 nights") == Flags { changed_units: [change("30", "days", none)] }
  expect flags("30 nights", [], "30 days") == Flags { changed_units: [change("30", none, "days")] }
  expect flags("30 nights", [], "30 moons") == Flags {}
}

test "two known units pair off before one that isn't known" {
  expect flags("5 nights or 5 days", [], "5 weeks")
    == Flags { missing_numbers: ["5"], changed_units: [change("5", "days", "weeks")] }
}

test "a number that's kept doesn't cover up the missing words around it" {
  expect drawn(compare("after 30 days", ["after 30 days"], "before 30 days").original)
    == "[missing: after 30 days]"
}

test "the marked numbers are the flagged ones" (sent: List<u8>, returned: List<u8>) {
  (original, back) = (sent.map(n => "{n % 4}"), returned.map(n => "{n % 4}"))
  compared = compare(original.join("; "), [], back.join("; "))
  var missing = List<Text>(), added = copy back
  for value in original {
    if added.find(value) is some(index) { _ = added.remove(index) } else { missing.push(value) }
  }

  expect compared.flags.missing_numbers.sorted() == missing.sorted()
  expect compared.flags.added_numbers.sorted() == added.sorted()
  expect compared.original.filter(it => it.mark is :missing).map(it => it.text) == missing
  expect compared.back.filter(it => it.mark is :added).map(it => it.text) == added
}

test "marking leaves both texts whole" (original: Text, word: Text, back: Text) {
  compared = compare(original, [word], back)
  expect compared.original.map(it => it.text).join("") == original
  expect compared.back.map(it => it.text).join("") == back
}

test "the longest texts can be compared, even if they're all numbers" {
  compared = compare("1 ".repeat(499) + "1%", [], "1%".repeat(1_500))
  expect compared.flags == Flags {
    added_numbers: List.filled(1_000, "1"),
    changed_units: List.filled(499, change("1", none, "percent")),
  }
}

fn change(value: Str, sent: Text?, returned: Text?) -> ChangedUnit {
  ChangedUnit { value, sent, returned }
}

test "a unit is known in the ways that explanations write it" {
  expect flags(
    "You bear 10% of the loss. Report it within 7 working days.",
    [],
    "You bear KSh 10 of the loss. Report it within 7 weeks.",
  ) == Flags { changed_units: [change("10", "percent", "shillings"), change("7", "days", "weeks")] }

  expect flags("You pay 10 per cent.", [], "You pay 10/=.")
    == Flags { changed_units: [change("10", "percent", "shillings")] }
}

test "a unit is found past a closing bracket or \"head of\"" {
  expect flags("Wait thirty (30) days.", [], "Wait thirty (30) months.")
    == Flags { changed_units: [change("30", "days", "months")] }
  expect flags("Insure 5 cows in Zone 2.", [], "In Zone 2, insure five head of cattle.") == Flags {}
}

test "\"KSh\" after an amount belongs to that amount" {
  expect flags(
    "Pay 500 KSh. 30 days later, cover starts.",
    [],
    "Pay 500 KSh. 30 months later, cover starts.",
  ) == Flags { changed_units: [change("30", "days", "months")] }
  expect flags("You bear 10% of the loss.", [], "You bear 10 KSh of the loss.")
    == Flags { changed_units: [change("10", "percent", "shillings")] }
  expect flags("In 2027 KSh 500 a month is due.", [], "Pay 500 KSh a month in 2027.") == Flags {}
}

test "each mention of a number has to keep its unit" {
  compared = compare(
    "Wait 30 days, then claim within 30 days.",
    [],
    "Wait 30 days, then claim within 30 months.",
  )

  expect compared.flags == Flags { changed_units: [change("30", "days", "months")] }
  expect drawn(compared.original) == "Wait [kept: 30] days, then claim within [changed: 30] days."
  expect drawn(compared.back) == "Wait [kept: 30] days, then claim within [changed: 30] months."
}

type Mentions = List<u8> where it.size <= 8

// With so few values and units, mentions often repeat. The app doesn't know "nights".
fn mention(choice: u8) -> Text {
  "{choice % 2} {["days", "months", "goats", "nights"][choice / 2 % 4]}"
}

// Gives each number that has this mark, with the word after it.
fn marked_as(pieces: [Piece], mark: marking.Mark) -> List<Text> {
  var found = List<Text>()
  for index, piece in pieces {
    if piece.mark == mark { found.push("{piece.text} {pieces[index + 1].text.trim()}") }
  }

  found.sorted()
}

test "each flag has a mention of its own, which is the one that's marked" (
  sent: Mentions,
  returned: Mentions,
) {
  Comparison { original, back, flags: found, .. } =
    compare(sent.map(mention).join(" "), [], returned.map(mention).join(" "))
  changes = found.changed_units
  expect marked_as(original, :changed)
    == changes.map(it => "{it.value} {it.sent else "nights"}").sorted()
  expect marked_as(back, :changed)
    == changes.map(it => "{it.value} {it.returned else "nights"}").sorted()
  expect marked_as(original, :missing).size == found.missing_numbers.size
  expect marked_as(back, :added).size == found.added_numbers.size

  expect marked_as(original, :kept) == marked_as(back, :kept)
  expect (found.count() == 0) == (sent.map(mention).sorted() == returned.map(mention).sorted())
}

test "\"a month\" is one month" {
  original = "Cover starts after a month."
  compared = compare(original, [], "Cover starts when you pay.")
  expect compared.flags == Flags { missing_numbers: ["1"] }
  expect drawn(compared.original) == "Cover starts after [missing: a] month."
  expect flags(original, [], "Cover starts after a week.")
    == Flags { changed_units: [change("1", "months", "weeks")] }
  expect flags("Cover lasts one year.", [], "Cover lasts a year.") == Flags {}
  expect flags("Half a year", [], "half a month")
    == Flags { changed_units: [change("0.5", "years", "months")] }
  expect flags("Pay KSh 500 a year.", [], "Pay KSh 500 every year.")
    == Flags { missing_numbers: ["1"] }
}

test "\"once\" doesn't stand in for a month, or a fortnight for 14 of anything" {
  expect flags("Cover starts one month after you pay.", [], "Cover starts once you pay.")
    == Flags { changed_units: [change("1", "months", "times")] }
  expect flags("You may claim twice.", [], "You may claim for two years.")
    == Flags { changed_units: [change("2", "times", "years")] }
  expect flags("Report it within a fortnight.", [], "Report it within 14 months.")
    == Flags { changed_units: [change("14", "days", "months")] }
}

test "the \"one\" of \"no one-month wait\" is a number" {
  expect flags("There is no one-month wait.", [], "There is no wait.")
    == Flags { missing_numbers: ["1"] }
  expect flags("There is no limit.", [], "There is no one year limit.")
    == Flags { added_numbers: ["1"] }
}

test "a decimal point isn't lost, in words or after a quotation mark" {
  expect flags("You pay 5%.", [], each("You pay point five percent.", "You pay “.5%”."))
    == Flags { missing_numbers: ["5"], added_numbers: ["0.5"] }
  expect flags("You pay two point five percent.", [], "You pay five point two percent.")
    == Flags { missing_numbers: ["2.5"], added_numbers: ["5.2"] }
}

test "a number with a fractional part is one number" {
  expect flags("You pay 2.5%.", [], "You pay two point five percent.") == Flags {}
  expect flags("Wait 2½ months.", [], "Wait two and a half months.") == Flags {}
}

test "a telephone number can't lose a digit" {
  expect flags("Call 0722 000 123.", [], "Call 0722 00 123.")
    == Flags { missing_numbers: ["0722000123"], added_numbers: ["0722", "00", "123"] }
}

test "a telephone number can't be shuffled, but can be grouped another way" {
  expect flags("Call 0722 000 123.", [], "Call 0722 123 000.")
    == Flags { missing_numbers: ["0722000123"], added_numbers: ["0722123000"] }
  expect flags("Call 0722 000 123.", [], "Call 0722000123.") == Flags {}
  expect flags("Call 0722 000 123 24 hours a day.", [], "Call 0722.000.123, 24 hours a day.")
    == Flags {}
}

test "a required word may still be one group of a telephone number" {
  expect flags("Call 0722 000 123.", ["0722"], "Call 0722-000-123.") == Flags {}
}

test "a date that changes is flagged whole" {
  (sent, returned, missing, added) = each(
    ("15.10.2027", "15.1.2027", "15.10.2027", "15.1.2027"),
    ("15.10.27", "15.1.27", "15.10.27", "15.1.27"),
    ("05-10-2027", "10-05-2027", "5.10.2027", "10.5.2027"),
    ("15/10/2027", "15/10/2028", "15.10.2027", "15.10.2028"),
  )

  compared = compare("Sales close on {sent}.", [], "Sales close on {returned}.")
  expect compared.flags == Flags { missing_numbers: [missing], added_numbers: [added] }
  expect drawn(compared.original) == "Sales close on [missing: {sent}]."
  expect drawn(compared.back) == "Sales close on [added: {returned}]."
}

test "a date doesn't match one with a shorter year, or with its month in words" {
  original = "Sales close on 15.10.2027."
  expect flags(original, [], "Sales close on 15.10.27.")
    == Flags { missing_numbers: ["15.10.2027"], added_numbers: ["15.10.27"] }
  expect flags(original, [], "Sales close on 15 October 2027.")
    == Flags { missing_numbers: ["15.10.2027"], added_numbers: ["15", "2027"] }
}

data WrittenDate { day: u8, month: u8, year: u8, sign: u8, has_zeros: (Bool, Bool) }

// With so few of each, two dates often differ only by a zero, or in their order.
fn WrittenDate.meaning(self) -> (Int, Int, Str) {
  years = ["01", "10", "27", "2010", "2027"]
  ([1, 2, 10, 11, 12, 20, 31][@day % 7], [1, 2, 10, 11, 12][@month % 5], years[@year % 5])
}

fn WrittenDate.text(self) -> Text {
  (day, month, year) = @meaning()
  groups: List<Text> = [
    day.zero_pad(if @has_zeros.0 { 2 } else { 1 }),
    month.zero_pad(if @has_zeros.1 { 2 } else { 1 }),
    year,
  ]

  groups.join([".", "/", "-", "\u{2011}"][@sign % 4])
}

test "a date is flagged just when it comes back as another" (sent: WrittenDate, form: WrittenDate) {
  for choice in 0..7 * 5 * 5 {
    returned = WrittenDate { ..form, day: u8(choice / 25), month: u8(choice / 5), year: u8(choice) }
    found = flags("Pay by {sent.text()}.", [], "Pay by {returned.text()}.")
    count = if sent.meaning() == returned.meaning() { 0 } else { 1 }
    expect (found.missing_numbers.size, found.added_numbers.size) == (count, count)
    expect found.changed_units.is_empty()
  }
}

test "a date may come back with other signs, and other figures aren't dates" {
  for (sent, returned) in [
    ("15.10.2027", "15/10/2027"),
    ("31/01/2027", "31-1-2027"),
    ("KSh 4.50", "KSh 4.5"),
    ("2 1/2 months", "two and a half months"),
    ("0722.000.123", "0722 000 123"),
  ] {
    expect flags(sent, [], returned) == Flags {}
  }

  expect flags("30/60/90 days", [], "30/60/90 months")
    == Flags { changed_units: [change("90", "days", "months")] }
}

test "the M of M-Pesa isn't a million" {
  expect flags(
    "Pay KSh 500 by M-Pesa. The fund holds KSh 3m.",
    [],
    "Make a KSh 500 M-Pesa payment. The fund holds three million shillings.",
  ) == Flags {}
}

test "a comma after \"thousand\" doesn't cut a number in two" {
  expect flags(
    "Pay KES 2,500 within 7 working days. Cover lasts one year.",
    [],
    "Pay two thousand, five hundred shillings within seven days. Cover lasts a year.",
  ) == Flags {}

  expect flags(
    "Pay 2,000, 5,000 or 9,000.",
    [],
    "Pay two thousand, five thousand or nine thousand.",
  ) == Flags {}
}

test "a required calf may come back as calves" {
  expect flags("A calf isn't covered.", ["calf"], "Calves aren't covered.") == Flags {}
}

// Some of these begin or end with another, which mustn't count as it.
table Word | singular: Str | plural: Str {
  pay      | "pay"         | "pays"
  payout   | "payout"      | "payouts"
  out      | "out"         | "outs"
  policy   | "policy"      | "policies"
  loss     | "loss"        | "losses"
}

data Written { word: Word, is_plural: Bool, is_upper: Bool, has_hyphen: Bool }
type Wanted = List<Written> where 1 <= it.size <= 2

fn written_out(words: [Written]) -> Text {
  var text = ""
  for it in words {
    form = if it.is_plural { it.word.plural } else { it.word.singular }
    if text != "" {
      text.add(if it.has_hyphen { "-" } else { " " })
    }

    text.add(if it.is_upper { form.upper_ascii() } else { Text(form) })
  }

  text
}

fn has_run(words: [Word], run: [Word]) -> Bool {
  for start in 0..=words.size - run.size {
    if words[start..start + run.size] == run { return true }
  }

  false
}

test "required words are flagged and marked just when they don't come back" (
  wanted: Wanted,
  returned: List<Written>,
) {
  required = written_out(wanted)
  compared = compare("Then {required}.", [required], written_out(returned))
  is_back = has_run(returned.map(it => it.word), wanted.map(it => it.word))
  expect compared.flags == if is_back { Flags {} } else { Flags { missing_words: [required] } }
  expect drawn(compared.original)
    == "Then [{if is_back { "kept" } else { "missing" }}: {required}]."
  expect compared.back.any(it => it.mark is :kept) == is_back
}

// Each is a singular and its plural. The last few only look like another's form.
const forms: [Str] = [
  "calf calves", "hoof hooves", "life lives", "wife wives", "thief thieves", "ox oxen", "man men",
  "woman women", "herdsman herdsmen", "child children", "person people", "foot feet",
  "tooth teeth", "buffalo buffaloes", "camel camels", "day days", "levy levies", "tax taxes",
  "relief reliefs", "relieve relieves", "safe safes", "save saves",
]

test "a required word matches its own singular and plural, and no other word's" {
  for pair in forms {
    for other in forms {
      for wanted in pair.words() {
        for back in other.words() {
          expect flags(wanted, [Text(wanted)], back).missing_words.is_empty() == (pair == other)
        }
      }
    }
  }
}
