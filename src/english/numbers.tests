fn values(text: Str) -> List<Text> { find(text).map(number => number.value) }

// Writes each number as in "30 days", or as in "30" if it has no unit.
fn quantities(text: Str) -> List<Text> {
  find(text).map(it => if it.unit is some(unit) { "{it.value} {unit}" } else { it.value })
}

test "figures are read however they're punctuated" {
  expect values("KSh5,000, Ksh.500 or 500/=") == ["5000", "500", "500"]
  expect values("2.50%, .5, 007, 0 and 100.0.") == ["2.5", "0.5", "007", "0", "100"]
  expect values("07.50, 00.0, 0k, 05k, the 01st") == ["7.5", "0", "0", "05000", "01"]
  expect values("days 1,2 and 5-10") == ["1", "2", "5", "10"]
  expect values("1.5 million, 2.5k or 3m") == ["1500000", "2500", "3000000"]
  expect values("5bn") == ["5000000000"]
  expect values("9".repeat(60)) == ["9".repeat(60)]
}

test "numbers in words are read too" {
  expect values("A hundred and twenty-one goats") == ["121"]
  expect values("fifteen hundred, or a thousand and one") == ["1500", "1001"]
  expect values("the 21st, or the twenty-first") == ["21", "21"]
  expect values("once or twice in a fortnight") == ["1", "2", "14"]
  expect values("thousands of cattle") == ["thousands"]
}

test "fractions" {
  expect values("2 thirds, or five quarters, halved") == ["2", "thirds", "5", "quarters", "0.5"]
  expect values("half, ½, 1/2 or one half") == ["0.5", "0.5", "0.5", "0.5"]
  expect values("a third, two thirds, 2/3 or three quarters") == ["1/3", "2/3", "2/3", "0.75"]
  expect values("two and a half months, half a million") == ["2.5", "500000"]
}

test "numbers that are next to each other stay apart" {
  expect values("between two hundred and five hundred") == ["200", "500"]
  expect values("between two thousand and five thousand") == ["2000", "5000"]
  expect values("two hundred, five") == ["200", "5"]
  expect values("twenty, one two") == ["20", "1", "2"]
  expect values("the first hundred days") == ["1", "100"]
}

expect values("No one often tends someone's money").is_empty()
expect values("").is_empty()
expect find("é twenty-one days") == [Number { value: "21", unit: "days", start: 3, end: 13 }]
expect find("two thousand, days later") == [Number { value: "2000", unit: none, start: 0, end: 12 }]

// This is written from the other direction, and shares no table with the reader.
fn spell(n: Int) -> Text {
  small = "zero one two three four five six seven eight nine ten eleven twelve thirteen fourteen fifteen sixteen seventeen eighteen nineteen"
  tens = "- - twenty thirty forty fifty sixty seventy eighty ninety"
  for (size, name) in [
    (1_000_000_000, "billion"), (1_000_000, "million"), (1_000, "thousand"), (100, "hundred"),
  ] {
    if n < size { continue }
    head = "{spell(n / size)} {name}"
    rest = n % size
    return if rest == 0 {
      head
    } else if rest < 100 {
      "{head} and {spell(rest)}"
    } else {
      "{head} {spell(rest)}"
    }
  }

  if n < 20 { return small.words().list()[n] }
  if n % 10 == 0 { tens.words().list()[n / 10] } else { "{spell(n - n % 10)}-{spell(n % 10)}" }
}

test "a number is the same in words as in figures" (drawn: u32) {
  n = Int(drawn)
  expect values("Pay {spell(n)} shillings, or KSh {n.with_commas()}.") == ["{n}", "{n}"]
}

test "a number with decimals is the same in words as in figures" (whole: u32, drawn: u16) {
  decimals: Text = "{each("", "0")}{drawn}"
  spelled_decimals = decimals.bytes.map(digit => spell(digit - '0')).join(" ")
  for after in ["", " percent", " million shillings"] {
    expect quantities("{spell(whole)} point {spelled_decimals}{after}")
      == quantities("{whole}.{decimals}{after}")
    expect quantities("KSh point {spelled_decimals}{after}")
      == quantities("KSh 0.{decimals}{after}")
  }
}

test "a number and a half is the same however it's written" (whole: u32) {
  for half in ["½", " ½", " 1/2", "-1/2", " and a half", " point five", " point fifty"] {
    for after in [" months", "%", " million shillings"] {
      expect quantities("{whole}{half}{after}") == quantities("{whole}.5{after}")
    }
  }
}

test "a point begins a figure unless it's the full stop of what's before it" (drawn: u16) {
  for before in ["", " ", "\u{a0}", "\n", "(", "[", "“", "‘", "\"", "-", "–", "=", ":", "~"] {
    expect values("{before}.{drawn}") == values("0.{drawn}")
  }

  for before in ["Ksh", "café", "%", "/-", "/=", ")", "”", ".."] {
    expect values("{before}.{drawn}") == ["{drawn}"]
  }
}

expect values("At that point two cows die. See point 5, once ½ is paid") == ["2", "5", "1", "0.5"]
expect values("nought point oh five, or two point twenty-five") == ["0.05", "2.25"]

// Puts a comma after each word that may have one inside a number.
fn with_pauses(text: Str) -> Text {
  text.replace("thousand", "thousand,").replace("illion", "illion,")
}

test "a number in words is the same with commas as without" (high: u8, low: u32) {
  n = Int(high) * 1_000_000_000 + low
  expect values(with_pauses(spell(n))) == ["{n}"]
}

test "such a comma neither ends a number nor joins two" (choices: List<u8>) {
  words = [
    "two", "twenty", "hundred", "thousand", "million", "billion", "and", "and a half", "5", "first",
  ]
  text = choices.map(choice => words[choice % words.size]).join(" ")
  expect values(with_pauses(text)) == values(text)
}

test "a letter multiplies a figure just when it touches it" (drawn: u16) {
  n = Int(drawn)
  for (letter, size) in [
    ("k", 1_000), ("K", 1_000), ("m", 1_000_000), ("M", 1_000_000), ("bn", 1_000_000_000),
  ] {
    expect values("{n}{letter} M-Pesa") == ["{n * size}"]
    for gap in [" ", "-", "\n", "\u{a0}"] { expect values("{n}{gap}{letter}") == ["{n}"] }
  }

  for name in ["M-Pesa", "M-PESA", "m-pesa", "M Pesa", "MPesa"] {
    expect values("{n}{name} or {n} {name}") == ["{n}", "{n}"]
  }
}

test "a whole figure keeps every one of its digits" (choices: List<u8>) {
  digits = each("0", "00", "7") + choices.map(choice => "{choice % 10}").join("")
  makes_telephone = digits.size == 5 and digits.starts_with("0")
  expect values("Call {digits}, or {digits} {digits}-{digits}.")
    == if makes_telephone { [digits, digits + digits, digits] } else { List.filled(4, digits) }
}

// Each of the last nine digits is drawn with what goes before it, which is often nothing.
fn telephone_number(drawn: [(u8, u8)]) -> (Text, Text) {
  joints = ["", "", "", "", " ", "\u{a0}", "-", "\u{2011}", "."]
  var digits = "0", written = "0"
  for (digit, joint) in drawn {
    if digits.size >= 3 { written.add(joints[joint % joints.size]) }
    digits.add("{digit % 10}")
    written.add("{digit % 10}")
  }

  (digits, written)
}

// Short groups can happen to make a date, which is then read as one.
fn has_date(text: Str) -> Bool {
  plain = text.replace("\u{2011}", "-")
  ['.', '-'].any(
    sign => unicode.split_where(plain, c => not c.is_digit() and c != sign).any(run => {
      [day, month, year] =
        unicode.split_where(run, c => c == sign).filter(it => it != "") else return false
      day.size <= 2
        and month.size <= 2
        and year.size is 2 | 4
        and day.to_int() is some(1..=31)
        and month.to_int() is some(1..=12)
    })
  )
}

test "a telephone number is its ten digits, however they're grouped and whatever is beside them" (
  drawn: [(u8, u8); 9],
) {
  (digits, written) = telephone_number(drawn)
  for before in ["", "Tel.", "(", "Zone 2 ", "24/", "{written} ", "{written}.", "{written} / "] {
    for after in ["", ".", " 24 hours", "-24", "/4", ", 500", " and a half", " ½", " million"] {
      if has_date(before + written + after) { continue }
      expect values(before + written + after) == values(before) + [digits] + values(after)
    }
  }

  if has_date(written) { return }
  expect find("Call {written}.")
    == [Number { value: digits, unit: none, start: 5, end: 5 + written.size }]
}

test "other groups of figures stay apart" {
  text = each(
    "0722 000 12",
    "0722 000 1234",
    "7220 000 123",
    "07 22 00 01 23",
    "08 01 2027 10",
    "0722  000 123",
    "0722 - 000 123",
    "0722, 000 123",
    "0722. 000 123",
    "0722\n000 123",
  )

  groups = unicode.split_where(text, c => not c.is_digit()).filter(it => it != "")
  expect values(text) == groups.map(it => Text(it))
}

expect values("020 123 456 1,000 or 0.0123456789") == ["020", "123", "456", "1000", "0.0123456789"]

test "a date is one number, whatever is beside it" (day: u8, month: u8, year: u16) {
  digits = each(2, 4)
  value = "{day % 31 + 1}.{month % 12 + 1}.{(Int(year) % 10.pow(digits)).zero_pad(digits)}"
  for (sign, other) in [(".", "-"), ("/", "-"), ("-", "/")] {
    written = value.replace(".", sign)
    for before in [
      "",
      "on.",
      "(",
      "Zone 2 ",
      "007 ",
      "two ",
      "1 / ",
      "1{other}",
      "{written}{other}",
    ] {
      for after in ["", ".", sign, "’s", " 24", "{other}24", " / 4", ", 500", " ½", " and a half"] {
        expect values(before + written + after) == values(before) + [value] + values(after)
      }
    }

    expect find("By {written}.") == [Number { value, unit: none, start: 3, end: 3 + written.size }]
  }
}

test "groups that don't make a date are read as figures and fractions" {
  for (text, read) in [
    ("0.10.2027", "0.1 2027"),
    ("32/10/2027", "32/10 2027"),
    ("015-10-27", "015 10 27"),
    ("15-0-2027", "15 0 2027"),
    ("10/13/2027", "10/13 2027"),
    ("15-010-27", "15 010 27"),
    ("15-10-7", "15 10 7"),
    ("15-10-027", "15 10 027"),
    ("15-10-20277", "15 10 20277"),
    ("2027-10-15", "2027 10 15"),
    ("15.10/2027", "15.10/2027"),
    ("15/10-2027", "15/10 2027"),
    ("15 - 10 - 2027", "15 10 2027"),
    ("15. 10. 2027", "15 10 2027"),
    ("15--10--2027", "15 10 2027"),
    ("1-5-10-20", "1 5 10 20"),
    ("1/5/10/2027", "1/5 10/2027"),
    ("10.10.10.10", "10.1 10.1"),
    ("15.10.2027.1", "15.1 2027.1"),
    ("5-10-12.5", "5 10 12.5"),
    ("5-10-15,000", "5 10 15000"),
    ("5-10-20k", "5 10 20000"),
    ("0722-10-11-12", "0722101112"),
  ] {
    expect values(text).join(" ") == read
  }
}

expect values("08-01-2027 10, 0722 10-11-12") == ["8.1.2027", "10", "0722", "10.11.12"]

// A list of choices can look like a date.
expect quantities("3/6/12 months, or KSh 5/10/20") == ["3.6.12 months", "5.10.20 shillings"]
expect values("15/10/2027,500 or 15/10/2027.5") == ["15.10.2027", "500", "15.10.2027", "5"]
expect values("2 1/2/27, ١٥/١٠/٢٠٢٧ million") == ["2", "1.2.27", "15.10.2027", "1000000"]

const periods: [Str] = ["hour", "day", "week", "month", "season", "year"]

// What may stand between a number and its unit.
const gaps: [Str] = [
  " ", "-", " working ", " business ", " Calendar ", " full ", " whole ", " full working ",
]

const signs: [Str] = ["KSh", "KShs", "KES", "Sh", "Shs", "ksh", "KSHS", "Kes", "SH", "shs"]

// Each way to write a unit, with "#" for the number, and the unit that it means.
fn unit_forms() -> List<(Text, Text)> {
  var forms: List<(Text, Text)> = [("#%", "percent")]
  for sign in signs {
    for gap in ["", " ", ".", ". "] { forms.push(("{sign}{gap}#", "shillings")) }
    for end in [".", ".\n", ",", " each"] { forms.push(("# {sign}{end}", "shillings")) }
  }

  for form in ["#/=", "#/-", "# /=", "# /-", "KSh #/-"] { forms.push((form, "shillings")) }
  for gap in gaps {
    for name in ["percent", "per cent", "Per-Cent"] { forms.push(("#{gap}{name}", "percent")) }
    for name in ["cow", "cows", "cattle"] { forms.push(("#{gap}{name}", "cattle")) }
    forms.extend([("#{gap}bob", "shillings"), ("#{gap}sheep", "sheep")])
    for name in periods + ["time", "shilling", "camel", "goat"] {
      forms.extend([("#{gap}{name}", "{name}s"), ("#{gap}{name}s", "{name}s")])
    }
  }

  forms
}

test "a unit is read however it's written, whatever is beside it" (n: u16, other: u16) {
  forms = unit_forms()
  (other_form, other_unit) = forms[other % forms.size]
  neighbor = other_form.replace("#", "7")
  for (form, unit) in forms {
    expect quantities("{neighbor} {form.replace("#", Int(n).with_commas())} {neighbor}")
      == ["7 {other_unit}", "{n} {unit}", "7 {other_unit}"]
  }
}

test "a sign between two numbers belongs to just one of them" (n: u16, choice: u8) {
  sign = signs[choice % signs.size]
  amount: Text = "{n}{each("", " ")}{sign}"
  for (next, value) in [("7", "7"), ("seven", "7"), ("a million", "1000000"), ("7 goat", "7")] {
    for gap in [" ", "\u{a0}", "."] {
      expect quantities("in {amount}{gap}{next}") == ["{n}", "{value} shillings"]
    }

    for stop in [". ", ".\n", ".\u{a0}"] {
      text = "{amount}{stop}{next}"
      expect quantities(text) == ["{n} shillings"] + quantities(next)
      expect quantities("5 {sign}. {text}") == ["5 shillings"] + quantities(text)

      // Neither of these needs the sign.
      expect quantities("KSh {text}") == ["{n} shillings", "{value} shillings"]
      expect quantities("once {sign}{stop}{next}") == ["1 times", "{value} shillings"]
    }
  }

  for next in ["", "a month", "half a year", "a full season", "twice", "a fortnight"] {
    expect quantities("{amount} {next}") == ["{n} shillings"] + quantities(next)
  }
}

test "a closing bracket or \"head of\" hides no unit" (n: u16) {
  for (form, unit) in unit_forms() {
    after = form.strip_prefix("#") else continue
    for number in ["(#)", "[#]", "([#] )", "# head of ", "# Head-of ", "(#) head of "] {
      expect quantities(number.replace("#", "{n}") + after) == ["{n} {unit}"]
    }
  }
}

expect quantities("5 head, 6 of your goats, 7 (days), 8 head goats") == ["5", "6", "7", "8"]
expect quantities("(a) Day or night, or a head of year").is_empty()
expect quantities("KSh five hundred, or KSh 500 goat cover") == ["500 shillings", "500 shillings"]
expect quantities("KSh a thousand, or in KSh a 30-day fee") == ["1000 shillings", "30 days"]
expect quantities("5 fish. 6 KSh, 7 working") == ["5", "6 shillings", "7"]

test "a number is the same after \"no\", unless the two mean nobody" (drawn: u32) {
  number = each("one", "One", "one and a half", "one third", "one hundred and one", spell(drawn))
  for (form, _) in unit_forms() + [("#-off fee", "")] {
    if not form.starts_with("#") { continue }
    text = form.replace("#", number)
    expect quantities("no {text}") == quantities(text)
  }

  expect values(each("No one pays", "to no-one.", "No one’s cattle", "no one - ever")).is_empty()
}

test "a word that says what it counts is the same as its long form, whatever is beside it" {
  (word, long_form) = each(
    ("Once", "1 time"),
    ("twice", "two times"),
    ("double", "2 times"),
    ("doubled", "2 times"),
    ("thrice", "three times"),
    ("triple", "3 times"),
    ("tripled", "3 times"),
    ("a fortnight", "14 days"),
  )

  expect find(long_form)[0].unit is not none
  for before in ["", "within", "500 KSh", "KSh 500"] {
    for after in ["", "you pay", "cattle die", "a year", "7 goats"] {
      expect quantities("{before} {word} {after}")
        == quantities(before) + quantities(long_form) + quantities(after)
    }
  }
}

test "a period with an article is the same as it is in figures, wherever it stands" {
  (words, figure) = each(
    ("a", "1"),
    ("An", "1"),
    ("Half a", "0.5"),
    ("half-an", "0.5"),
    ("a half a", "0.5"),
    ("½ a", "0.5"),
    ("1/2 a", "0.5"),
  )
  before = each("", "after", "twice", "halved", "KSh 0.50", "500/-", "500 KSh", "two thousand")
  for period in periods {
    for gap in gaps {
      expect quantities("{before} {words}{gap}{period}")
        == quantities(before) + ["{figure} {period}s"]
    }
  }
}

expect quantities("one half a year, or two and a half a year") == ["0.5 years", "2.5", "1 years"]
expect quantities("a month's wait, or a 30-day one") == ["1 months", "30 days", "1"]
expect quantities("a cow, a shilling, a monthly fee, a full payout, plan A").is_empty()

const vocabulary: [Str] = [
  "a", "and", "half", "one", "twenty", "third", "hundred", "thousand", "billion", "thousands", "7",
  "0.50", "1,000", "/", ".", ",", "½", "k", "no", "days", "/-", "KSh", "full", "year", "point",
  "that", "1/2", "-", "1.2.27",
]

test "no digit is passed over, whatever is around it" (choices: List<u8>) {
  text = choices.map(choice => vocabulary[choice % vocabulary.size]).join(each(" ", ""))
  found = find(text)
  for offset, byte in text.bytes {
    if byte.is_digit() {
      expect found.count(number => number.start <= offset < number.end) == 1
    }
  }
}

test "any text can be read" (text: Text) {
  expect find(text).all(number => not text[number.start..number.end].is_empty())
}
