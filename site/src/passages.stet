// Draws the English texts, with their numbers and required words marked.
import ../../src/comparison { ChangedUnit, Comparison, Flags }
import ../../src/marking { Mark, Piece }

pub view MarkedText(pieces: List<Piece>) {
  <p class="passage">
    for index, piece in pieces key index {
      if piece.mark is :plain {
        "{piece.text}"
      } else {
        <mark class="mark-{piece.mark.name}" data-tip={meaning(piece.mark)}>{piece.text}</mark>
      }
    }
  </p>
}

table meaning(mark: Mark) -> Literal? {
  :plain or :kept => none
  :changed        => "Counts something else"
  :missing        => "Didn't come back"
  :added          => "Added on the way back"
}

pub view OriginalCard(
  marked: List<Piece>,
  guidance: Str,
  title: Str = "The original",
  is_wanted: Bool = true,
) {
  <article class="card stack original">
    <h2 class="eyebrow">{title}</h2>
    <MarkedText pieces={marked}/>
    if is_wanted and marked.any(piece => piece.mark is :kept) {
      <small class="muted">"The marked numbers and words have to come back."</small>
    }
    if not guidance.is_blank() {
      <p class="note"><strong>"For translators: "</strong>{guidance}</p>
    }
  </article>
}

pub view InUseCard(words: Str, language: Str, children: view()) {
  <article class="card stack in-use">
    <h2 class="eyebrow">"In use in {language}"</h2>
    <p class="passage" dir="auto" translate="no">{words}</p>
    children()
  </article>
}

pub view SideBySide(compared: Comparison) {
  <div class="pair">
    <article class="card stack there">
      <h3 class="eyebrow">"What the editor wrote"</h3>
      <MarkedText pieces={compared.original}/>
    </article>
    <article class="card stack back">
      <h3 class="eyebrow">"What came back"</h3>
      <MarkedText pieces={compared.back}/>
    </article>
  </div>
  if compared.flag_count == 0 {
    <p class="alert success">
      "Nothing is flagged. That covers the numbers and required words, but not the meaning."
    </p>
  } else {
    <FlagList flags={compared.flags}/>
  }
}

view FlagList(flags: Flags) {
  <ul class="flags" aria-label="Flags">
    for index, number in flags.missing_numbers key index {
      <li>"Number missing: " <mark class="mark-missing">{readable(number)}</mark></li>
    }
    for index, number in flags.added_numbers key index {
      <li>"Number added: " <mark class="mark-added">{readable(number)}</mark></li>
    }
    for index, it in flags.changed_units key index {
      <li>"Unit changed: " <mark class="mark-changed">{described(it)}</mark></li>
    }
    for index, word in flags.missing_words key index {
      <li>"Word missing: " <mark class="mark-missing">{word}</mark></li>
    }
  </ul>
}

fn described(change: ChangedUnit) -> Text {
  sent = change.sent else "with no known unit"
  returned = change.returned else "no known unit"
  "{change.value} {sent} → {returned}"
}

// A number of four digits gets no comma, since it may be a year. Nor does one that begins with 0,
// which may be a telephone number.
fn readable(number: Str) -> Text {
  if number.starts_with("0") { return number }
  if number.to_int() is some(whole) and whole >= 10_000 { whole.with_commas() } else { number }
}

expect ["14000", "2027", "1/3"].map(number => readable(number)) == ["14,000", "2027", "1/3"]

test "a flag shows every digit, and only an amount gets commas" (n: u64) {
  code = each("0", "00") + "{n}"
  expect readable(code) == code and readable("{n}").replace(",", "") == "{n}"
}
