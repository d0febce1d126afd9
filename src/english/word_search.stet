// Finds a required word, or a run of them, in a text.
import ./tokens

// These are offsets in bytes.
pub data Span { start: Int, end: Int }

// Only whole words match. Capitals, hyphens and a plural make no difference.
pub fn find(text: Str, wanted: Str) -> List<Span> {
  (parts, wanted_parts) = (tokens.split(text), tokens.split(wanted))
  var found = List<Span>()
  if wanted_parts.is_empty() { return found }
  for first in 0..=parts.size - wanted_parts.size {
    run = parts[first..first + wanted_parts.size]
    if are_same_words(run, wanted_parts) {
      found.push(Span { start: run[0].start, end: run[run.size - 1].end })
    }
  }

  found
}

fn are_same_words(run: [tokens.Token], wanted: [tokens.Token]) -> Bool {
  for index, token in run {
    if not is_same_word(token.text, wanted[index].text) { return false }
  }

  true
}

pub fn is_same_word(word: Str, other: Str) -> Bool {
  word == other or is_plural_of(word, other) or is_plural_of(other, word)
}

fn is_plural_of(word: Str, singular: Str) -> Bool {
  word == regular_plural(singular)
    or irregular_plural(singular) == word
    or (singular.strip_suffix("man") is some(stem) and word.strip_suffix("men") == stem)
}

table irregular_plural(word: Str) -> Str? {
  "calf"    => "calves"
  "hoof"    => "hooves"
  "life"    => "lives"
  "wife"    => "wives"
  "thief"   => "thieves"
  "ox"      => "oxen"
  "buffalo" => "buffaloes"
  "child"   => "children"
  "person"  => "people"
  "foot"    => "feet"
  "tooth"   => "teeth"
  else      => none
}

// A short word has none, or "a" would match "as".
fn regular_plural(word: Str) -> Text {
  if word.size < 3 { return word }
  if ["s", "x", "z", "ch", "sh"].any(ending => word.ends_with(ending)) { return "{word}es" }
  if word.strip_suffix("y") is some(stem) and not "aeiou".has(stem[stem.size - 1]) {
    return "{stem}ies"
  }

  "{word}s"
}

expect find("Two Waiting-Periods.", "waiting period") == [Span { start: 4, end: 19 }]
expect find("policies, a policy, the policy's end", "policy").size == 3
expect find("a loss of days", each("losses", "day")).size == 1
expect find("nothing in the notes", "not").is_empty()
expect find("you can't, you cannot", "can").is_empty()
expect find("waiting. Period", "waiting period").is_empty()
expect find("grass", each("", "-", "green grass")).is_empty()
