// A phrase as it's saved. Its original is a row of its own, so that it can be kept private.
import ../share/topics { Topic }
import ./rendering { Signature }

pub type Term = Text
  where not it.is_blank() and it.char_count() <= 80, "Enter a term of up to 80 characters."

pub type Explanation = Text
  where not it.is_blank() and it.char_count() <= 1_000, "Explain it in up to 1,000 characters."

pub type RequiredWords = List<Text>
  where it.size <= 20 and it.all(word => word.char_count() <= 80),
    "Choose up to 20, each of up to 80 characters."

pub type Guidance = Text where it.char_count() <= 500, "Keep the note to 500 characters."

// Each explanation that a phrase is given has an edition of its own, which its renderings carry.
// `edition` is the one in use.
pub data Phrase {
  term: Term,
  topic: Topic,
  edition: Int = 1,
  is_retired: Bool = false,
  next_edition: Int? = none,  // of its next wording, if it has one
  dropped_edition: Int = 0,   // of the last one that was dropped
} where next_edition is none or (next_edition is some(next) and next > edition)

pub fn Phrase.has_edition(self, edition: Int) -> Bool {
  edition == @edition or edition == @next_edition
}

// The edition that translators work from.
pub fn Phrase.wanted_edition(self) -> Int { @next_edition else @edition }

pub fn Phrase.unused_edition(self) -> Int { max(@wanted_edition(), @dropped_edition) + 1 }

// A wording as it's saved, whether it's in use or next. A checker mustn't see it.
pub data Original {
  explanation: Explanation,
  required_words: RequiredWords = [],
  guidance: Guidance = "",
}

// A wording as an editor's page gets it and sends it. Stet won't send or accept a saved row, since
// a field that was added to it later would then reach the page, and could be set from there.
pub data Wording {
  explanation: Explanation,
  required_words: RequiredWords = [],
  guidance: Guidance = "",
}

pub fn Wording.new(saved: Original) -> Wording {
  Original { explanation, required_words, guidance } = saved
  Wording { explanation, required_words, guidance }
}

pub fn Wording.original(self) -> Original {
  Original { explanation: @explanation, required_words: @required_words, guidance: @guidance }
}

// What an editor did about a next wording, and the edition that it then had.
pub type Move = started | changed | dropped | put_into_use
pub data Milestone { move: Move, edition: Int, signed: Signature }
