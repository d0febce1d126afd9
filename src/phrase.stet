// A phrase as it's saved. Its original is a row of its own, so that it can be kept private.
import ../share/topics { Topic }

pub type Term = Text
  where not it.is_blank() and it.char_count() <= 80, "Enter a term of up to 80 characters."

pub type Explanation = Text
  where not it.is_blank() and it.char_count() <= 1_000, "Explain it in up to 1,000 characters."

pub type RequiredWords = List<Text>
  where it.size <= 20 and it.all(word => word.char_count() <= 80),
    "Choose up to 20, each of up to 80 characters."

pub type Guidance = Text where it.char_count() <= 500, "Keep the note to 500 characters."

// `edition` goes up each time that the explanation is changed.
pub data Phrase { term: Term, topic: Topic, edition: Int = 1, is_retired: Bool = false }

// What a checker mustn't see.
pub data Original {
  explanation: Explanation,
  required_words: RequiredWords = [],
  guidance: Guidance = "",
}
