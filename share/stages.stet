// How far the rendering in the works has come. It's `approved` if there's just one in use.
// `step` is the one that it's waiting at, out of translating, checking and review, and `tone` is
// its badge's class.
pub table Stage | label: Str                  | step: Int | tone: Literal {
  untranslated  | "To translate"              | 0         | "neutral"
  returned      | "Returned"                  | 0         | "danger"
  outdated      | "English changed"           | 0         | "danger"
  next_wanted   | "Next wording to translate" | 0         | "danger"
  in_check      | "With checkers"             | 1         | "in-check"
  in_review     | "With editors"              | 2         | "warning"
  ready         | "Ready"                     | 3         | "ready"
  approved      | "In use"                    | 3         | "success"
}

pub fn Stage.needs_translator(self) -> Bool { @step == 0 }

// Where a phrase stands in one language.
pub data Status { is_in_use: Bool, stage: Stage }
