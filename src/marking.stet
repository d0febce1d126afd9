// Cuts a text into pieces for the page to highlight.

// Where two overlap, the one that's later in this list wins, so a flag is never covered up.
pub type Mark = plain | kept | changed | missing | added

// `start` and `end` are offsets in bytes.
pub data Highlight { start: Int, end: Int, mark: Mark }
pub data Piece { text: Text, mark: Mark }

pub fn pieces(text: Str, highlights: [Highlight]) -> List<Piece> {
  var marks = List.filled(text.size, Mark.plain)
  for highlight in highlights.sorted_by(it => Int(it.mark)) {
    marks[highlight.start..highlight.end].fill(highlight.mark)
  }

  var found = List<Piece>(), start = 0
  for end in 1..=text.size {
    if end < text.size and marks[end] == marks[start] { continue }
    found.push(Piece { text: text[start..end], mark: marks[start] })
    start = end
  }

  found
}
