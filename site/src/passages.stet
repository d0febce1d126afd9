// Draws the English texts, with their numbers and required words marked.
import ../../src/marking { Mark, Piece }

pub view MarkedText(pieces: List<Piece>) {
  <p class="passage">
    for index, piece in pieces key index {
      if piece.mark is :plain {
        "{piece.text}"
      } else {
        <mark class="mark-{piece.mark.name}" title={meaning(piece.mark)}>{piece.text}</mark>
      }
    }
  </p>
}

table meaning(mark: Mark) -> Str? {
  :plain or :kept => none
  :changed        => "Counts something else"
  :missing        => "Didn't come back"
  :added          => "Added on the way back"
}

pub view OriginalCard(marked: List<Piece>, guidance: Str) {
  <article class="card stack original">
    <h2 class="eyebrow">"The original"</h2>
    <MarkedText pieces={marked}/>
    if marked.any(piece => piece.mark is :kept) {
      <small class="muted">"The marked numbers and words have to come back."</small>
    }
    if not guidance.is_blank() {
      <p class="note"><strong>"For translators: "</strong>{guidance}</p>
    }
  </article>
}
