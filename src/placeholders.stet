// The syntax that patterns and templates share: text with placeholders in braces.
import error

// What's wrong with a pattern or a template, in words for its author.
pub data Mistake { message: error.Sentence }

pub type Piece = text(Text) | placeholder(Text)

pub spec fn braced(name: [u8]) -> [u8] { ['{'] + name + ['}'] }

// How a piece is written in its source.
pub spec fn Piece.spelling(self) -> [u8] {
  match self {
    :text(text) => text
    :placeholder(inside) => braced(inside)
  }
}

// Returns the pieces in order, without the braces. No :text is empty.
pub fn scan(source: Str) -> List<Piece> {
  claim if succeeds { result.flat_map(piece => piece.spelling()) == source }

  var pieces = List<Piece>(), rest = source
  loop {
    invariant pieces.flat_map(piece => piece.spelling()) + rest == source

    (text, after_open) = rest.cut('{')
    if text.has('}') {
      fail Mistake { message: "has a closing brace that was never opened" }
    }

    if not text.is_empty() { pieces.push(:text(text)) }

    (inside, after_close) = (after_open else return pieces).cut('}')
    rest = after_close else fail Mistake { message: "has a brace that is never closed" }
    pieces.push(:placeholder(inside))
  }
}
