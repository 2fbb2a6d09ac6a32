// The notebook's text, in which a line never breaks between a figure and its unit.

const unit_words: List<Text> = ["m", "cm", "km", "per", "count", "counts", "degrees"]

data Piece { text: Text, is_figure: Bool }

pub view Prose(text: Str) {
  <span>
    for i, piece in pieces(text) key i {
      if i > 0 { " " }
      if piece.is_figure { <span class="figure">{piece.text}</span> } else { {piece.text} }
    }
  </span>
}

// These are the text's words, except that a figure and its unit are one piece.
fn pieces(text: Str) -> List<Piece> {
  var found = List<Piece>()
  for word in text.split(' ') {
    is_unit = unit_words.has(word.replace(",", "").replace(".", ""))
    if is_unit
        and found.last() is some(last)
        and (last.is_figure or last.text.bytes.last() is some('0'..='9')) {
      found[found.size - 1] = Piece { text: "{last.text} {word}", is_figure: true }
    } else {
      found.push(Piece { text: word, is_figure: false })
    }
  }

  found
}

expect pieces("2 more counts in 1,000.50 m, at 11,274 counts per km.")
    .filter(piece => piece.is_figure)
    .map(piece => piece.text)
  == ["1,000.50 m,", "11,274 counts per km."]

test "no text is lost or moved" (text: Text) {
  expect pieces(text).map(piece => piece.text).join(" ") == text
}
