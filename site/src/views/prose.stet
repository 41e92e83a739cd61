// Text in which no line breaks between a number and its unit. Its spaces stay plain ones, so that
// it can be searched and copied.
pub view Prose(text: Str) {
  for index, piece in pieces(text) key index {
    if piece.is_amount { <span class="amount">{piece.text}</span> } else { {piece.text} }
  }
}

const units: List<Text> = ["g", "g/kg", "h", "mm"]

data Piece { text: Text, is_amount: Bool = false }

// An amount takes along any comma or full stop that follows it.
fn pieces(text: Str) -> List<Piece> {
  words = text.split(' ').list()
  var found = List<Piece>(), plain = "", at = 0
  while at < words.size {
    if at > 0 { plain.add(" ") }
    if words.get(at + 1) is some(next) and is_amount(words[at], next) {
      found.push(Piece { text: replace(edit plain, "") })
      found.push(Piece { text: "{words[at]} {next}", is_amount: true })
      at += 2
    } else {
      plain.add(words[at])
      at += 1
    }
  }

  found + [Piece { text: plain }]
}

fn is_amount(word: Str, next: Str) -> Bool {
  word.bytes.last() is some('0'..='9') and units.has(next.cut(',').0.cut('.').0)
}
