// Saves cards in the current folder.
import io
import ./cards { Card }

pub fn name(number: Int) -> Text { "maypole-{number}.txt" }

// Saves the card with the lowest free number, and returns that. Returns none if it can't be saved.
pub fn save(card: Card) -> Int? {
  // What's written opens as this card.
  claim before io.save_new(_, text, _) { cards.parse(text) == card }

  text = try card.file_text()
  var number = 1
  while not (save_if_free("./{name(number)}", text) catch _ { return none }) { number += 1 }
  number
}

// Returns false if the name is taken.
fn save_if_free(path: Path, text: Str) -> Bool {
  if io.exists(path) { return false }
  io.save_new(path, text) catch e {
    // Another program got there first.
    if e.reason is :exists { return false }

    // If only the folder's sync failed, the whole card is there, and so it counts as saved.
    if io.read(path) != text.bytes { fail e }
  }

  true
}
