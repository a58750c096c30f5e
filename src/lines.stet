// What the text formats share: lines of words, comments, and mistakes that say where they are.

pub data Mistake { message: Text }

// Refuses a word, and says what should have been in its place.
pub fn expected(what: Str, word: [u8]) -> Mistake {
  Mistake { message: "expected {what}, but found '{word.utf8_lossy()}'" }
}

// Passes on the words of each line that has any. A word that begins with # starts a comment, so a
// sharp doesn't.
pub fn each_line(text: [u8], handle: fn([[u8]]) fails Mistake) fails Mistake {
  body = text.strip_prefix("\u{feff}") else text
  for index, line in body.lines() {
    words = line.words().list()
    count = words.find_where(word => word.starts_with("#")) else words.size
    if count == 0 { continue }
    handle(words[..count]) catch e { fail Mistake { message: "line {index + 1}: {e.message}" } }
  }
}
