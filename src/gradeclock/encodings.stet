// Turns a log's bytes into text.

// Windows-1252 is Latin-1, apart from the bytes 0x80 to 0x9f. As on Windows, the five that it
// leaves undefined are control characters, so that names that differ in a file never become the
// same.
const from_0x80: List<Char> =
  "€\u{81}‚ƒ„…†‡ˆ‰Š‹Œ\u{8d}Ž\u{8f}\u{90}‘’“”•–—˜™š›œ\u{9d}žŸ".char_list()

fn from_windows_1252(bytes: [u8]) -> Text {
  var text = ""
  for byte in bytes {
    text.push_char(if byte is 0x80..=0x9f { from_0x80[byte - 0x80] } else { Char(byte) })
  }

  text
}

// A log that isn't all valid UTF-8 is taken to be Windows-1252, which a spreadsheet on Windows
// saves.
pub fn decode_log(bytes: [u8]) -> Text {
  if bytes.utf8() is some(text) { text } else { from_windows_1252(bytes) }
}
