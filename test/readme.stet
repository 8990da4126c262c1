// Reads README.md's figures, for the scripts that hold them to what the built server does.
const contents: [u8] = embed "../README.md"
const digits = ascii_set("0123456789")

// The number that follows these words.
pub fn figure_after(words: Str) -> Int {
  text = contents.utf8_lossy().words().list().join(" ")
  rest = text.cut_text(words).1 else panic("README.md doesn't say \"{words}\"")
  rest[..rest.skip(0, digits)].to_int() else panic("no number follows \"{words}\"")
}
