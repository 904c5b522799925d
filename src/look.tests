// What a real label shows.
fn label_of(text: Str) -> Text {
  var session = ui.Session.new((200, 1))
  session.render((edit provider) => with ui.View = edit provider { ui.label(text) }).text()
}

test "each control character is written as a label shows it" {
  for code in 0..0x110000 {
    if Char.of(u32(code)) is some(char) and char.is_unsafe_to_print() {
      expect as_in_label("a{char}b") == label_of("a{char}b")
    }
  }
}

table Piece | text: Str {
  letter    | "a"
  wide      | "資"
  accent    | "e\u{301}"
  space     | " "
  tab       | "\t"
  newline   | "\n"
  direction | "\u{202e}"
}

test "tabs line up as they do in a label" (pieces: List<Piece>) {
  text = pieces.first_items(20).map(piece => piece.text).join("") + "."
  expect as_in_label(text) == label_of(text)
}
