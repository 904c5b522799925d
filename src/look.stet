// The styles and labels that both screens use.
import unicode
import extra/term_ui as ui
import extra/tui { Style }

pub const plain = Style {}
pub const strong = Style { bold: true }
pub const muted = Style { dim: true }
pub const broken = Style { color: :red }
pub const warning = Style { color: :yellow }

pub fn path_label(path: Str, before: Str = "") {
  fitted_label(plain, columns => with_end_of(before, as_drawn(path), columns))
}

// `text_for` is given the number of columns that the label has.
pub fn fitted_label(style: Style, text_for: fn(Size) -> Text) {
  ui.with_size(height: :fixed(1), (columns, _) => ui.label(text_for(columns), style: style))
}

// A long path loses its start, since its end tells it from its neighbors.
pub fn with_end_of(before: Str, path: Str, columns: Int) -> Text {
  before + unicode.truncate_start(path, max(columns - unicode.display_width(before), 0))
}

// A control character is drawn as a ?, so it has to be measured and cut as one.
pub fn as_drawn(text: Str) -> Text {
  var drawn = ""
  for char in text.chars {
    drawn.push_char(if char.is_unsafe_to_print() { '?' } else { char })
  }

  drawn
}

const tab_columns = 8

// What `ui.label` shows for `text`, given all the room that it needs.
pub fn as_in_label(text: Str) -> Text {
  var shown = "", column = 0
  for at, piece in text.split('\t').list() {
    gap = if at == 0 { 0 } else { tab_columns - column % tab_columns }
    drawn = as_drawn(unicode.split_where(piece, sets_direction).join(""))
    shown += " ".repeat(gap) + drawn
    column += gap + unicode.display_width(drawn)
  }

  shown
}

fn sets_direction(char: Char) -> Bool {
  char is '\u{61c}' | '\u{200e}' | '\u{200f}' | '\u{202a}'..='\u{202e}' | '\u{2066}'..='\u{2069}'
}
