// The styles and labels that both screens use.
import unicode
import extra/term_ui as ui
import extra/tui { Style }

pub const plain = Style {}
pub const strong = Style { bold: true }
pub const muted = Style { dim: true }
pub const broken = Style { color: :red }
pub const warning = Style { color: :yellow }

// A long path loses its start, since its end tells it from its neighbors.
pub fn path_label(path: Str, before: Str = "", style: Style = plain) {
  ui.with_size(height: :fixed(1), (columns, _) => {
    room = max(columns - unicode.display_width(before), 0)
    ui.label(before + unicode.truncate_start(path, room), style: style)
  })
}
