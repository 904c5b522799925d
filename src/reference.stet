// An address as it's written in a page or a style sheet.
import ./flaw { Flaw }

// How a visitor gets to what an address names.
pub table Way | label: Str {
  click       | "click"
  // A frame or a redirect, which opens a page with no click.
  automatic   | "opens"
  // A picture, a style sheet, a script and so on.
  resource    | "loads"
}

pub data Reference {
  address: Text,
  way: Way,
  line: Int,
  uses_base: Bool = true,     // If not, it's resolved from its own file, whatever the <base> says.
  why_ignored: Flaw? = none,  // Browsers ignore some addresses, wherever they point.
  caption: Text = "",         // the words of an <a>, by which a visitor finds it
}
