// An address as it's written in a page or a style sheet.
import ./flaw { Flaw }

// How a visitor gets to what an address names.
pub table Way | label: Str {
  click       | "click"
  // A frame or a redirect, which opens a page with no click.
  automatic   | "opens"
  // A picture, a style sheet, a script and so on.
  resource    | "loads"
}

// What a browser does with an address, given where it's written.
pub type Handling =
  | from_base
  | from_own_file  // whatever its <base> says
  | refused(Flaw)  // it's ignored, wherever it points

pub data Reference {
  address: Text,
  way: Way,
  line: Int,
  handling: Handling = :from_base,
  caption: Text = "",  // the words of an <a>, by which a visitor finds it
}
