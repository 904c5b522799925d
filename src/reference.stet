// An address as it's written in a page or a style sheet.

// How a visitor gets to what an address names.
pub table Way | label: Str {
  click       | "click"
  // A frame or a redirect, which opens a page with no click.
  automatic   | "opens"
  // A picture, a style sheet, a script and so on.
  resource    | "loads"
}

pub data Reference {
  address: Text,
  way: Way,
  line: Int,
  caption: Text = "",  // the words of an <a>, by which a visitor finds it
}
