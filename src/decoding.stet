// Turns the bytes of a page or a style sheet into text, as a browser does.
import extra/mime
import ./tokens { Syntax }

pub fn page_text(contents: [u8], syntax: Syntax) -> Text {
  content_type = if syntax is :xhtml { "application/xhtml+xml" } else { "text/html" }
  text_of(contents, content_type)
}

pub fn style_sheet_text(contents: [u8]) -> Text {
  content_type = css_charset(contents).map(label => "text/css; charset={label}") else "text/css"
  text_of(contents, content_type)
}

// Each line ends with LF, however it ended in the file.
fn text_of(contents: [u8], content_type: Str) -> Text {
  mime.decode_web_page_lossy(contents, content_type).replace("\r\n", "\n").replace("\r", "\n")
}

// Browsers only obey an @charset that comes first, and is spelled just so.
fn css_charset(contents: [u8]) -> Str? {
  (written, after) = (try contents.strip_prefix(`@charset "`)).cut('"')
  if not (try after).starts_with(";") { return none }

  // A file that can say so in ASCII isn't UTF-16.
  label = try written.utf8()
  if label.lower_ascii().starts_with("utf-16") { "utf-8" } else { label }
}
