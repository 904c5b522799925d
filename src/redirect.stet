// Reads the content of a <meta http-equiv="refresh">.
import ./reference { Reference }

const delay_bytes = ascii_set("0123456789.")

// Returns none if it names no address, as when it only reloads the page.
pub fn reference_in(content: Str, line: Int) -> Reference? {
  trimmed = content.trim()
  delay_size = trimmed.skip(0, delay_bytes)
  if delay_size > 0 {
    return Reference { address: try followed_address(trimmed[delay_size..]), way: :automatic, line }
  }

  meant = try ignored_address(trimmed)
  if meant.is_blank() { return none }
  Reference { address: meant, way: :automatic, line, why_ignored: :no_delay }
}

// Where a browser goes, given what follows the delay, as in "; url='next.html'" or ", next.html".
fn followed_address(after_delay: Str) -> Str? {
  var rest = after_delay.trim().trim_prefix(";").trim_prefix(",").trim()
  if rest.cut('=') is (key, some(value)) and key.trim().equals_no_case_ascii("url") {
    rest = value.trim()
  }

  if rest.is_empty() { none } else { without_quotes(rest) }
}

// With no delay a browser goes nowhere, so this only guesses what the author meant. That's what
// follows the first url=, whatever comes before it, as in "soon; url=next.html".
fn ignored_address(content: Str) -> Str? {
  var rest = content
  while rest.cut('=') is (before, some(value)) {
    if before.trim().lower_ascii().ends_with("url") { return without_quotes(value.trim()) }
    rest = value
  }

  none
}

fn without_quotes(text: Str) -> Str {
  if text.strip_prefix("'") is some(quoted) { return quoted.cut('\'').0 }
  if text.strip_prefix("\"") is some(quoted) { return quoted.cut('"').0 }
  text
}
