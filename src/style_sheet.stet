// Finds the addresses in CSS: those of url(), @import and image-set().
import ./reference { Handling, Reference }

// `first_line` is the line of its file on which `css` begins.
pub fn references(css: Str, first_line: Int = 1) -> List<Reference> {
  var found = List<Reference>(), scanner = Scanner { css: css.bytes, line: first_line }
  var functions = List<Text>()  // the name before each bracket that's still open
  var previous_word = "", has_met_braces = false

  while scanner.skip_spaces_and_comments() is some(byte) {
    line = scanner.line
    var word = "", address: Text? = none, handling = Handling.from_base
    if byte is '"' | '\'' {
      text = scanner.read_string()
      is_in_image_set = functions.last() is some(name) and name.ends_with("image-set")
      if previous_word == "@import" or is_in_image_set { address = text }
    } else if scanner.accept('@') {
      word = "@" + scanner.read_while(is_word_byte).lower_ascii()
    } else if is_word_byte(byte) {
      word = scanner.read_while(is_word_byte).lower_ascii()
      if word == "url" and scanner.accept('(') { (address, handling) = scanner.read_url() }
    } else {
      scanner.advance()
      if byte == '(' { functions.push(previous_word) }
      if byte == ')' { _ = functions.pop() }
      if byte == '{' { has_met_braces = true }
    }

    if address is some(written) and names_a_file(written) {
      if previous_word == "@import" and has_met_braces { handling = :refused(:late_import) }
      found.push(Reference { address: written, way: :resource, line, handling })
    }

    previous_word = word
  }

  found
}

// An address such as #shadow means a part of whichever page uses the style.
fn names_a_file(address: Str) -> Bool { not address.is_blank() and not address.starts_with("#") }

fn is_word_byte(byte: u8) -> Bool {
  byte is 'a'..='z' | 'A'..='Z' | '0'..='9' | '-' | '_' | '\\' | 0x80..=0xff
}

type Scanner { css: [u8], line: Int, at: Size = 0 }

fn Scanner.peek(self) -> u8? { @css.get(@at) }

fn Scanner.advance(edit self) {
  byte = @peek() else return
  if byte == '\n' { @line += 1 }
  @at += 1
}

fn Scanner.accept(edit self, byte: u8) -> Bool {
  if @peek() != byte { return false }
  @advance()
  true
}

fn Scanner.is_at(self, text: Str) -> Bool { @css[@at..].starts_with(text) }

fn Scanner.skip_spaces(edit self) {
  while @peek() is some(byte) and byte.is_space() { @advance() }
}

// Returns the byte that it stops at.
fn Scanner.skip_spaces_and_comments(edit self) -> u8? {
  @skip_spaces()
  while @is_at("/*") {
    @at += 2
    while @peek() is not none and not @is_at("*/") { @advance() }
    if @is_at("*/") { @at += 2 }
    @skip_spaces()
  }

  @peek()
}

// Reads as long as `keeps` holds, and decodes escapes.
fn Scanner.read_while(edit self, keeps: fn(u8) -> Bool) -> Text {
  var text = List<u8>()
  while @peek() is some(byte) and keeps(byte) {
    @advance()
    if byte == '\\' { @read_escape(edit text) } else { text.push(byte) }
  }

  text.utf8_lossy()
}

// Reads what follows a backslash: up to six hex digits, a line break to ignore or one character.
fn Scanner.read_escape(edit self, edit text: List<u8>) {
  start = @at
  while @at - start < 6 and @peek()?.to_digit(16) is not none { @advance() }
  code = @css[start..@at].parse_digits(16)
  if code is some(number) { text.extend("{Char.of(u32(number)) else '\u{fffd}'}") }

  _ = @accept('\r')
  byte = @peek() else return
  if code is none or byte.is_space() { @advance() }
  if code is none and byte != '\n' { text.push(byte) }
}

// A string that isn't closed ends with its line.
fn Scanner.read_string(edit self) -> Text {
  quote = @peek() else panic("a string starts at a quote")
  @advance()
  text = @read_while(byte => byte != quote and byte != '\n')
  _ = @accept(quote)
  text
}

// Reads what follows "url(".
fn Scanner.read_url(edit self) -> (Text, Handling) {
  @skip_spaces()
  start = @at
  is_quoted = @peek() is some('"' | '\'')
  address = if is_quoted { @read_string() } else { @read_while(needs_no_quotes) }
  @skip_spaces()
  if @accept(')') or is_quoted or @peek() is none { return (address, :from_base) }

  _ = @read_while(byte => byte != ')')
  written = @css[start..@at].trim().utf8_lossy()
  _ = @accept(')')
  (written, :refused(:unquoted))
}

fn needs_no_quotes(byte: u8) -> Bool { byte is not 0..=' ' | '"' | '\'' | '(' | ')' | 0x7f }
