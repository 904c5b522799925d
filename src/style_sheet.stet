// Finds the addresses in CSS: those of url(), @import and image-set(). One in a @namespace or in
// a condition fetches nothing, and is left out.
import ./flaw { Flaw }
import ./reference { Reference }

// `first_line` is the line of its file on which `css` begins.
pub fn references(css: Str, first_line: Int = 1) -> List<Reference> {
  var found = List<Reference>(), scanner = Scanner { css: css.bytes, line: first_line }
  var functions = List<Text>()  // the name before each bracket that's still open
  var previous_word = "", is_in_import = false, has_met_braces = false

  while scanner.skip_spaces_and_comments() is not none {
    line = scanner.line
    var word = "", address: Text? = none, why_ignored: Flaw? = none
    match scanner.read_token() {
      :string(text) => {
        is_in_image_set = functions.last() is some(name) and name.ends_with("image-set")
        if previous_word == "@import" or is_in_image_set { address = text }
      }
      :url(text) => address = text
      :bad_url(text) => (address, why_ignored) = (text, :unquoted)
      :word("@namespace" | "@supports") => scanner.skip_prelude()
      :word("supports") if is_in_import and scanner.is_at("(") => scanner.skip_prelude()
      :word(name) => {
        word = name
        if name == "@import" { is_in_import = true }
      }
      :mark(byte) => {
        if byte == '(' { functions.push(previous_word) }
        if byte == ')' { _ = functions.pop() }
        if byte == '{' { has_met_braces = true }
        if byte is ';' | '{' | '}' { is_in_import = false }
      }
    }

    if address is some(written) and names_a_file(written) {
      if is_in_import and has_met_braces { why_ignored = :late_import }
      found.push(Reference { address: written, way: :resource, line, why_ignored })
    }

    previous_word = word
  }

  found
}

// An address such as #shadow means a part of whichever page uses the style.
fn names_a_file(address: Str) -> Bool { not address.is_blank() and not address.starts_with("#") }

fn is_word_byte(byte: u8) -> Bool {
  byte is 'a'..='z' | 'A'..='Z' | '0'..='9' | '-' | '_' | '\\' | 0x80..=0xff
}

type Scanner { css: [u8], line: Int, at: Size = 0 }

fn Scanner.peek(self) -> u8? { @css.get(@at) }

fn Scanner.advance(edit self) {
  byte = @peek() else return
  if byte == '\n' { @line += 1 }
  @at += 1
}

fn Scanner.accept(edit self, byte: u8) -> Bool {
  if @peek() != byte { return false }
  @advance()
  true
}

fn Scanner.is_at(self, text: Str) -> Bool { @css[@at..].starts_with(text) }

fn Scanner.skip_spaces(edit self) {
  while @peek() is some(byte) and byte.is_space() { @advance() }
}

// Returns the byte that it stops at.
fn Scanner.skip_spaces_and_comments(edit self) -> u8? {
  @skip_spaces()
  while @is_at("/*") {
    @at += 2
    while @peek() is not none and not @is_at("*/") { @advance() }
    if @is_at("*/") { @at += 2 }
    @skip_spaces()
  }

  @peek()
}

type Token =
  | string(Text)
  | url(Text)
  | bad_url(Text)  // a url() that lacks the quotes it needs
  | word(Text)     // in small letters, with any @ before it
  | mark(u8)

fn Scanner.read_token(edit self) -> Token {
  byte = @peek() else panic("a token starts at a byte")
  if byte is '"' | '\'' { return :string(@read_string()) }
  if @accept('@') { return :word("@" + @read_while(is_word_byte).lower_ascii()) }
  if is_word_byte(byte) {
    word = @read_while(is_word_byte).lower_ascii()
    return if word == "url" and @accept('(') { @read_url() } else { :word(word) }
  }

  @advance()
  :mark(byte)
}

// Passes over the rest of an at-rule, up to its braces or its end. Nothing in brackets ends it.
fn Scanner.skip_prelude(edit self) {
  var open_brackets = 0
  while @skip_spaces_and_comments() is some(byte) {
    // An @ begins the next rule, after one that lacks its semicolon.
    if open_brackets == 0 and byte is ';' | '{' | '}' | '@' { return }
    if byte == '(' { open_brackets += 1 }
    if byte == ')' and open_brackets > 0 { open_brackets -= 1 }
    _ = @read_token()
  }
}

// Reads as long as `keeps` holds, and decodes escapes.
fn Scanner.read_while(edit self, keeps: fn(u8) -> Bool) -> Text {
  var text = List<u8>()
  while @peek() is some(byte) and keeps(byte) {
    @advance()
    if byte == '\\' { @read_escape(edit text) } else { text.push(byte) }
  }

  text.utf8_lossy()
}

// Reads what follows a backslash: up to six hex digits, a line break to ignore or one character.
fn Scanner.read_escape(edit self, edit text: List<u8>) {
  start = @at
  while @at - start < 6 and @peek()?.to_digit(16) is not none { @advance() }
  code = @css[start..@at].parse_digits(16)
  if code is some(number) { text.extend("{Char.of(u32(number)) else '\u{fffd}'}") }

  _ = @accept('\r')
  byte = @peek() else return
  if code is none or byte.is_space() { @advance() }
  if code is none and byte != '\n' { text.push(byte) }
}

// A string that isn't closed ends with its line.
fn Scanner.read_string(edit self) -> Text {
  quote = @peek() else panic("a string starts at a quote")
  @advance()
  text = @read_while(byte => byte != quote and byte != '\n')
  _ = @accept(quote)
  text
}

// Reads what follows "url(".
fn Scanner.read_url(edit self) -> Token {
  @skip_spaces()
  start = @at
  is_quoted = @peek() is some('"' | '\'')
  address = if is_quoted { @read_string() } else { @read_while(needs_no_quotes) }
  @skip_spaces()
  if @accept(')') or is_quoted or @peek() is none { return :url(address) }

  _ = @read_while(byte => byte != ')')
  written = @css[start..@at].trim().utf8_lossy()
  _ = @accept(')')
  :bad_url(written)
}

fn needs_no_quotes(byte: u8) -> Bool { byte is not 0..=' ' | '"' | '\'' | '(' | ')' | 0x7f }
