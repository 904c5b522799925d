// Finds the addresses in CSS: those of url(), @import and image-set(). One in a @namespace or in
// a condition fetches nothing, and is left out.
import ./flaw { Flaw }
import ./reference { Reference }

// `first_line` is the line of its file on which `css` begins.
pub fn references(css: Str, first_line: Int = 1) -> List<Reference> {
  var found = List<Reference>(), scanner = Scanner { css: css.bytes, line: first_line }
  var context = Context {}
  while scanner.skip_spaces_and_comments() is not none {
    line = scanner.line
    token = scanner.read_token()
    if context.address_in(token) is some(address) and names_a_file(address) {
      found.push(Reference {
        address,
        way: :resource,
        line,
        why_ignored: context.why_ignored(token),
      })
    }

    if context.starts_unfetched_part(token, scanner) { scanner.skip_prelude() }
    context.move_past(token)
  }

  found
}

// What the tokens so far mean for the next one.
type Context {
  open_functions: List<Text> = [],  // the name before each bracket that's still open
  previous_word: Text = "",         // empty if the last token wasn't a word
  is_in_import: Bool = false,
  has_met_braces: Bool = false,
}

fn Context.move_past(edit self, take token: Token) {
  match token {
    :word("@import") => @is_in_import = true
    :mark('(') => @open_functions.push(@previous_word)
    :mark(')') => _ = @open_functions.pop()
    :mark('{') => (@is_in_import, @has_met_braces) = (false, true)
    :mark(';' | '}') => @is_in_import = false
    else => {}
  }

  @previous_word = if take token is :word(name) { name } else { "" }
}

fn Context.address_in(self, token: Token) -> Text? {
  match token {
    :url(text) | :bad_url(text) => text
    :string(text) if @previous_word == "@import" or @is_in_image_set() => text
    :string(_) | :word(_) | :mark(_) => none
  }
}

fn Context.is_in_image_set(self) -> Bool {
  @open_functions.last() is some(name) and name.ends_with("image-set")
}

// Quotes wouldn't mend a late @import, so that reason comes first.
fn Context.why_ignored(self, token: Token) -> Flaw? {
  if @is_in_import and @has_met_braces { return :late_import }
  if token is :bad_url(_) { :unquoted } else { none }
}

// Whether `token` begins a @namespace or a condition. `scanner` has just read it.
fn Context.starts_unfetched_part(self, token: Token, scanner: Scanner) -> Bool {
  token is :word("@namespace" | "@supports")
    or (token is :word("supports") and @is_in_import and scanner.is_at("("))
}

// An address such as #shadow means a part of whichever page uses the style.
fn names_a_file(address: Str) -> Bool { not address.is_blank() and not address.starts_with("#") }

fn is_word_byte(byte: u8) -> Bool {
  byte is 'a'..='z' | 'A'..='Z' | '0'..='9' | '-' | '_' | '\\' | 0x80..=0xff
}

type Scanner { css: [u8], line: Int, at: Size = 0 }

fn Scanner.peek(self) -> u8? { @css.get(@at) }

fn Scanner.advance(edit self) {
  byte = @peek() else return
  if byte == '\n' { @line += 1 }
  @at += 1
}

fn Scanner.accept(edit self, byte: u8) -> Bool {
  if @peek() != byte { return false }
  @advance()
  true
}

fn Scanner.is_at(self, text: Str) -> Bool { @css[@at..].starts_with(text) }

fn Scanner.skip_spaces(edit self) {
  while @peek() is some(byte) and byte.is_space() { @advance() }
}

// Returns the byte that it stops at.
fn Scanner.skip_spaces_and_comments(edit self) -> u8? {
  @skip_spaces()
  while @is_at("/*") {
    @at += 2
    while @peek() is not none and not @is_at("*/") { @advance() }
    if @is_at("*/") { @at += 2 }
    @skip_spaces()
  }

  @peek()
}

type Token =
  | string(Text)
  | url(Text)
  | bad_url(Text)  // a url() that lacks the quotes it needs
  | word(Text)     // in small letters, with any @ before it
  | mark(u8)

fn Scanner.read_token(edit self) -> Token {
  byte = @peek() else panic("a token starts at a byte")
  if byte is '"' | '\'' { return :string(@read_string()) }
  if @accept('@') { return :word("@" + @read_word()) }
  if is_word_byte(byte) {
    word = @read_word()
    return if word == "url" and @accept('(') { @read_url() } else { :word(word) }
  }

  @advance()
  :mark(byte)
}

// Most words are in small letters already, and so needn't be copied.
fn Scanner.read_word(edit self) -> Text {
  word = @read_while(is_word_byte)
  if word.bytes.any(byte => byte is 'A'..='Z') { word.lower_ascii() } else { word }
}

// Passes over the rest of an at-rule, up to its braces or its end. Nothing in brackets ends it.
fn Scanner.skip_prelude(edit self) {
  var open_brackets = 0
  while @skip_spaces_and_comments() is some(byte) {
    // An @ begins the next rule, after one that lacks its semicolon.
    if open_brackets == 0 and byte is ';' | '{' | '}' | '@' { return }
    if byte == '(' { open_brackets += 1 }
    if byte == ')' and open_brackets > 0 { open_brackets -= 1 }
    _ = @read_token()
  }
}

// Reads as long as `keeps` holds, and decodes escapes.
fn Scanner.read_while(edit self, keeps: fn(u8) -> Bool) -> Text {
  var text = List<u8>()
  while @peek() is some(byte) and keeps(byte) {
    @advance()
    if byte == '\\' { @read_escape(edit text) } else { text.push(byte) }
  }

  text.utf8_lossy()
}

// Reads what follows a backslash: up to six hex digits, a line break to ignore or one character.
fn Scanner.read_escape(edit self, edit text: List<u8>) {
  start = @at
  while @at - start < 6 and @peek()?.to_digit(16) is not none { @advance() }
  code = @css[start..@at].parse_digits(16)
  if code is some(number) { text.extend("{Char.of(u32(number)) else '\u{fffd}'}") }

  _ = @accept('\r')
  byte = @peek() else return
  if code is none or byte.is_space() { @advance() }
  if code is none and byte != '\n' { text.push(byte) }
}

// A string that isn't closed ends with its line.
fn Scanner.read_string(edit self) -> Text {
  quote = @peek() else panic("a string starts at a quote")
  @advance()
  text = @read_while(byte => byte != quote and byte != '\n')
  _ = @accept(quote)
  text
}

// Reads what follows "url(".
fn Scanner.read_url(edit self) -> Token {
  @skip_spaces()
  start = @at
  is_quoted = @peek() is some('"' | '\'')
  address = if is_quoted { @read_string() } else { @read_while(needs_no_quotes) }
  @skip_spaces()
  if @accept(')') or is_quoted or @peek() is none { return :url(address) }

  _ = @read_while(byte => byte != ')')
  written = @css[start..@at].trim().utf8_lossy()
  _ = @accept(')')
  :bad_url(written)
}

fn needs_no_quotes(byte: u8) -> Bool { byte is not 0..=' ' | '"' | '\'' | '(' | ')' | 0x7f }
