// Splits a page into tags and text, by HTML's rules or by XHTML's.
import html

pub type Syntax = html | xhtml

pub type Tokens {
  text: Str,
  syntax: Syntax,
  tokenizer: html.Tokenizer,
  position: Int = 0,           // in bytes, where the next token starts
  pub readonly line: Int = 1,  // on which the next token starts
  self_closed: Text? = none,   // the element whose end comes next
}

pub fn Tokens.new(text: Str, syntax: Syntax) -> Tokens {
  Tokens { text, syntax, tokenizer: html.tokenizer(text) }
}

// An element that closes itself gets an end tag too, if the syntax lets it close that way.
pub fn Tokens.next(edit self) -> html.Token? {
  if @self_closed.take() is some(name) { return :end(name) }

  start = @position
  token = try (if @syntax is :xhtml { @next_in_xhtml() } else { @next_in_html() })
  @line += @text.bytes[start..@position].count(byte => byte == '\n')
  if token is :start(tag) and tag.is_self_closing and (tag.foreign or @syntax is :xhtml) {
    @self_closed = tag.name
  }

  token
}

fn Tokens.next_in_html(edit self) -> html.Token? {
  token = @tokenizer.next()
  @position = @tokenizer.position
  token
}

// In XML, no tag changes how the text after it is read, as <script> does in HTML. So each token
// gets a new tokenizer. Unlike an XML parser, that goes on after a mistake.
fn Tokens.next_in_xhtml(edit self) -> html.Token? {
  rest = @text[@position..]
  if rest.strip_prefix("<![CDATA[") is some(section) {
    (contents, after) = section.cut_text("]]>")
    @position = @text.size - (after else "").size
    return :text(contents)
  }

  var tokenizer = html.tokenizer(rest)
  token = tokenizer.next()
  @position += tokenizer.position
  token
}
