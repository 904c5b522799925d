// Finds the addresses and the anchors in HTML.
import html
import ./address_parts
import ./redirect
import ./reference { Reference, Way }
import ./style_sheet
import ./tokens { Syntax, Tokens }

pub data Page {
  references: List<Reference> = [],
  anchors: Set<Text> = Set(),
  base: Text? = none,  // the address in its first <base href>
}

pub fn scan(text: Str, syntax: Syntax = :html) -> Page {
  var builder = Builder {}, tokens = Tokens.new(text, syntax)
  loop {
    line = tokens.line
    token = tokens.next() else break
    match token {
      :start(tag) => builder.start_element(tag, line, content_line: tokens.line)
      :text(part) => builder.add_text(part)
      :end(name) => builder.end_element(name)
      :comment(_) => {}
    }
  }

  builder.end_style()
  take builder.page
}

// Whether a browser finds somewhere to go for what follows an address's #.
pub fn Page.has_anchor(self, fragment: Str) -> Bool {
  // What follows :~: is text to search for.
  name = fragment.cut_text(":~:").0
  decoded = address_parts.percent_decoded(name)
  name.is_empty()
    or decoded.equals_no_case_ascii("top")
    or @anchors.has(name)
    or @anchors.has(decoded)
}

// The page so far, and the elements that are still gathering their text.
type Builder {
  page: Page = Page {},
  open_style: Style? = none,
  open_link: Size? = none,  // the reference of an <a>, whose caption the text is
}

// The text of a <style> may come in several tokens, so it's read only once it has ended.
type Style { css: Text, first_line: Int }

// The tag begins on `line`, and what's inside the element begins on `content_line`.
fn Builder.start_element(edit self, tag: html.Tag, line: Int, content_line: Int) {
  if tag.name == "base" { @start_base(tag) }

  first_added = @page.references.size
  @page.add_tag(tag, line)
  match tag.name {
    "a" => @open_link = @page.first_click(first_added)
    "img" => {
      @add_caption(tag.get("alt") else "")
      @add_caption(" ")
    }
    "br" => @add_caption(" ")
    "style" => @open_style = Style { css: "", first_line: content_line }
    else => {}
  }
}

fn Builder.start_base(edit self, tag: html.Tag) {
  // A style that hasn't ended still comes before the base.
  @end_style()
  if tag.get("href") is some(href) { @page.add_base(href) }
}

fn Builder.add_text(edit self, text: Str) {
  if edit @open_style is some(style) { style.css.add(text) } else { @add_caption(text) }
}

fn Builder.add_caption(edit self, text: Str) {
  if @open_link is some(at) { @page.references[at].caption.add(text) }
}

fn Builder.end_element(edit self, name: Str) {
  @end_style()
  if name == "a" { @open_link = none }
}

fn Builder.end_style(edit self) {
  if @open_style.take() is some(style) { @page.add_style(style.css, style.first_line) }
}

// Returns none if the attribute doesn't hold a single address.
table way_of(tag: Str, attribute: Str) -> Way? {
  "a" or "area"                             | "href" or "xlink:href" => :click
  "form"                                    | "action"               => :click
  "button" or "input"                       | "formaction"           => :click
  "iframe" or "frame" or "embed"            | "src"                  => :automatic
  "object"                                  | "data"                 => :automatic
  "link" or "use" or "image" or "script"    | "href" or "xlink:href" => :resource
  "feimage"                                 | "href" or "xlink:href" => :resource
  "img" or "script" or "input"              | "src"                  => :resource
  "video" or "audio" or "source" or "track" | "src"                  => :resource
  "video"                                   | "poster"               => :resource
  "body" or "table" or "td" or "th"         | "background"           => :resource
  "thead" or "tbody" or "tfoot" or "tr"     | "background"           => :resource
  _                                         | _                      => none
}

// A script that loads lazily copies these to the attribute that a browser reads.
fn once_loaded(attribute: Str) -> Str {
  match attribute {
    "data-src" => "src"
    "data-srcset" => "srcset"
    else => attribute
  }
}

fn Page.add_tag(edit self, tag: html.Tag, line: Int) {
  for (attribute, value) in tag.attributes {
    name = once_loaded(attribute)
    if name == "id" or (name == "name" and tag.name == "a") {
      @anchors.add(value)
    } else if name == "style" {
      @add_style(value, line)
    } else if name is "srcset" | "imagesrcset" {
      for each_address in srcset_addresses(value) { @add(each_address, :resource, line) }
    } else if way_of(tag.name, name) is some(way) {
      is_own_shape = tag.name == "use" and value.trim().starts_with("#")

      // Only a link follows an empty address. A form stays on its page, and the rest load nothing.
      if not value.is_blank() or tag.name is "a" | "area" {
        @references.push(Reference { address: value, way, line, uses_base: not is_own_shape })
      }
    }
  }

  if tag.name == "meta" { @add_meta(tag, line) }
}

// A browser fetches a file as it meets the tag, but follows a click once it has the whole page. So
// of the addresses that came before the base, only those that take a click are resolved from it.
fn Page.add_base(edit self, href: Str) {
  if @base is not none { return }

  @base = href
  for edit earlier in @references {
    if earlier.way is not :click { earlier.uses_base = false }
  }
}

fn Page.add_meta(edit self, tag: html.Tag, line: Int) {
  content = tag.get("content") else return
  if content.is_blank() { return }

  if tag.get("http-equiv") is some(header) and header.equals_no_case_ascii("refresh") {
    if redirect.reference_in(content, line) is some(found) { @references.push(found) }
  } else if (tag.get("property") else tag.get("name")) is some("og:image" | "twitter:image") {
    @add(content, :resource, line)
  }
}

fn Page.add(edit self, written: Str, way: Way, line: Int) {
  @references.push(Reference { address: written, way, line })
}

fn Page.first_click(self, from: Size) -> Size? {
  from + try @references[from..].find_where(reference => reference.way is :click)
}

fn Page.add_style(edit self, css: Str, first_line: Int) {
  @references.append(style_sheet.references(css, first_line))
}

const separators = ascii_set(" \t\n\r\x0c,")
const spaces = ascii_set(" \t\n\r\x0c")

// Reads a list such as "a.png 1x, b.png 2x". An address may have commas inside it.
fn srcset_addresses(srcset: Str) -> List<Text> {
  var addresses = List<Text>(), at = srcset.skip(0, separators)
  while at < srcset.size {
    rest = srcset[at..]
    written = rest[..(rest.find_in(spaces) else rest.size)]
    addresses.push(written.trim_chars(","))
    at += written.size
    if not written.ends_with(",") { at += srcset.bytes[at..].find_or_end(',') }
    at = srcset.skip(at, separators)
  }

  addresses
}
