// Generated sites. A Plan says where each link is meant to lead, and its addresses are written from
// that. So what the program should find is known without reading or resolving any of them.
import unicode
import ./folder { Kind, Source }
import ./hosting { Hosting }
import ./samples
import ./site { Site }

pub table Name | path: Str              | kind: Kind {
  index        | "index.html"           | :page
  about        | "about.html"           | :page
  menu         | "my menu/index.html"   | :page
  cafe         | "my menu/café.html"    | :page
  docs         | "docs/index.htm"       | :page
  old_about    | "docs/old/about.html"  | :page
  main_css     | "css/main.css"         | :style_sheet
  print_css    | "docs/main.css"        | :style_sheet
  logo         | "docs/logo.png"        | :other
  offer        | "my menu/50%20 #1.png" | :other
  shop         | "shop/index.php"       | :other
}

pub type Spelling =
  | shortest
  | by_the_top  // up with .., and down again
  | from_top
  | escaped
  | as_folder  // if it's an index page
  | as_folder_with_no_slash
  | capitalized
  | above_top
  | on_another_site
  | on_private_network
  | bare          // with no .html
  | out_and_back  // up to the top of the host, and down again
  | with_capitalized_site_path
  | beside_the_site
  | in_full
  | in_full_beside_the_site
  | on_old_host

// What --at says. `top` is the site's path on the host.
pub table Serving | top: Str {
  unsaid          | ""
  at_top          | ""
  in_subfolder    | "my%20sites/bakery/"
}

pub type Tag =
  | link
  | frame
  | lazy_frame
  | picture
  | lazy_picture
  | link_element
  | style
  | style_with_condition
  | late_import
  | redirect
  | redirect_with_no_delay

pub type Anchor = no_anchor | own | lost

pub data Written {
  from: Name,
  to: Name,
  spelling: Spelling,
  tag: Tag,
  anchor: Anchor,
  is_early: Bool = false,  // whether it comes before any <base>
}

// A page's <base> is the folder of the file `beside`.
pub data Base { page: Name, beside: Name, host: BaseHost }

pub table BaseHost | spelling: Spelling {
  no_host          | :shortest
  own              | :in_full
  another          | :on_another_site
}

pub data Plan {
  links: List<Written>,
  absent: List<Name> where it.size <= 2,
  unread: Name?,
  bases: List<Base>,
  home: (Name, Spelling)?,
  serving: Serving,
  has_bare_pages: Bool,
}

fn Plan.hosting(self) -> Hosting {
  if @serving is :unsaid { return Hosting { has_bare_pages: @has_bare_pages } }
  hosting = samples.hosted_at("https://ann.example/{@serving.top}", ["old.example"])
  Hosting { ..hosting, has_bare_pages: @has_bare_pages }
}

pub fn Plan.files(self) -> List<Name> { Name.all.filter(name => not @absent.has(name)) }

fn Plan.sources(self) -> List<Source> {
  @files().map(name => Source {
    path: name.path,
    kind: name.kind,
    contents: copy @text_of(name).bytes,
    why_unread: if @unread == name { "access is denied" } else { none },
  })
}

fn Plan.home_address(self) -> Text {
  (name, spelling) = @home else return "/"
  spell(name, spelling, [], top: "")
}

pub fn Plan.site(self) -> Site { Site.of(@sources(), @home_address(), @hosting()) }

fn Plan.text_of(self, name: Name) -> Text {
  if @unread == name { return "" }

  // A picture gets its addresses too, which nothing should read.
  var lines = List<Text>()
  links = @written_in(name)
  for link in links {
    start = (@base_for(link)?.beside else name).folders()
    address = spell(link.to, link.spelling, start, @serving.top) + link.fragment()
    lines.push(match link.tag {
      :style if name.kind is :style_sheet => "@import \"{address}\";\n"
      :late_import if name.kind is :style_sheet => "p \{ } @import \"{address}\";\n"
      _ if name.kind is :style_sheet => "p \{ background: url('{address}') }\n"
      :link => "<a href=\"{address}\">Go</a>\n"
      :frame => "<iframe src=\"{address}\"></iframe>\n"
      :lazy_frame => "<iframe data-src=\"{address}\"></iframe>\n"
      :picture => "<img src=\"{address}\">\n"
      :lazy_picture => "<img data-src=\"{address}\">\n"
      :link_element => "<link href=\"{address}\">\n"
      :style => "<style>p \{ background: url(\"{address}\") }</style>\n"
      :style_with_condition =>
        "<style>@supports (mask: url(a)) \{ p \{ mask: url(\"{address}\") } }</style>\n"
      :late_import => "<style>p \{ } @import \"{address}\";</style>\n"
      :redirect => "<meta http-equiv=refresh content=\"0; url={address}\">\n"
      :redirect_with_no_delay => "<meta http-equiv=refresh content=\"url={address}\">\n"
    })
  }

  if name.kind is :page {
    // It shares the line of the link after it.
    if @bases.first_where(base => base.page == name) is some(base) {
      href = spell(base.beside, base.host.spelling, name.folders(), @serving.top)
      lines.insert(links.count(link => link.is_early), "<base href=\"{href}\">")
    }

    lines.insert(0, "<p id={name.name}>\n")
  }

  lines.join("")
}

// The <base> that a link's address is written from.
fn Plan.base_for(self, link: Written) -> Base? {
  if link.from.kind is not :page or (link.is_early and link.tag is not :link) { return none }
  @bases.first_where(base => base.page == link.from)
}

// In a style sheet, only the links before its first rule can be imports that work.
fn Plan.written_in(self, name: Name) -> List<Written> {
  var links = @links.filter(link => link.from == name), is_after_rule = false
  links.sort_by(link => not link.is_early)
  for edit link in links {
    if link.tag is not :style { is_after_rule = true }
    if name.kind is :style_sheet and link.tag is :style and is_after_rule {
      link.tag = :late_import
    }
  }

  links
}

// The only anchor in a page is its own name.
fn Written.fragment(self) -> Text {
  match @anchor {
    :no_anchor => ""
    :own => "#{@to.name}"
    :lost => "#{if @from == @to { "gone" } else { @from.name }}"
  }
}

fn Name.steps(self) -> List<Text> { @path.split('/').map(step => copy step) }
fn Name.folders(self) -> List<Text> { copy @steps()[..@path.count("/")] }

// Writes the address of `name` for a file in the folder `start`.
fn spell(name: Name, spelling: Spelling, start: [Text], top: Str) -> Text {
  steps = name.steps()
  var common = 0
  while common < start.size and start[common] == steps[common] { common += 1 }

  up = "../".repeat(start.size)
  up_to_host = up + "../".repeat(top.count("/"))
  whole = barely_escaped(name.path)
  nearest = "../".repeat(start.size - common) + barely_escaped(steps[common..].join("/"))
  (folder, _) = nearest.cut_text("index.")
  match spelling {
    :shortest => nearest
    :by_the_top => "./{up}{whole}"
    :from_top => "/{top}{whole}?from=/a/../"
    :escaped => up + steps.map(step => step.percent_encode()).join("/")
    :as_folder => "./{folder}"
    :as_folder_with_no_slash => "./{folder}".trim_suffix("/")
    :capitalized => up + unicode.upper(whole)
    :above_top => "../{up_to_host}{top}{whole}"
    :on_another_site => "https://client.example/{whole}"
    :on_private_network => "http://shop.test/{whole}"
    :bare => copy nearest.trim_suffix(".html")
    :out_and_back => "./{up_to_host}{top}{whole}"
    :with_capitalized_site_path => "/{top.upper_ascii()}{whole}"
    :beside_the_site => "/blog/{whole}"
    :in_full => "HTTP://www.Ann.example.:443/{top}{whole}"
    :in_full_beside_the_site => "//ann.example/blog/{whole}"
    :on_old_host => "https://old.example/{top}{whole}"
  }
}

fn barely_escaped(path: Str) -> Text { path.replace("%", "%25").replace("#", "%23") }

// The rest is the model: what the program should say of the site.

pub type Outcome = works | needs_other_capitals | missing | unchecked

pub fn Plan.outcome(self, link: Written) -> Outcome {
  if link.tag is :late_import { return :missing }
  if link.tag is :redirect_with_no_delay and link.from.kind is :page { return :missing }

  has_host = link.spelling is :on_another_site | :on_private_network | :in_full
    | :in_full_beside_the_site | :on_old_host
  is_spoiled = @serving is not :unsaid and @base_for(link)?.host == :another
  if is_spoiled and not has_host { :missing } else { @outcome_of(link.to, link.spelling, @serving) }
}

fn Plan.outcome_of(self, to: Name, spelling: Spelling, serving: Serving) -> Outcome {
  match spelling {
    :on_another_site => :unchecked
    :in_full | :on_old_host if serving is :unsaid => :unchecked
    :in_full_beside_the_site => if serving is :at_top { :missing } else { :unchecked }
    :above_top | :on_private_network | :beside_the_site | :on_old_host => :missing
    _ if @absent.has(to) => :missing
    :bare if to.path.ends_with(".html") and not @has_bare_pages => :missing
    :capitalized => :needs_other_capitals
    :with_capitalized_site_path if serving is :in_subfolder => :needs_other_capitals
    else => :works
  }
}

fn Outcome.arrives(self, on_laptop: Bool) -> Bool {
  self is :works or (on_laptop and self is :needs_other_capitals)
}

pub fn Plan.links_out(self, name: Name) -> List<Written> {
  if name.kind is :other or @unread == name or @absent.has(name) { return [] }
  @written_in(name)
}

pub fn Plan.links_in(self, name: Name) -> List<Written> {
  @files()
    .flat_map(from => @links_out(from))
    .filter(link => link.to == name and link.from != name and @outcome(link).arrives(true))
}

pub fn Plan.lacks_anchor(self, link: Written) -> Bool {
  link.anchor is :lost
    and link.to.kind is :page
    and @unread != link.to
    and @outcome(link).arrives(on_laptop: true)
}

// The fewest clicks to each Name, by trying every link as many times as there are files.
pub fn Plan.clicks(self, on_laptop: Bool) -> List<Int?> {
  var clicks = List<Int?>.filled(Name.all.size, none)
  (home, spelling) = @home else (Name.index, Spelling.from_top)
  if @outcome_of(home, spelling, :unsaid).arrives(on_laptop) { clicks[Int(home)] = 0 }

  links = @files().flat_map(from => @links_out(from))
  for _ in Name.all {
    for link in links {
      before = clicks[Int(link.from)] else continue
      opens_pages = link.from.kind is :page and link.tag is :link | :frame | :lazy_frame | :redirect
      if @outcome(link).arrives(on_laptop) and (opens_pages or link.to.kind is not :page) {
        after = if opens_pages and link.tag is :link { before + 1 } else { before }
        clicks[Int(link.to)] = min(after, clicks[Int(link.to)] else after)
      }
    }
  }

  clicks
}

// Whether a file belongs under each filter, in the order of their keys.
pub fn Plan.filters(self, name: Name) -> List<Bool> {
  own = @links_out(name)
  [
    true,
    own.any(link => @outcome(link) is :missing),
    own.any(link => @lacks_anchor(link)),
    own.any(link => @outcome(link) is :needs_other_capitals),
    @clicks(on_laptop: false)[Int(name)] is none,
    @unread == name,
  ]
}
