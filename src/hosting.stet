// How the folder will be served.

pub data Hosting {
  has_bare_pages: Bool = false,  // whether about.html is served at `about` too
}
