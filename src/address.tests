import url
import ./samples { from_file }

fn path_from(file: Str, address: Str) -> Text? {
  :inside(place) = from_file(file, address) else return none
  place.path()
}

test "an address is resolved from the file that contains it" {
  expect path_from("css/main.css", "paper.png") == "css/paper.png"
  expect path_from("css/main.css", "../img/paper.png") == "img/paper.png"
  expect path_from("a/b/c.html", "/d.html") == "d.html"
  expect path_from("a/b/c.html", "..") == "a/"
  expect path_from("a/b/c.html", each("", "#top", "?page=2")) == "a/b/c.html"
}

test "a folder's own name isn't read as an address" {
  expect path_from("50%20/#1?/a.html", "b.html") == "50%20/#1?/b.html"
}

test "an address is tidied as a browser would" {
  expect path_from("a.html", each(" b/c.html\n", "b\\c.html", "b/\nc.html", "b//c.html"))
    == "b/c.html"
  expect path_from("a.html", "b.html?next=/c/../d#e/f") == "b.html"
  expect path_from("a.html", "caf%C3%A9%20menu+1.pdf") == "café menu+1.pdf"
  expect path_from("a.html", "100%-off%2") == "100%-off%2"
  expect from_file("a.html", "b%2fc.html") is :flawed(:escaped_slash)
  expect path_from("a/b.html", "%2e%2E/c:d.html") == "c:d.html"
}

test "an address can't climb out of the folder, even to come back" {
  expect from_file("a/b.html", each("../../c.html", "/../c.html", "../../site/a/b.html"))
    is :flawed(:above_top)
}

test "other sites and schemes are elsewhere" {
  address = each(
    "https://localhost.example/",
    "https://127.example/",
    "//cdn.example/a.js",
    "mailto:ann@localhost",
    "data:image/png;base64,AA==",
    "javascript:void(0)",
    "tel:8000",
    "whatsapp://",
  )
  expect from_file("a.html", address) is :elsewhere
}

test "any text can be resolved" (file: Str, address: Str) { _ = from_file(file, address) }

test "short paths lead where the url library says" {
  steps = ["a", "B.html", ".", "..", "%2e%2e", "x%20y"]
  for start in ["", "./", "/"] {
    for first in steps {
      for second in steps {
        for ending in ["", "/", "/c.png", "/..", "?q=/..", "#a/b"] {
          // The site is put in /top/ of the host, so that climbing out of it shows.
          address = "{start}{first}/{second}{ending}"
          on_host = if start == "/" { "/top{address}" } else { copy address }
          whole = url.resolve("http://host/top/d/page.html", on_host) else panic("it's valid")
          expected = whole.cut('#').0.cut('?').0.strip_prefix("http://host/top/")?.percent_decode()
          expect path_from("d/page.html", address) == expected
        }
      }
    }
  }
}
