# Notes

## Rules that must always hold
Where a rule has a list below it, the list gives today's details.

1. An address is resolved from the file that contains it, so a style sheet's pictures are looked for
   from the style sheet, and not from the page that uses it.
2. A link that matches a file only when capitals are ignored is always reported.
3. A link is never called fine unless the folder has a file of exactly that name. For an address that
   ends in a slash, that file is its folder's index.html, index.htm or index.php. Only with
   `--bare-pages` may a file's name have .html added.
4. A file is unreachable exactly when no trail of working links leads to it from the home page. Pages
   that link only to each other are unreachable.
5. The trail that I'm shown really leads from the home page to the file, and none has fewer clicks.
6. A filter never hides a file that has its problem, and I'm told of any page that couldn't be read.
7. Looking at my site never changes it. Nor does saving a report of it.
8. A page whose links weren't checked is never said to have no problems. The pages that a server builds
   are just those whose names end in .php, .phtml, .shtml, .asp, .aspx, .jsp or .cfm, in any capitals.
9. A lazily loaded address, in `data-src` or `data-srcset`, gets the same verdict as it would in `src`
   or `srcset`.
10. A web address on a private network is always reported, and a public host is never taken for one.
    - A web address begins with http:, https: or `//`. One on a private network is under Missing.
    - A host is private just if it ends in .test or .local, is a name with no dot, or is four decimal
      numbers that begin 10., 192.168., 169.254., or 172.16. to 172.31.
    - Capitals, a port and a dot at the end make no difference. As in a browser, an escaped or wide dot
      is a dot, and a lone number is an IPv4 address. So `http://134744072/` is public, and the slip
      `//2024/a.png` is private.
    - A private host is never the site's own, so with `--at https://www.shop`, `http://shop/` is reported.
11. A link to a place in my site gets the same verdict, whether it's written from its file, from the
    top of the host, or in full.
12. With `--at`, a link that has no scheme or host is never passed as outside the site.
13. The report has every problem of the site as it was last read, and no others.
14. An earlier report is either replaced whole or left as it was.
15. An address that browsers ignore is never a step of a trail. That's an `@import` that comes after or
    inside a rule with braces, in the same style sheet or `<style>`, and a redirect with no delay: one
    whose content doesn't begin with a digit or a dot, after any spaces.
    - Browsers also ignore a `url()` that has a space, a quote or a bracket inside, and no quotes around it.
    - Each is under Missing, even if its file is there or it points to another site. That's the reason
      given, whatever else is wrong with the address. A late `@import` that lacks quotes is called late.
    - The address of a redirect with no delay is what follows its first `url=`, whatever comes before
      that. With no `url=`, as in `content="no-cache"`, there's no link.
16. A `<base>` never changes the verdict on an earlier address that takes no click.
    - A page's first `<base href>` is resolved from the page. It applies to every address after it, and
      to the links, image maps and forms before it. An SVG `<use href="#icon">` always means its own page.
    - One on localhost or a private network spoils each address that it applies to and that has no host.
    - With `--at`, so does one on another public host, port or scheme, even an old host: "its <base> is on
      another host". One on the site's host counts as in a browser, even outside the site's path.

## Other rules
- The folder is the top of the host, so `/a.html` is looked for there, unless `--at` gives a path.
- An address that climbs above the host's top with `..` is a missing target, even if it comes back. So
  is a `file:` address, a Windows path, a link to localhost, or a path with an escaped slash (%2F).
- A web address that lacks its `//` or its host, such as `https:/example.org` or `example.org:8000`, is
  a missing target.
- An address in a `@namespace`, in the condition of an `@supports` or in the `supports()` of an `@import`
  is no link, and isn't counted under Out. Those between the braces of an `@supports` are links. As in a
  browser, a condition with a bracket that's never closed takes in the rest of its style sheet.
- An address that doesn't end in a slash finds the file of that very name, or else with `--bare-pages`
  that name with .html added, or else the folder's index page. An exact match among those, or among the
  index pages, beats one that ignores capitals. The home page's address is looked up in the same way.
- If a folder has no index page, an address that ends in a slash is missing its index.html.
- A link with the wrong capitals doesn't make its file reachable. Opening a file that only such links
  reach shows the trail that works on a laptop, so that nobody takes it for a leftover.
- A name that differs only in how its accents are encoded is reported with the wrong capitals.
- If the home page is missing or has the wrong capitals, the screen says so and every file is
  unreachable.
- Links, image maps and forms take a click. Frames, redirects, pictures, scripts and style sheets take
  none. Of trails with as many clicks, the one with the fewest steps is shown.
- An element that has both `src` and `data-src` gives the links of both, and so it is with `srcset`.
- At 60 columns or more, a step of a trail with the wrong capitals or a missing anchor says which in
  words, and shows the end of its file's path. The link's own words give way first, and then the
  end of the anchor and the start of the path.
- An empty address counts only in a link or an image map.
- An HTML page isn't reached by being loaded as a picture, or named by a `<link>` such as rel=canonical
  or next. A page that a server builds is.
- An anchor is an `id`, or the `name` of an `<a>`, with the same capitals. `#` and `#top` always work.
  Anchors are checked only in HTML pages that could be read, and a link with a missing anchor still
  leads to its page.
- The links and anchors inside a `<template>` count, as if a script had put it in the page.
- In counts the links from other files, even with the wrong capitals. Out counts all of a file's links,
  even to other sites. An opened file lists its broken links first.
- A file is read in the encoding that it declares. One that declares none is read as UTF-8, or as
  Windows-1252 if it isn't valid UTF-8.
- An .xhtml page is read as XML, so `<script/>` closes itself. One that isn't well formed isn't reported.
- A link's line is the one on which its tag begins. In a style sheet or a `<style>`, it's the address's own.
- After r or a change of filter, the chosen file stays chosen if it's still listed.
- After r, going back passes through the files that were opened, leaving out those that are gone. If
  that puts a file next to itself, it's shown once.
- A control character in a name, an address, a link's words or the command line never reaches the terminal.
- Hidden files are listed. A .git folder is one entry, and isn't entered.
- A symbolic link isn't followed, and is listed under Unread. A link to something below one, or in a
  folder that can't be read, is reported as missing.
- It exits with 0 after q, 130 after Ctrl-C, 1 if the folder or the terminal can't be used, and 2 for a
  wrong command line.

## Other rules with `--at`
- `--at` is http:// or https://, a public host and perhaps a path. Any other form, or a user, a port, a
  query or a #part, is a wrong command line. So is a path that has %2F or climbs above the host's top.
- `--at` is refused as a page's address if its path ends in .html, .htm, .xhtml or an ending of rule 8,
  in any capitals, even if that's escaped.
- Hosts match whatever their capitals, a last dot or a leading `www.`. http:, https: and `//` are alike,
  and so are no port, 80 and 443. A user before the host makes no difference to a link. Another
  subdomain, port or scheme is outside the site.
- The path is matched by whole names, and with no last slash it leads to the index page.
- An address with no host that ends up outside the path "leaves the site's folder", unless it has %2F or
  climbs above the host's top, and says that instead. It may climb out of the path and come back in.
- A full address that a browser would take outside the path is a neighbor's, and isn't checked at all.
- If the path matches only with capitals ignored, the link is under Capitals and shows the file's path
  from the top of the host, or is under Missing if there's no such file. Any other file, missing or not,
  is shown by its path in the folder.
- `--was` takes just a host, which can't match that of `--at`. An http:, https: or `//` address on it,
  with any port or path, "still points to an old host", even if that host is private.

## Other rules for the report
- Its files are in the order of the list.
- A control character never breaks a line. In a file's path it's a ?, as in the list. Elsewhere it's as
  in the panel: a tab is spaces up to the next multiple of eight columns after the indent, a mark that
  sets the direction of text is left out, and any other is a ?.
- "Saved" or "Not saved:" stays until I open a file, change the filter, or press r or s.
- If r can't read the folder again, the screen keeps the old results and says so, and s saves those.
- If the disk fails just as the new report takes the old one's place, the screen may say "Not saved:"
  although the new one is there.
