# Website Handover Browser

A full-screen terminal program that shows what is really in a website's folder before you hand it
over. It reads the pages and style sheets, lists each file with its links in and out, and picks out
broken addresses, unreachable files and names that only work on your laptop.

    stet build -o tmp/handover
    tmp/handover example                         # a small site with some faults
    tmp/handover example --home old/easter.html  # if the home page isn't index.html

```
example  9 files, 15 links
 All 9   Missing 2   Anchors 1   Capitals 1   Unreachable 3   Unread 0

File                                 In   Out Clicks Problems
about.html                            1     6      1 missing, anchor, capitals
css/main.css                          3     1      0
img/team.svg                          1     0      - unreachable
```

| Key | In the list | In an opened file |
|-|-|-|
| ↑ ↓, Page Up, Page Down, Home, End | choose a file | choose a link, or a step of the trail |
| ← → | choose a filter, as 1 to 6 do | switch between links out and links in |
| Enter | open the file, to see the shortest trail of clicks to it | open the file that's chosen |
| Tab | | switch between the trail and the links |
| Esc or Backspace | | go back, or press l to go straight to the list |
| r | read the folder again, after you've mended something | the same |
| s | save all the problems in handover-report.txt | the same |
| q | quit | the same |

Missing, Anchors and Capitals list the files that *contain* a bad link, since those are the ones to
edit. Unread lists what couldn't be checked. That includes the pages that a server builds, whose names
end in .php, .phtml, .shtml, .asp, .aspx, .jsp or .cfm, in any capitals.

Missing also has the addresses that browsers ignore, even if the file is there: an `@import` after other
rules, a redirect with no delay, and a `url()` that lacks the quotes it needs.

## Save a report
Press s to save handover-report.txt in the folder that you started the program from, in place of any
earlier one. It covers the whole site as it was last read, whichever filter is chosen, so press r first
if you've mended something. The first line counts files, as the filters do.

```
Missing 1, Anchors 0, Capitals 1, Unreachable 1, Unread 0
index.html
  Line 1: gone.html → missing: gone.html
  Line 2: Menu.html → capitals differ from menu.html
menu.html
  Unreachable on a server: the way here only works if capitals are ignored.
```

Start from outside the site. A report is never saved inside it, as it would be after `handover .`, or
through a symbolic link. The screen then says "Not saved:" and why.

## Say how it will be served
    tmp/handover site --at https://bakery.example
    tmp/handover site --at https://ann.example/bakery/ --was staging.ann.example --was old.example
    tmp/handover site --bare-pages

- `--at ADDRESS` is where the folder will be. A full address on that host and under that path is checked
  like any other link, with or without `www.`. In a subfolder, `/bakery/a.html` is the folder's a.html,
  and `/a.html` is under Missing, since it leaves the site's folder. So are the links that have no host
  and are resolved from a `<base>` on another host. `--home` is still named from the top of the folder.
  A page's address, such as `https://bakery.example/index.html`, is refused. If a folder really has such
  a name, end it with a slash.
- `--was HOST` names a host that you built the site on, and that will be shut down. Links to it are
  under Missing. It needs `--at`, and may be given several times.
- `--bare-pages` says that the host serves about.html at `about`.

## Limits
**Look before you delete an unreachable file.** It may be one such as robots.txt, or be named in a
place that isn't checked.

- Only HTML (.html, .htm, .xhtml) and CSS are read. Addresses aren't looked for in a script, a PHP
  page, an SVG file, a manifest or a comment. Nor are they in `srcdoc`, `cite`, `<param>`, an SVG
  attribute such as `fill`, a `data-` attribute other than `data-src` and `data-srcset`, or a `<meta>`
  other than a redirect, og:image and twitter:image. The #part of `icons.svg#cart` isn't checked.
- A page is known by the end of its name. One with another ending, such as .cgi or .php5, or with
  none, is taken for a plain file, and isn't listed under Unread.
- A folder's index page is its index.html, index.htm or index.php, in that order. No other name is tried,
  so a link to a folder that has only an index.asp or a default.html is under Missing.
- An `@import` is known to be ignored only if it comes after or inside a rule with braces. One that only
  follows a `@namespace`, or is in a `style` attribute, counts as working.
- Links to other sites aren't tried. Without `--at`, a full address on the site's own host counts as
  one of them.
- A host isn't matched with its xn-- spelling, so give `--at` and `--was` the one that your links use.
- An http: link on an https: site isn't reported.
- A private host is known by its spelling, as NOTES.md gives it. Others pass as other sites, such as
  shop.lan, a private IPv6 address, or 10.1 for 10.0.0.1.
- Without `--at`, a `<base>` on a public host is taken for the host that will serve the folder. So one
  that's left on a staging host isn't reported, and with `https://ann.example/bakery/` relative links
  are looked for in a folder called bakery.
- A link to a symbolic link is called fine, even if that leads nowhere. Unread warns of it.
- Capitals are matched letter for letter, so STRASSE for straße is under Missing, and not Capitals.

NOTES.md has the finer rules.

## What's proved
The proofs cover the middle of the job. Before them, the program reads the folder and the options, finds
the addresses and anchors, and picks out each address's scheme and host. After them, it draws the screen
and words the report. Those parts are only tested, so a link that the program overlooks is outside every
rule here. Nor is it proved that a damaged file can't stop the program.

Where an address leads:
- Each address becomes exactly one link, and there are no others. It's resolved from its own file or
  from that file's `<base>`. One that's marked as ignored by browsers goes under Missing instead.
  Marking those, and the ones that a `<base>` doesn't apply to, is only tested.
- In a file with no `<base>`, a plain address is followed step by step from the file's own folder, or
  from the top of the host if it starts with `/`. Plain means only ASCII letters, digits and `- _ . /`,
  with no host.
- An address with no scheme or host is never skipped as outside the site, whatever its `<base>` is.
- With `--at`, a path on the host is inside the site exactly when it begins with the site's path, in
  whole names. If only its capitals are wrong, the link goes under Capitals, or under Missing if no file
  matches. A link that leaves the site's path goes under Missing, unless it names a host.
- A full address on the site's host leads where its path does. One on an old host goes under Missing.

Whether its file is there:
- A link into the folder finds its file exactly when one has that very name or is that folder's index
  page, or with `--bare-pages` has that name with .html added. NOTES.md says which comes first. A
  symbolic link counts as a file, even if it leads nowhere.
- Otherwise the link goes under Capitals if a name matches but for its capitals or how its accents are
  encoded, and under Missing if none does. Names are compared by the Unicode tables that come with Stet.
- A plain address that ends in a slash is fine only if its folder has an index.html, index.htm or
  index.php of exactly that name.
- A link's anchor is looked for in the page that it leads to, if that page could be read.

Trails:
- A file is unreachable exactly when no trail leads to it from the home page. A link with the wrong
  capitals doesn't lead anywhere, and nor does loading an HTML page as a picture or in a `<link>`.
- An address that's marked as ignored by browsers is never a step of a trail.
- An opened file's trail leads there from the home page, and none has fewer clicks. An unreachable
  file gets the shortest trail that works if capitals are ignored, if there is one. That trail always
  has a link or a home page with the wrong capitals.

Lists and the report:
- A file's links out are all of its own, and its links in are all that other files have to it, once
  each. The same holds in an opened file.
- Each filter lists and counts exactly the files that have its problem. Unread has exactly those that
  were marked as unread.
- When r reads the folder again, the lists and any open file are those of the new reading. Going back
  passes through the same files in the same order, without those that are gone, and with none twice in
  a row.
- The files that go into a report are exactly those that a filter finds fault with, in the order of the
  list. Each has all of its own problems, once each, and no others. Writing them out as lines, and the
  counts above them, are only tested.

## What's only tested
- Reading the folder, and marking what couldn't be read or is built by a server. That includes a disk
  that fails partway.
- Decoding HTML, XHTML and CSS, and finding the addresses and anchors in them. That includes which
  addresses take a click, are loaded lazily, ignore a `<base>` or need quotes, which imports are late,
  which redirects have no delay, which `url()`s fetch nothing, and whether a `#part` matches an anchor.
- Where an address leads if it isn't plain, as with an escape, a space, an accent, a query, a `#part` or
  a host, and where a `<base>` or the home page's address does. That includes which hosts are private.
  Short paths are compared with a URL library, written from a file, from the top and in full.
- Reading `--at` and `--was`, refusing a page's address, and using them again after r. Finding an
  address's scheme, host and port, and whether those match the site's or an old host. Which `<base>` is
  on another host.
- The order of an opened file's links, and which of two trails with as many clicks is shown.
- The keys, keeping your place in the list after r, and all that's drawn. That includes how a step of a
  trail is shortened. Control characters in names, addresses, a link's words and the command line are
  tested never to reach the terminal.
- The report's text, the order of a file's problems in it, and that s saves the latest reading. An
  earlier report is replaced whole or left as it was, even if the disk or the power fails, the program
  is killed or two copies save at once.

Generated sites have style sheets, pictures, lazy loading, folder addresses, bases and links before them,
private hosts, escaped names, unread files, other home pages, subfolders, full addresses, old hosts, bare
pages, late imports, redirects with and without a delay, `@supports` conditions and a PHP folder.
They're checked from their text to the screen, before and after r, against a plain model. It also says
which files and lines their reports should name. A script opens a site of 5,000 pages in the built
program, and saves a report of 250,000 problems.

## What's checked as it runs
The runtime lets the program read the folder that you name and write handover-report.txt, and nothing
else. A save goes through a hidden file beside the report, which a kill may leave until the next save.

Before each save, the program checks that the report isn't a symbolic link and isn't inside the site.
It's proved that the second check is made, and passes, before anything is written. That it's given the
site's folder, and that both checks answer rightly, is only tested. They would miss a link that's made
just after them, or a site that's mounted in a second place.
