# Website Handover Browser

This terminal program shows what is really in a website's folder, before you hand it to a client. It
reads the pages and style sheets, and finds broken links, files that the home page never leads to, and
names that only work on your laptop. It never changes the site.

## Check a site
**1. Open it.** These commands build the program, and open a copy of a small site that has some faults.

    stet build -o tmp/handover
    cp -R example tmp/site
    cd tmp
    ./handover site

**2. Find a problem.** The screen lists each file with its links in and out, and the fewest clicks that
reach it from the home page. The panel explains the chosen file's problems.

```
site  9 files, 15 links
 All 9   Missing 2   Anchors 1   Capitals 1   Unreachable 3   Unread 0
←→ or 1-6 to filter. Every file in the folder.
────────────────────────────────────────────────────────────────────────────────
File                                 In   Out Clicks Problems
about.html                            1     6      1 missing, anchor, capitals
css/main.css                          3     1      0
img/logo.svg                          1     0      0
img/paper.svg                         1     0      0
img/team.svg                          1     0      - unreachable
index.html                            1     4      0
menu/index.html                       2     2      2 missing
old/easter.html                       1     1      - unreachable
old/winter.html                       1     1      - unreachable
╭ about.html (page) ───────────────────────────────────────────────────────────╮
│Line 5: img/Team.svg → capitals differ from img/team.svg                      │
│Line 6: file:///Users/ann/Desktop/oven.jpg → only works on the author's compu…│
│Line 8: menu/#cakes → no #cakes in menu/index.html                            │
╰──────────────────────────────────────────────────────────────────────────────╯
enter open  r read again  s save  q quit
```

The second line has the filters. Missing, Anchors and Capitals list the files that *contain* a bad link,
since those are the ones to edit. Unread lists what couldn't be checked, such as a PHP page.

**3. Mend it.** Leave the program open. In your editor, change `Team.svg` to `team.svg` on line 5 of
tmp/site/about.html.

**4. Press r** to read the folder again. Capitals falls to 0, and the picture is no longer unreachable.

**5. Press s** to save the problems that are left, and then q to quit. This is tmp/handover-report.txt:

```
Missing 2, Anchors 1, Capitals 0, Unreachable 2, Unread 0
about.html
  Line 6: file:///Users/ann/Desktop/oven.jpg → only works on the author's computer
  Line 8: menu/#cakes → no #cakes in menu/index.html
menu/index.html
  Line 6: prices.pdf → missing: menu/prices.pdf
old/easter.html
  Unreachable: there are links here, but none on a trail from the home page.
old/winter.html
  Unreachable: there are links here, but none on a trail from the home page.
```

The report covers the whole site as it was last read, whichever filter is chosen, and its first line
counts files. It's saved in the folder that you started from, in place of any earlier one. Start outside
the site, since a report is never saved inside it or through a symbolic link. The screen then says
"Not saved:" and why.

## Keys
| Key | In the list | In an opened file |
|-|-|-|
| ↑ ↓, Page Up, Page Down, Home, End | choose a file | choose a link, or a step of the trail |
| ← → | choose a filter, as 1 to 6 do | switch between links out and links in |
| Enter | open the file, to see the shortest trail of clicks to it | open the file that's chosen |
| Tab | | switch between the trail and the links |
| Esc or Backspace | | go back, or press l to go straight to the list |

The keys r, s and q work everywhere.

## Options
- `--home old/easter.html` names the home page, from the top of the folder, if it isn't the index page.
- `--at https://ann.example/bakery/` says where the folder will be. Full addresses under that one are
  then checked too. There `/bakery/a.html` is the folder's a.html, and `/a.html` is under Missing. A
  page's address is refused, so end a folder's with a slash if it's named like a page.
- `--was staging.ann.example` names a host that will be shut down, and puts links to it under Missing.
  It needs `--at`, and may be given several times.
- `--bare-pages` says that the host serves about.html at `about`.

## Limits
**Look before you delete an unreachable file.** It may be one such as robots.txt, or be named in a
place that isn't checked. If the home page is index.php, its links aren't read, so every other file is
unreachable.

Some addresses aren't found:
- Only HTML (.html, .htm, .xhtml) and CSS are read. Addresses aren't looked for in a script, a PHP
  page, an SVG file, a manifest or a comment. Nor are they in `srcdoc`, `cite`, `usemap`, `<param>`,
  `<noframes>`, `<?xml-stylesheet?>`, an SVG attribute such as `fill`, or a `<meta>` other than a
  redirect, og:image and twitter:image. The #part of `icons.svg#cart` isn't checked.
- The only `data-` attributes that are read are `data-srcset` and `data-src`. The second is read only on
  elements whose `src` is, so not on a `<div>`.
- A page is known by the end of its name. One with another ending, such as .cgi or .php5, or with
  none, is taken for a plain file, and isn't listed under Unread.

Some faults pass:
- Links to other sites aren't tried. Without `--at`, a full address on the site's own host counts as
  one of them. So do `htp://`, `smb://` and `blob:` addresses, and slips such as `//about.html`.
- A private host is known by its spelling, as NOTES.md gives it. Others pass as other sites, such as
  shop.lan, a private IPv6 address, or 10.1 for 10.0.0.1. So does localhost with wide or escaped dots.
- A host isn't matched with its xn-- spelling, so give `--at` and `--was` the one that your links use.
- An http: link on an https: site isn't reported.
- Without `--at`, a `<base>` on a public host is taken for the host that will serve the folder. So one
  that's left on a staging host isn't reported, and with `https://ann.example/bakery/` relative links
  are looked for in a folder called bakery.
- An `@import` is known to be ignored only if it comes after or inside a rule with braces. One that only
  follows a `@namespace`, or is in a `style` attribute, counts as working. So does a `srcset` entry that
  browsers drop, such as `c.png 480px`.
- A link to a symbolic link is called fine, even if that leads nowhere. Unread warns of it. Nothing warns
  of a picture that nobody may read, or of two files whose names differ only in capitals.

Some verdicts can be wrong:
- A folder's index page is its index.html, index.htm or index.php, in that order. No other name is tried,
  so a link to a folder that has only an index.asp or a default.html is under Missing.
- Placeholders and routes are reported, such as `#!`, `#/about`, `index.php/about` and `{{picture}}`.
- After an `<svg>` with no end tag, a script's text may be taken for links.
- A `<base>` in a `<template>` or an `<svg>` is obeyed, though browsers ignore it.
- A `url()` in a custom property is resolved from where it's written, and not from where it's used.
- A style sheet that declares no encoding doesn't take its page's, so a name in it may be misread.
- A link in a `style` attribute of several lines may be given the wrong line.
- Capitals are matched letter for letter, so STRASSE for straße is under Missing, and not Capitals.

A narrow or short terminal hides counts and links. The report doesn't say which options were given, or
that its results are old because r couldn't read the folder. NOTES.md has the finer rules.

## What's proved and what's only tested
The proofs cover the middle of the job, from the addresses that were found to the lists that the screen
and the report are given. Above all, these things are proved:
- Each address becomes exactly one link, resolved from its own file or that file's `<base>`. One with no
  scheme or host is never skipped as outside the site. One that's marked as ignored by browsers goes
  under Missing, and is never a step of a trail.
- In a file with no `<base>`, a plain address is followed step by step to its place. Plain means only
  ASCII letters, digits and `- _ . /`, with no host.
- With `--at`, a path on the host is inside the site exactly when it begins with the site's path, in
  whole names. A full address on an old host goes under Missing.
- A link into the folder finds its file exactly when one has that very name, is that folder's index page,
  or with `--bare-pages` has .html added. Otherwise it goes under Capitals or Missing.
- A file is unreachable exactly when no trail of working links leads to it from the home page. An opened
  file's trail does lead there, and none has fewer clicks.
- Each filter lists exactly the files that have its problem, also after r. The report is given exactly
  the files that have problems, each with all of its own.

What comes before that is only tested, so a link that the program overlooks is outside every rule above.
That's reading the folder and the options, finding addresses and anchors, and marking the addresses that
browsers ignore or that a `<base>` doesn't apply to. It's also picking out and judging schemes and hosts,
and following a `<base>` or an address that isn't plain.

What comes after is only tested too: the keys, the screen, the report's text, and that an earlier report
is replaced whole or left as it was. Nor is it proved that a damaged file can't stop the program. The
tests compare generated sites with a plain model, and open one of 5,000 pages in the built program.

The runtime lets the program read only the folder that you name, and write only the report. That goes
through a hidden file, which a kill may leave until the next save. Before each save, the program checks
that the report isn't a symbolic link or inside the site. That those checks answer rightly is only tested,
and they would miss a link that's made just after them, or a site that's mounted in a second place.
