# Reviews

## 2027-01-08, at 54ca7a0
I found two bugs, both on unusual input, and none in saving the report.

### What I tried
All of it was in the built program, in a terminal.
- Saving from beside, inside and below the site, and from a folder that's gone. Saving over a symbolic
  link, a hard link and a pipe, past a limit on file size, from two copies at once, and with a kill
  partway. The earlier report always stayed whole. A kill leaves a hidden file, until the next save.
- Deleting, replacing and relinking the site while it's open, and 3,000 random keys among resizes down
  to one cell.
- Markup and CSS that only resemble links, a dozen encodings, files cut short, and names with control
  characters or invalid UTF-8. `--at`, `--was`, `--bare-pages` and `<base>` together.
- 100,000 files, a trail of 20,000 clicks, 200,000 links in a page and a data: address of 21 MB. No step
  took as much as 2 seconds.

I didn't try permissions, since I ran as root. What a browser does is from the standards, and not a run.

### Bugs, worst first
**1. A `<base>` is applied to the style sheets and scripts that come before it.** index.html links to
docs/a.html, which has:

    <link rel=stylesheet href="style.css"><script src="app.js"></script>
    <base href="/">

- Right answer: these lead to docs/style.css and docs/app.js. A browser fetches each as it meets the
  tag, before there's any base, and NOTES.md says that a `<base>` counts "as in a browser".
- With the two files at the top, a visitor gets neither. The program calls both links fine, and the
  report is just `Missing 0, Anchors 0, Capitals 0, Unreachable 0, Unread 0`.
- With the two files in docs/, the page works. The program says "missing: style.css" and "missing:
  app.js", and of each file in use, "Unreachable: no other page or style sheet links here."

The test at src/site.tests:19 has a `<link>` before its `<base>`, so look at it too.

**2. A `url()` in an `@supports` condition is reported as a broken link** (minor). index.html has:

    <style>@supports (mask-image: url(test.svg)) { p { color: red } }</style>

- Right answer: no problems. The condition only asks whether the syntax is known, and fetches nothing.
- The program counts `Missing 1`, and the report has `Line 1: test.svg → missing: test.svg`.

### For the owner to decide
I saw each of these. They look deliberate or lie outside the rules, but could hurt a user.

A fault passes in silence:
- After an r that failed, s saves the old results. The screen says that they're old, but the report
  doesn't. Nor does a report say whether `--at` was given, without which full addresses go unchecked.
- Without `--at`, a page with `<base href="https://staging.example/">` has no problems.
- `http://shop.lan/`, `http://10.1/` and `http://[fd00::1]/` pass as other sites. So does a broken link
  on the xn-- spelling of the site's own host.
- p.php5 has a broken link inside, and is under neither Missing nor Unread.
- `<use href="i.svg#no">` passes, though i.svg has no such part. So does a broken link in `<noframes>`.
- A link to a symbolic link that leads nowhere isn't under Missing. Only Unread hints at it.
- A folder with both a.png and A.png has no problems, though a client's laptop may keep only one.

Something that works is called broken, or looks safe to delete:
- `blog/` says "missing: blog/index.html" when there's a blog/index.php, and that file is unreachable.
- `<div data-src="hero.jpg">` leaves hero.jpg unreachable. A ticket asked for that, but README.md's
  Limits read as if `data-src` were read on every element.
- A style sheet in Windows-1251 with no `@charset` is read as Windows-1252, where a browser takes its
  page's encoding. So `url(фон.png)` says "missing: ôîí.png", and фон.png is unreachable.
- A style sheet that an .xhtml page names only in `<?xml-stylesheet?>` is unreachable.
- The placeholders `href="#!"`, `href="#0"` and `<template><img src="{{y}}">` go into the report.

On the screen:
- After `handover .`, s never saves. That's the open question in NOTES.md.
- At 60 columns, four of the example's six filters lose their counts, as in `Missing…`.

## 2027-01-09, at 7060c36
This review looked where the one above didn't. The code hasn't changed, so that one's bugs still stand.
I found five more, all on mistaken or unusual markup. I found no panic, lost data or slow step.

### What I tried
All of it was in the built program, in a terminal.
- Permissions, as root without its right to ignore them: pages, folders and a site that can't be read,
  also at r, and a report or its folder that can't be written. Each was reported, and a read-only report
  stayed as it was.
- Options before the folder and given twice, a site inside another, and a path of 6,000 bytes.
- 20,000 generated addresses with escapes, backslashes, dots, queries and #parts, under `--at`, against
  Node's URL parser. They differed only as NOTES.md says.
- Markup that a browser ignores or repairs, inline SVG, XHTML, a late `<meta charset>`, and line numbers.
- Focus and scrolling after empty filters, going back and r. Keys in a burst, a paste, Ctrl-Z, four
  signals, a hangup, and redirected input and output.
- Twelve kinds of page or style sheet with a piece repeated 80,000 times, and 4,000 redirects in a chain.
  Each opened in under a second. Memory stayed level over 75 presses of r.

What a browser does is from the standards, and not a run, except for the hosts in bug 5.

### Bugs, worst first
**1. A redirect or an `@import` that browsers ignore counts as a working link.** Two inputs:

    index.html:  <meta http-equiv="refresh" content="url=about.html">

    a.css:       p { color: red }
                 @import "b.css";

In the second, index.html loads a.css. Nothing else names about.html or b.css.
- Right answer: about.html and b.css are unreachable, by rules 4 and 5 in NOTES.md. A browser ignores a
  refresh that doesn't begin with its delay, and an `@import` that comes after a style rule. So a visitor
  is stuck on a blank home page, or never gets b.css.
- For each, the report is just `Missing 0, Anchors 0, Capitals 0, Unreachable 0, Unread 0`. The trails
  end "opens  line 1 → about.html" and "loads  line 2 → b.css".
- A refresh with no delay also gives false alarms: `content="no-cache"` says "missing: no-cache".

**2. After an `<svg>` with no end tag, a script's text is taken for links.** index.html has:

    <button><svg><path d="M0 0h9"/></button>
    <script>h = '<a href="' + u + '">'</script>

- Right answer: no problems. In a browser `</button>` closes the `<svg>`, and README.md says that
  addresses aren't looked for in a script. With `</svg>` put in, the program agrees.
- The report has `Line 2: ' + u + ' → missing: ' + u + '`. The same happens with a `<textarea>`.

**3. A link in a `style` attribute of several lines gets the wrong line** (minor). index.html has:

    <div
      class="hero"
      style="
        color: red;
        background: url(gone.png);
      "
    ></div>

- Right answer: line 1, since NOTES.md says that it's the line on which the tag begins. Line 5, where
  the address is, would also make sense.
- The report has `Line 3: gone.png → missing: gone.png`.

**4. A `<base>` inside a `<template>` or an `<svg>` is obeyed** (minor). about.html is there, and
index.html has:

    <template><base href="/x/"></template><a href="about.html">

- Right answer: no problems. A browser ignores that `<base>`, and NOTES.md counts only a template's links
  and anchors.
- The program says "missing: x/about.html", and that about.html is unreachable.

**5. A link to localhost passes if its dots are wide or escaped** (minor). index.html links to
`http://127。0。0。1:8000/`, `http://127%2e0.0.1/` and `http://app%2elocalhost/`.
- Right answer: each "only works on the author's computer". NOTES.md says that such a dot is a dot, and
  Node's URL parser gives 127.0.0.1 and app.localhost.
- The program reports none of the three, though it does report `http://192。168。0。1/`.

### For the owner to decide
I saw each of these. They look deliberate or lie outside the rules, but could hurt a user.

A fault passes in silence:
- `--at https://bakery.example/index.html`, as copied from an address bar, is taken for a folder. A link
  to `https://bakery.example/gone.html` is then a neighbor's, and the report is clean.
- `htp://example.org`, `//about.html`, `https://www.example .com`, `smb://nas/a.pdf` and a pasted `blob:`
  address pass as outside the site.
- A picture that nobody may read is called fine, and isn't under Unread. A server would refuse it.
- `srcset="c.png 480px"` is called fine, though a browser drops it. `usemap="#Map"` isn't checked.

Something that works is called broken, or looks safe to delete:
- `style="--bg: url(../img/a.png)"` in index.html, used by `var(--bg)` in css/a.css, is resolved from the
  page, as rule 1 says. A browser resolves it from the style sheet. So this one "climbs out of the
  folder" and its picture is unreachable, while `url(img/a.png)`, which is broken, passes.
- A page that's linked only from one that can't be read gets "no other page or style sheet links here".
  The screen warns that results may be wrong, but the report doesn't.
- `index.php/about` is missing, and a script's route such as `#/about` is a missing anchor.

On the screen:
- If I mend the chosen file under Missing and press r, the choice jumps to the top of the list. In an
  opened file, r goes back to the first link out.
