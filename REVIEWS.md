# Reviews

## 2027-01-08, at 54ca7a0
I found two bugs, both on unusual input, and none in saving the report.

### What I tried
All of it was in the built program, in a terminal.
- Saving from beside, inside and below the site, and from a folder that's gone. Saving over a symbolic
  link, a hard link and a pipe, past a limit on file size, from two copies at once, and with a kill
  partway. The earlier report always stayed whole. A kill leaves a hidden file, until the next save.
- Deleting, replacing and relinking the site while it's open, and 3,000 random keys among resizes down
  to one cell.
- Markup and CSS that only resemble links, a dozen encodings, files cut short, and names with control
  characters or invalid UTF-8. `--at`, `--was`, `--bare-pages` and `<base>` together.
- 100,000 files, a trail of 20,000 clicks, 200,000 links in a page and a data: address of 21 MB. No step
  took as much as 2 seconds.

I didn't try permissions, since I ran as root. What a browser does is from the standards, and not a run.

### Bugs, worst first
**1. A `<base>` is applied to the style sheets and scripts that come before it.** index.html links to
docs/a.html, which has:

    <link rel=stylesheet href="style.css"><script src="app.js"></script>
    <base href="/">

- Right answer: these lead to docs/style.css and docs/app.js. A browser fetches each as it meets the
  tag, before there's any base, and NOTES.md says that a `<base>` counts "as in a browser".
- With the two files at the top, a visitor gets neither. The program calls both links fine, and the
  report is just `Missing 0, Anchors 0, Capitals 0, Unreachable 0, Unread 0`.
- With the two files in docs/, the page works. The program says "missing: style.css" and "missing:
  app.js", and of each file in use, "Unreachable: no other page or style sheet links here."

The test at src/site.tests:19 has a `<link>` before its `<base>`, so look at it too.

**2. A `url()` in an `@supports` condition is reported as a broken link** (minor). index.html has:

    <style>@supports (mask-image: url(test.svg)) { p { color: red } }</style>

- Right answer: no problems. The condition only asks whether the syntax is known, and fetches nothing.
- The program counts `Missing 1`, and the report has `Line 1: test.svg → missing: test.svg`.

### For the owner to decide
I saw each of these. They look deliberate or lie outside the rules, but could hurt a user.

A fault passes in silence:
- After an r that failed, s saves the old results. The screen says that they're old, but the report
  doesn't. Nor does a report say whether `--at` was given, without which full addresses go unchecked.
- Without `--at`, a page with `<base href="https://staging.example/">` has no problems.
- `http://shop.lan/`, `http://10.1/` and `http://[fd00::1]/` pass as other sites. So does a broken link
  on the xn-- spelling of the site's own host.
- p.php5 has a broken link inside, and is under neither Missing nor Unread.
- `<use href="i.svg#no">` passes, though i.svg has no such part. So does a broken link in `<noframes>`.
- A link to a symbolic link that leads nowhere isn't under Missing. Only Unread hints at it.
- A folder with both a.png and A.png has no problems, though a client's laptop may keep only one.

Something that works is called broken, or looks safe to delete:
- `blog/` says "missing: blog/index.html" when there's a blog/index.php, and that file is unreachable.
- `<div data-src="hero.jpg">` leaves hero.jpg unreachable. A ticket asked for that, but README.md's
  Limits read as if `data-src` were read on every element.
- A style sheet in Windows-1251 with no `@charset` is read as Windows-1252, where a browser takes its
  page's encoding. So `url(фон.png)` says "missing: ôîí.png", and фон.png is unreachable.
- A style sheet that an .xhtml page names only in `<?xml-stylesheet?>` is unreachable.
- The placeholders `href="#!"`, `href="#0"` and `<template><img src="{{y}}">` go into the report.

On the screen:
- After `handover .`, s never saves. That's the open question in NOTES.md.
- At 60 columns, four of the example's six filters lose their counts, as in `Missing…`.
