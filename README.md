# Website Handover Browser

A full-screen terminal program that shows what is really in a website's folder before you hand it
over. It reads the pages and style sheets, lists each file with its links in and out, and picks out
broken addresses, unreachable files and names that only work on your laptop.

    stet build -o tmp/handover
    tmp/handover example                         # a small site with some faults
    tmp/handover example --home old/easter.html  # if the home page isn't index.html

```
example  9 files, 15 links
 All 9   Missing 2   Anchors 1   Capitals 1   Unreachable 3   Unread 0

File                                 In   Out Clicks Problems
about.html                            1     6      1 missing, anchor, capitals
css/main.css                          3     1      0
img/team.svg                          1     0      - unreachable
```

| Key | In the list | In an opened file |
|-|-|-|
| ↑ ↓, Page Up, Page Down, Home, End | choose a file | choose a link, or a step of the trail |
| ← → | choose a filter, as 1 to 6 do | switch between links out and links in |
| Enter | open the file, to see the shortest trail of clicks to it | open the file that's chosen |
| Tab | | switch between the trail and the links |
| Esc or Backspace | | go back, or press l to go straight to the list |
| r | read the folder again, after you've mended something | the same |
| q | quit | the same |

Missing, Anchors and Capitals list the files that *contain* a bad link, since those are the ones to
edit. Unread lists what couldn't be checked.

Only HTML (.html, .htm, .xhtml) and CSS are read, and links to other sites aren't tried. **A file
that only a script, an SVG or a manifest uses is listed as unreachable,** and so is one such as
robots.txt, so look before you delete. NOTES.md has the finer rules.

## What's proved
- Once an address has been turned into the names that a server would try, it's called fine exactly
  when a file has one of those very names. If one matches only with capitals ignored, it's marked as
  that, and never as fine or missing.
- Of the links that were found, those that work on a server decide what's reachable. A file is
  unreachable exactly when no trail of them leads to it from the home page.
- The trail that's worked out for a reachable file leads there from the home page, and none has fewer
  clicks.
- Each filter picks exactly the files that have a link marked with its problem, or that are
  unreachable or unread.

## What's only tested
Reading the folder, finding addresses and anchors in HTML and CSS, resolving an address from its file
(compared with a URL library), which names a server tries, which letters are each other's capitals,
links in, and all that's drawn. Generated sites are checked from their HTML to their filters against
a plain model, and a script opens a site of 5,000 pages in the built program.

The program can't change your site: the runtime lets it read the folder that you name, and nothing else.
