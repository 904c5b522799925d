# Notes

## Open questions about the spec
- **Does a link with the wrong capitals lead to its file?** We say no, since it fails on the client's
  server. A file that only such links reach is unreachable, and opening it shows the trail that works
  on the laptop, so that nobody takes it for a leftover.
- **Does `<base href>` count?** The spec resolves addresses from the file that contains them. We
  resolve a page's `<base>` from the page, and its other addresses from that, as a browser does.
  A base on another host is taken for the host that will serve this folder.

## Rules that must always hold
1. An address is resolved from the file that contains it, so a style sheet's pictures are looked for
   from the style sheet, and not from the page that uses it.
2. A link that matches a file only when capitals are ignored is always reported.
3. A link is never called fine unless the folder has a file of exactly that name.
4. A file is unreachable exactly when no trail of working links leads to it from the home page. Pages
   that link only to each other are unreachable.
5. The trail that I'm shown really leads from the home page to the file, and none has fewer clicks.
6. A filter never hides a file that has its problem, and I'm told of any page that couldn't be read.
7. Looking at my site never changes it.
