# Notes

## Open questions
None.

## Rules that must always hold
1. A result is reused only for a piece with the same content and inherited settings. Two pieces never share one if their ancestors give them the attributes that keep every value in a different order.
2. A page never passes while one of its pieces is unchecked, or while a newer edition of it is known to have been rejected, whatever has been accepted.
3. A late result, or a late copy of an old edition, never reopens a fixed finding or a source that has been called gone. Only a newly published edition or a change of checkers can reopen a source.
4. The team gets one finding for each faulty piece, with the pages that it affects, and one notice when it's gone. With `--by-source`, its notices are about sources in the same way.
5. A checker isn't asked about a piece that it has answered or is working on, and the busiest pages go first. But a piece that crashes the checker, or keeps failing, never keeps another unchecked.
6. A crash or a power cut loses no published page and no notice. An ordinary stop, by SIGTERM, SIGINT or SIGHUP, neither loses a notice nor repeats one.
7. A rejected file never opens a finding or a source, or has one called gone.
8. Every known fault belongs to exactly one source, which lists exactly the pages that have it. Sharing a source never spares a piece its check, or changes a verdict.
9. A fault fails each page that has it, whether it's a checker's, a broken reference, an unlabeled field or a skipped heading level. Only listing its source for `status --accept` excuses it.
10. Accepting a fault changes nothing in FOLDER.

## Other rules
### Pages and their files
- URLs are compared as they're written.
- A tree more than 1,000 elements deep is rejected, so that it can't overflow the worker's stack. So is a file of 1 GiB or more.
- A file that repeats a name in an object is rejected, but still counts as JSON, so its page is `rejected`. If it gives two different URLs or editions, it changes no page.
- A rejected file replaces an earlier one of its name in rejected/.
- The 16 MiB for a page's `settings`, `inherited` and `nesting` includes their braces and brackets but not those three names, and counts a piece each time that it's on the page.

### Pieces
- A page is cut by its own markup alone. A repeated paragraph inside a block that differs on each page is only shared if it's marked `data-fragment`.
- A piece inherits its ancestors' `lang`, `xml:lang`, `dir` and `contenteditable` (the nearest of each), and all their `class`, `style`, `bgcolor`, `hidden`, `aria-hidden`, `inert`, `disabled` and `aria-disabled`, and `data-` attributes whose names contain `theme` or `color`. So pages that each have a class of their own on `<body>` share nothing.
- The order of attributes, and the case of tags and names, don't make another piece. Any other difference does, even in spaces.

### Whole-page checks
- A page may begin with a heading of level 1 or 2, and then go down one level at a time. After a `dialog` with no `open` attribute, the order goes on from the level before it. What's inside it is checked like the rest.
- For heading order, an element's role is the first word of `role`, in any case, that's a non-abstract role of WAI-ARIA 1.2 or begins with `doc-` or `graphics-`. If there's none, its tag decides. Where a page is cut goes by the whole of `role`.
- A field is labeled by a `label`, `aria-label`, `aria-labelledby` or `title` that has text. An image's `alt` and a button's caption count as text. A placeholder isn't a label. A `label` with no `for` only labels the first control inside it, even if that's a button or is hidden.
- Nothing inside a `select`, `textarea` or `datalist` labels a field, however it's reached. Their own `aria-label` isn't inside them, so it counts. So does a field's own `aria-label` or `title`, wherever the field is.
- Apart from repeated ids, the whole-page checks report nothing under `hidden`, `aria-hidden="true"`, `template`, `datalist`, `script` or `style`. They don't read CSS.
- An id inside a `template` isn't on the page, so it's neither reported nor makes another a repeat. The template's own id counts.
- A reference to an id means its first use, which may be hidden. Each attribute is read as a list of ids, even one that ARIA gives a single id.
- White space in a role, a list of ids or a state such as `aria-invalid` is HTML's: a space, a tab, a form feed or a line's end. A no-break space isn't.

### Checkers and runs
- A piece is as urgent as the busiest page that it's on. In a tie, the piece on more pages goes first.
- What a checker leaves running is killed 1 s after it exits, and its answers still count.
- A run fails if its checker prints more than 128 MiB of answers, or of errors.
- A failed run's pieces are tried again after 1 s, 5 s, 30 s, 2 min and then every 10 min. Any failure sets all of that checker's retries back to one piece at a time. After three failures a piece shares no run with those that have failed less often. `--once` then gives up on it, after a fourth run by itself if it wasn't alone in the third.
- `run` exits with 1 if a checker can't be started or the disk fails. With `--once` it also does if it rejected a file or left a piece unchecked. Findings don't change the exit code.

### Findings and notices
- An edited piece is a new piece. The old finding is called gone when its piece has left the last page, which may be before the new piece has been checked. So a new stylesheet in `settings` calls every finding gone, and then opens each anew.
- There's no notice when an open finding's pages or faults change, even if a slow checker adds one. `findings` lists what's known to be faulty now.
- A newer edition that brings a faulty piece back reopens its finding with no new check, since results are kept for good.
- Each worker numbers its notices from above both the last that it saved and the highest in notices/, so state/ that's put back from a backup replaces none either. Only a name that the worker would write, such as 00000041.json, counts.

### Sources
- An `at` that names a hole means the piece's root. If tags that contain ` > ` give two elements of a piece the same path, it means the first.
- The 60 characters in a source's name are code points. An empty `src` still counts as one, so that name ends in a space. Messages are sorted by their bytes.
- An open source that no page has isn't listed by `sources`, even while a piece that awaits a checker keeps it from being called gone. A piece that `--once` gave up on still awaits one.
- In a list for `--accept`, a line ends with LF or CR LF, and a byte-order mark at the start is skipped. The white space around a line may be any of Unicode's, but only a space or a tab sets off a reason. A reason or a comment needn't be UTF-8.
