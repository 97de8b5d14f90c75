# Reviews

## 2027-01-09, at 0dac28e
I read all of src/ but the tests, and tried the built program:
- Odd labels, headings and ids, odd file names and encodings, spoiled files, and one page with 100,000 faulty fields.
- `--accept` with odd lines, and with its list in a pipe or behind a link. I found no bug in it.
- 4,000 editions out of order, with repeats, a slow and failing checker, kills and compaction, with and without `--by-source`. 27,000 calls of `status --accept` meanwhile gave no wrong verdict, and the notices added up.
- Checkers that can't start or answer oddly, state/ damaged or replaced while in use, and 50,000 pages.

### Bugs, worst first
The markup is short for a page's JSON. Each was run with `--checker example/checker --once`.

1. **An unlabeled list or text area passes, if its own content is taken for its label.**
   - Input: `<select id="c" aria-labelledby="c"><option>UK</option></select>`. Also `<textarea id="c" aria-labelledby="c">hi</textarea>`, and `<label><input list="l"><datalist id="l"><option>Leeds</option></datalist></label>`.
   - Right: `failed`, with `missing-label`, which SPEC.md asks for. A field's value or options don't name it. The same `select` without the attribute fails, and so does `<input id="c" aria-labelledby="c" value="x">`.
   - Seen: `passed`, for all three.
2. **Most kinds of broken ARIA reference pass.**
   - Input: `<button aria-controls="nope">Menu</button>`, on a page with no such id. Likewise `aria-owns`, `aria-activedescendant`, `aria-details`, and `aria-errormessage` on an invalid field.
   - Right: `failed`, with `broken-reference`, as for `aria-describedby="nope"`. README.md says that "broken ARIA references" are checked, and no page narrows that. A checker can't make up for it, since it sees one piece.
   - Seen: `passed`.
3. **A large `--batch` takes minutes where a smaller one takes seconds.**
   - Input: 50,000 pages, each a `main` with six `div`s of its own text, already taken in. Then a run with a checker of a new name, and `--batch 1000000`.
   - Right: about the 5 s that `--batch 1000` takes. README.md says to raise `--batch` for a checker that's slow to start, and gives no limit.
   - Seen: 260 s, of which the checker ran for 3. With 200,000 pieces, `--batch 50000` took 22 s, against 4 s.
4. **A heading with an unknown role, or a list of roles, is left out of the order.**
   - Input: `<h1>a</h1><h4 role="title">b</h4>`, or with `role="heading none"`.
   - Right: `failed`, with `heading-order`. ARIA takes the first role that it knows, or else the tag's, so a reader meets the skip.
   - Seen: `passed`. And a sound `h1`, `h2 role="title"`, `h3` fails.

### For the owner to decide
I saw each of these. The first eight follow from what README.md or NOTES.md says, but could hurt.
- **Accepting one false alarm can hide a real fault.** I accepted `contrast` for a footer's link over a photograph. A later page with the same link, white on white, then passed. And with `"at": "a[href]"`, one line accepted the faults of two different links.
- **A page still passes when its new edition is rejected unread.** One Latin-1 byte in its text, `"edition": "2"` or `2.0`, or a file cut short leaves edition 1 `passed`. Only the log, rejected/ and the exit code of `--once` tell.
- **A second file with the same edition is dropped,** and `--once` exits with 0. If both are waiting, "the first" means by name: a faulty z.json lost to a clean a.json that came later, and the page passed.
- **A late old edition can reopen a fixed finding,** despite rule 3. Mend a shared footer on /a, have /b's edition 2 rejected, and then deliver /b's edition 1 for the first time, with the old footer. The finding is opened again.
- **Pieces that look different share a result** under `<body id="dark">`, `<body text="#fff" link="#fff">` or `<font color="#fff">`, or beside a `<style>`, unless `settings` says so.
- **An unlabeled field passes inside `<template shadowrootmode="open">`,** though a browser shows it.
- **A mistyped `--checker` is saved before it fails.** `findings` then drops every checker's fault, and pages show `pending`, until a run with the right name.
- **Memory has no limit.** README.md's 230 KB page took 1.75 GB. I didn't try its 6.9 GB case.
- **A journal that's cut short, as by a bad copy, reads as an earlier state.** A page that had failed at edition 2 showed `passed` at edition 1, with no warning from `status`. The next `run` logs it once.
- **Only `input`, `select` and `textarea` count as fields,** so an unlabeled `<div role="textbox" contenteditable>` passes.
- **An answer with half an emoji in a message** (`"\ud83d"`, as JavaScript leaves when it shortens text) is refused each time. The fault is never recorded, and the page stays `pending`. A page may have such text.
- **Of two `--accept` options, only the last counts,** with no warning.

## 2027-01-09, a second review, at 3dc690a
The code is the same as above, so those findings stand, and aren't repeated. I read all of src/ but the tests and src/proofs/, and tried the built program where that review hadn't:
- What a piece inherits from several ancestors, 45 more cases of labels, headings and ids, and extreme values for the options.
- A reader that removes notices as they're written, a stop during delivery, an outage followed by a backlog, a crashing piece in a large batch, and steady publishing to a large portal.
- These showed no bug: hard and symbolic links in inbox/, a linked FOLDER, `nohup`, state from the build at 2c3f566, 500 pages of 9 MB at once (13.5 GB of memory), and 10,000 rejected files. On 3,000 random pages of awkward text, all 21,223 ids of a checker's sources matched my own, and accepting every source passed every page.

### Bugs, worst first
The markup is short for a page's JSON.

1. **A piece on black reuses the result of the same piece on white.**
   - Input: let ROW be `<tr><td><nav><a href="/" style="color:#000">Home</a></nav></td></tr>`. Publish /a as `<body bgcolor="#000"><table style="background:#fff">ROW</table></body>`, and run. Then publish /b as `<body style="background:#fff"><table bgcolor="#000">ROW</table></body>`, and run again.
   - Right: the `nav` is two pieces, each checked. It inherits a white background on /a, and a black one on /b, where its link can't be seen. Rule 1 forbids the reuse. README.md names both attributes as inherited, "outermost first", so a user has no cause to put this in `settings`.
   - Seen: `split` prints the same id and `inherited` for both, so no checker could tell them apart. Mine was asked about the `nav` once, and both pages `passed`. The same goes for `class` around `data-theme` or `style`, against the reverse.
2. **An ordinary stop can send hundreds of notices twice.**
   - Input: 2,000 pages, each with an unlabeled `<input name="N">` of its own. Run, mend them all, and run without `--once`. Send SIGTERM when 300 `gone` notices are in notices/. Pass on and remove those that are there, as README.md allows, and run again.
   - Right: only the notices that hadn't been delivered. Rule 4 promises one notice, and nothing crashed. No page tells a reader to expect a number again.
   - Seen: all 2,000, including the 400 that I'd removed, under the same numbers. With 20,000 `opened` notices, 4,600 came twice.
3. **A very large `--batch` panics.**
   - Input: one page, and `--batch 9223372036854775807`, meant as "no limit". Also 1000000000000000000.
   - Right: the page is checked, as with that number for `--jobs`, or the option is refused. The help only says "at least 1".
   - Seen: exit code 101, and `stopped: Where at src/schedule.stet:331 (not a valid Size)`.

### For the owner to decide
I saw each of these. The first seven follow from what README.md or NOTES.md says, but could hurt.
- **A page passes with unlabeled fields that a visitor will meet,** as in a closed accordion with `hidden="until-found"`. Under `<body aria-hidden="true">`, no heading or label is checked at all.
- **A script that waits for inbox/ to empty can read an old pass.** With inbox/ empty, `status` still showed edition 1 `passed`, while the faulty edition 2 was in taken/. The script has to compare `edition`.
- **One mistyped edition freezes a page.** After a clean edition 20270109, a faulty edition 2 was ignored with only a line in the log. `--once` exited with 0, and the page stayed `passed`.
- **After an 8 s outage, the busiest page goes last.** With 1,000,000 visits, it waited 92 s behind 1,200 later pages with one visit each, though the checker was well again.
- **One crashing piece undoes batching for many others.** With a checker that takes 1 s to start, 1,000 pieces and `--batch 1000`, one such piece made a 1 s run take 74 s.
- **Leaving out `--by-source` once** opens a finding for each faulty piece, and later runs with it never call those gone.
- **Checkers get names in lower case:** `baseUrl` in `settings` as `baseurl`, and SVG's `viewBox` as `viewbox`. Also, `"settings": {"dark": true}` is refused, though README.md doesn't say that values must be strings.
- **More pieces that differ share a result.** A `nav` in a `template` or a closed `dialog` is the same piece as one that shows. So is a figure with `src="chart.png"` on /a/ and on /b/, which names two different images.
- **Text that isn't shown can pass a page.** A label counts if it holds only a zero-width space, a `noscript`, or an icon's `<desc>` or `<metadata>`. An `h2` in a `noscript`, or under `inert`, hides a skip from `h1` to `h3`.
- **Some sound markup fails:** a label whose only icon is named by `aria-labelledby` or a `title` attribute, and a lazy image whose `noscript` copy repeats its id.
- **Steady publishing starves the checkers of a large portal.** I published 10 small pages a second for 30 s, with a checker that takes 0.1 s. In a new folder, one was left `pending`. With 50,000 pages already checked, 198 were.
- **inbox/tax/index.json and inbox/T.JSON are skipped without a word,** and `--once` exits with 0.
- **The journal's mode is 0600,** unlike the notices', so a release job under another account couldn't read it for `status`. I saw the mode, but didn't try another account.
- **`--jobs 300` ends the worker** with "too many files are open", under the usual limit of 1,024.
