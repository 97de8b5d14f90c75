# Reviews

## 2027-01-09, at 0dac28e
I read all of src/ but the tests, and tried the built program:
- Odd labels, headings and ids, odd file names and encodings, spoiled files, and one page with 100,000 faulty fields.
- `--accept` with odd lines, and with its list in a pipe or behind a link. I found no bug in it.
- 4,000 editions out of order, with repeats, a slow and failing checker, kills and compaction, with and without `--by-source`. 27,000 calls of `status --accept` meanwhile gave no wrong verdict, and the notices added up.
- Checkers that can't start or answer oddly, state/ damaged or replaced while in use, and 50,000 pages.

### Bugs, worst first
The markup is short for a page's JSON. Each was run with `--checker example/checker --once`.

1. **An unlabeled list or text area passes, if its own content is taken for its label.**
   - Input: `<select id="c" aria-labelledby="c"><option>UK</option></select>`. Also `<textarea id="c" aria-labelledby="c">hi</textarea>`, and `<label><input list="l"><datalist id="l"><option>Leeds</option></datalist></label>`.
   - Right: `failed`, with `missing-label`, which SPEC.md asks for. A field's value or options don't name it. The same `select` without the attribute fails, and so does `<input id="c" aria-labelledby="c" value="x">`.
   - Seen: `passed`, for all three.
2. **Most kinds of broken ARIA reference pass.**
   - Input: `<button aria-controls="nope">Menu</button>`, on a page with no such id. Likewise `aria-owns`, `aria-activedescendant`, `aria-details`, and `aria-errormessage` on an invalid field.
   - Right: `failed`, with `broken-reference`, as for `aria-describedby="nope"`. README.md says that "broken ARIA references" are checked, and no page narrows that. A checker can't make up for it, since it sees one piece.
   - Seen: `passed`.
3. **A large `--batch` takes minutes where a smaller one takes seconds.**
   - Input: 50,000 pages, each a `main` with six `div`s of its own text, already taken in. Then a run with a checker of a new name, and `--batch 1000000`.
   - Right: about the 5 s that `--batch 1000` takes. README.md says to raise `--batch` for a checker that's slow to start, and gives no limit.
   - Seen: 260 s, of which the checker ran for 3. With 200,000 pieces, `--batch 50000` took 22 s, against 4 s.
4. **A heading with an unknown role, or a list of roles, is left out of the order.**
   - Input: `<h1>a</h1><h4 role="title">b</h4>`, or with `role="heading none"`.
   - Right: `failed`, with `heading-order`. ARIA takes the first role that it knows, or else the tag's, so a reader meets the skip.
   - Seen: `passed`. And a sound `h1`, `h2 role="title"`, `h3` fails.

### For the owner to decide
I saw each of these. The first eight follow from what README.md or NOTES.md says, but could hurt.
- **Accepting one false alarm can hide a real fault.** I accepted `contrast` for a footer's link over a photograph. A later page with the same link, white on white, then passed. And with `"at": "a[href]"`, one line accepted the faults of two different links.
- **A page still passes when its new edition is rejected unread.** One Latin-1 byte in its text, `"edition": "2"` or `2.0`, or a file cut short leaves edition 1 `passed`. Only the log, rejected/ and the exit code of `--once` tell.
- **A second file with the same edition is dropped,** and `--once` exits with 0. If both are waiting, "the first" means by name: a faulty z.json lost to a clean a.json that came later, and the page passed.
- **A late old edition can reopen a fixed finding,** despite rule 3. Mend a shared footer on /a, have /b's edition 2 rejected, and then deliver /b's edition 1 for the first time, with the old footer. The finding is opened again.
- **Pieces that look different share a result** under `<body id="dark">`, `<body text="#fff" link="#fff">` or `<font color="#fff">`, or beside a `<style>`, unless `settings` says so.
- **An unlabeled field passes inside `<template shadowrootmode="open">`,** though a browser shows it.
- **A mistyped `--checker` is saved before it fails.** `findings` then drops every checker's fault, and pages show `pending`, until a run with the right name.
- **Memory has no limit.** README.md's 230 KB page took 1.75 GB. I didn't try its 6.9 GB case.
- **A journal that's cut short, as by a bad copy, reads as an earlier state.** A page that had failed at edition 2 showed `passed` at edition 1, with no warning from `status`. The next `run` logs it once.
- **Only `input`, `select` and `textarea` count as fields,** so an unlabeled `<div role="textbox" contenteditable>` passes.
- **An answer with half an emoji in a message** (`"\ud83d"`, as JavaScript leaves when it shortens text) is refused each time. The fault is never recorded, and the page stays `pending`. A page may have such text.
- **Of two `--accept` options, only the last counts,** with no warning.
