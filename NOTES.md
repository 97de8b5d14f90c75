# Notes

## Open questions
- **Where may a page be cut?** The spec says "repeated branches". Cuts are made at landmarks and blocks, by the page alone, and equal branches are then found by their content. So a finding doesn't depend on which page came first. But a repeated paragraph inside a block that differs on each page is only shared if it's marked `data-fragment`.
- **Is an ancestor's `class` an inherited setting?** It's taken to be, since it can change a piece's colors, and a wrong pass is worse than a second check. A portal that puts a class of each page's own on `<body>` has to leave it out, or its pages share nothing.

## Rules that must always hold
1. A result is reused only for a piece with the same content and inherited settings.
2. A page never passes while one of its pieces is unchecked.
3. A late result, or a late copy of an old edition, never reopens a fixed finding.
4. The team gets one finding for each faulty piece, with the pages that it affects, and one notice when it's gone.
5. A checker isn't asked about a piece that it has answered or is working on, and the busiest pages go first.
6. A crash or a power cut loses no published page and no notice.
