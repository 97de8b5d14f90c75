import clock { FakeRandom }
import codec
import system { Disks, FakeDisk, FakeLog }
import ./audit { Check }
import ./findings { Finding }
import ./notices { Notice }
import ./samples { edition_of, low_contrast }

with Fs, Disk, Disks, FileInfo, FileControl = FakeDisk.new(),
  Log = FakeLog.new(),
  Random = FakeRandom.new()

// Publishes a faulty footer that's new in each edition.
fn Journal.republish(edit self, number: Int) {
  edition = edition_of("<footer>{number}</footer>", edition: number)
  @apply(:checkers(["axe"]))
  for change in @state.changes_to_publish(edition) else panic("it's newer") { @apply(change) }
  @apply(:result(Check { checker: "axe", piece: edition.pieces[0].id }, [low_contrast]))
  @apply(:first_notices_sent(@state.ledger.unsent.size))
  for notice in @state.due_finding_notices() { @apply(:notice(notice)) }
}

test "a reader sees what was saved, and nothing more" {
  var journal = Journal.open("site")
  journal.republish(1)
  expect read("site") == State.new()
  journal.save()
  expect read("site") == journal.state
}

test "compacting the log drops old pieces' content, and keeps the rest" {
  var journal = Journal.open("site")
  journal.compact_after(1000)
  for number in 1..=30 {
    journal.republish(number)
    journal.save()
    expect read("site") == journal.state
  }

  expect journal.state.catalog.size < 15 and journal.state.audit.results.size == 30
}

test "only the notices that were recorded as sent stop waiting, whether by a count or all at once" {
  var journal = Journal.open("site")
  journal.compact_after(each(1, 1 << 20))
  for number in 1..=3 {
    subject = Finding { piece: "p{number}", name: "nav" }
    journal.apply(:notice(Notice { number, event: :opened, subject: :finding(subject) }))
  }

  journal.apply(:first_notices_sent(1))
  journal.save()
  expect read("site").ledger.unsent.map(notice => notice.number) == [2, 3]

  journal.apply(:notices_sent)
  journal.save()
  expect read("site").ledger.unsent == []
}

test "notices that were saved before there were sources are still open, and still to be sent" {
  // A compacted ledger with one unsent notice, and then another notice.
  saved = codec.from_hex(
    "8163ec62c1f0f28323097f109717a103af2e766b30b8c010a101844006df302f3e8efe427031436e617661422f61"
      + "a103162cad42fdbc404048636f6e74726173740162427031436e6176c1d13d83af2e766b30b8c010a10284400"
      + "6df302f3e8efe42703244666f726d6060"
  )

  var restored = State.new()
  expect replay(edit restored, saved else panic("it's hex"))

  menu = Finding { piece: "p1", name: "nav", faults: [low_contrast], pages: ["/a"] }
  expect restored.ledger.unsent == [
    Notice { number: 1, event: :opened, subject: :finding(menu) },
    Notice { number: 2, event: :opened, subject: :finding(Finding { piece: "p2", name: "form" }) },
  ]

  expect restored.ledger.open_findings.keys() == ["p1", "p2"]
    and restored.ledger.open_sources.is_empty()
}
