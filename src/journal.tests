import clock { FakeRandom }
import system { Disks, FakeDisk, FakeLog }
import ./audit { Check }
import ./samples { edition_of, low_contrast }

with Fs, Disk, Disks, FileInfo, FileControl = FakeDisk.new(),
  Log = FakeLog.new(),
  Random = FakeRandom.new()

// Publishes a faulty footer that's new in each edition.
fn Journal.republish(edit self, number: Int) {
  edition = edition_of("<footer>{number}</footer>", edition: number)
  @apply(:checkers(["axe"]))
  for change in @state.changes_to_publish(edition) else panic("it's newer") { @apply(change) }
  @apply(:result(Check { checker: "axe", piece: edition.pieces[0].id }, [low_contrast]))
  @apply(:notices_sent)
  for notice in @state.due_notices() { @apply(:notice(notice)) }
}

test "a reader sees what was saved, and nothing more" {
  var journal = Journal.open("site")
  journal.republish(1)
  expect read("site") == State.new()
  journal.save()
  expect read("site") == journal.state
}

test "compacting the log drops old pieces' content, and keeps the rest" {
  var journal = Journal.open("site")
  journal.compact_after(1000)
  for number in 1..=30 {
    journal.republish(number)
    journal.save()
    expect read("site") == journal.state
  }

  expect journal.state.catalog.size < 15 and journal.state.audit.results.size == 30
}
