import system { Disks, FakeDisk }

with Fs, Disk, Disks, FileInfo, FileControl = FakeDisk.new()

fn drop_in(name: Str, text: Str = "") { Fs.files["site/inbox/{name}"] = text.bytes }

test "only complete JSON files are taken" {
  for name in ["a.json", ".b.json", "c.json.part", "folder.json/d.json"] { drop_in(name) }
  var inbox = Inbox.open("site")
  expect inbox.take_batch(9) == ["a.json"]
}

test "a file that's published again while it's being read isn't lost" {
  var inbox = Inbox.open("site")
  drop_in("a.json", "first")
  batch = inbox.take_batch(9)
  drop_in("a.json", "second")
  expect inbox.read("a.json", 9) == "first"
  inbox.discard(batch)
  expect inbox.take_batch(9) == ["a.json"] and inbox.read("a.json", 9) == "second"
}

test "a file that's too large is at fault itself, and not the disk" {
  var inbox = Inbox.open("site")
  drop_in("a.json", "first")
  expect inbox.take_batch(9) == ["a.json"] and inbox.read("a.json", 5) == "first"
  expect inbox.read("a.json", 4) fails Unreadable { .. }
}

test "a file that an earlier run took comes before a new one of its name" {
  Fs.files["site/taken/a.json"] = copy "first".bytes
  drop_in("a.json", "second")
  var inbox = Inbox.open("site")
  expect inbox.take_batch(9) == ["a.json"] and inbox.read("a.json", 9) == "first"
}

test "new files wait for the backlog, and one that has vanished is skipped" {
  for name in ["x.json", "y.json", "z.json"] { drop_in(name) }
  var inbox = Inbox.open("site")
  batch = inbox.take_batch(1)
  inbox.discard(batch)
  drop_in("a.json")
  io.remove("site/inbox/y.json")
  expect inbox.has_backlog() and inbox.take_batch(1) == ["z.json"]
}

test "a move that an earlier run didn't sync isn't undone by a later power cut" {
  (from, to) = each(("inbox", "taken"), ("taken", "rejected"))
  _ = Inbox.open("site")
  io.save("site/{from}/a.json", "")
  io.rename("site/{from}/a.json", "site/{to}/a.json", durable: false)
  _ = Inbox.open("site")
  Disk.restart(each(0..9))
  expect Fs.files.keys() == ["site/{to}/a.json"]
}
