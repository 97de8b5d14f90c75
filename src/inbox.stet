// Takes in the files that the portal publishes. A file is moved to taken/ before it's read, so that
// removing it afterward can't remove a newer one of the same name.
import io

pub type Inbox {
  top: Path,
  // The rest of the last listing. It's finished first, so new files can't keep old ones waiting.
  backlog: Deque<Text> = Deque(),
}

type Stage = inbox | taken | rejected

pub fn Inbox.open(top: Path) -> Inbox {
  inbox = Inbox { top }
  for stage in Stage.all { io.make_folders(inbox.folder(stage)) }

  // An earlier run may have ended before it synced a move. Where a file went is synced before
  // where it came from, so that a power cut can't leave it in neither.
  for stage in Stage.all.reversed() { io.sync(inbox.folder(stage)) }
  inbox
}

fn Inbox.folder(self, stage: Stage) -> Path { "{@top}/{stage.name}" }
fn Inbox.file(self, stage: Stage, name: Str) -> Path { "{@folder(stage)}/{name}" }

// A file with any other name may still be being written.
fn Inbox.list(self, stage: Stage) -> List<Text> {
  io.list_names(@folder(stage)).filter(name => {
    name.ends_with(".json")
      and not name.starts_with(".")
      and io.stat_no_follow(@file(stage, name))?.kind != :folder
  })
}

pub fn Inbox.has_backlog(self) -> Bool { not @backlog.is_empty() }

// Returns the names of some files to read. Each has to be discarded or rejected, or it's returned
// again, as are those that an earlier run didn't finish.
pub fn Inbox.take_batch(edit self, max_files: Size) -> List<Text> {
  var batch = @list(:taken)
  if not batch.is_empty() { return batch }

  if @backlog.is_empty() {
    for name in @list(:inbox) { @backlog.push_back(name) }
  }

  while batch.size < max_files and @backlog.pop_front() is some(name) {
    io.rename(
      @file(:inbox, name),
      @file(:taken, name),
      durable: false,
    ) catch io.Error { reason: :missing, .. } {
      continue
    }

    batch.push(name)
  }

  if not batch.is_empty() {
    io.sync(@folder(:taken))
    io.sync(@folder(:inbox))
  }

  batch
}

// The file itself is at fault, and not the disk, so another try would be no use.
pub data Unreadable { reason: Text }

// A file that filled memory would stay in taken/, and end every later worker too.
pub fn Inbox.read(self, name: Str, max_bytes: Size) -> List<u8> {
  path = @file(:taken, name)
  if io.stat_no_follow(path)?.kind != :file { fail Unreadable { reason: "it isn't a plain file" } }
  io.read(path, max_bytes) catch e {
    match e.reason {
      :denied => fail Unreadable { reason: "it may not be read" }
      :too_large => fail Unreadable { reason: "it has more than {max_bytes.with_commas()} bytes" }
      else => fail e
    }
  }
}

pub fn Inbox.reject(self, name: Str) {
  io.make_folders(@folder(:rejected))  // Someone may have cleared it away.
  io.rename(@file(:taken, name), @file(:rejected, name))
}

pub fn Inbox.discard(self, names: [Text]) {
  for name in names { io.remove(@file(:taken, name), durable: false) }
  io.sync(@folder(:taken))
}
