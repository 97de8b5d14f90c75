// Keeps the state on disk, as a log of its changes. Each record is one save, so a crash keeps all
// of that save's changes or none.
import backoff
import bytes { Bytes }
import error
import io
import system
import server/wal
import ./state { Change, State }

data Record { changes: List<Change> }
Record is Bytes { is_saved = true }

// `state` includes the changes that are unsaved, so save before telling anyone about it.
pub unique type Journal {
  pub readonly state: State,
  log: wal.BlockingLog,
  unsaved: List<Change> = [],
}

const log_name = "journal"

fn log_folder(folder: Path) -> Path { "{folder}/state" }

pub fn Journal.open(folder: Path) -> Journal {
  names = io.list_names(log_folder(folder)) catch io.Error { reason: :missing, .. } { [] }
  is_new = not names.any(name => name.starts_with(log_name))

  var restored = State.new()
  var log = wal.open_blocking(log_folder(folder), log_name, record => replay(edit restored, record))

  // At a new log's first record, the library says that it was missing, which reads like an error.
  if is_new {
    with Log = Silence {} { log.append(bytes.encode(Record { changes: [] })) }
  }

  Journal { state: restored, log }
}

type Silence {}

Silence is Log {
  fn line(self, _line: LogLine) {}
  fn record(self, _record: system.LogRecord) {}
  fn is_enabled(self, _level: system.LogLevel) -> Bool { false }
}

// The log is compacted once it has grown by this much, and has at least doubled.
pub fn Journal.compact_after(edit self, bytes: Int) { @log.set_checkpoint_size(bytes) }

// Reads the state without changing it, even while a worker is running.
pub fn read(folder: Path) -> State {
  if not io.exists(log_folder(folder)) { fail error.other("no worker has used {folder.display()}") }

  // The read has to start again if the worker compacts the log meanwhile.
  backoff.retry(() => {
    var restored = State.new()
    wal.read(log_folder(folder), log_name, record => replay(edit restored, record))
    restored
  })
}

fn replay(edit restored: State, saved: [u8]) -> Bool {
  record = bytes.try_decode<Record>(saved) else return false
  for change in take record.changes { restored.apply(change) }
  true
}

pub fn Journal.apply(edit self, change: Change) {
  claim @unsaved == old @unsaved + [change]

  @unsaved.push(change)
  @state.apply(change)
}

// After a failure the state is ahead of the disk, so the caller has to stop using it.
pub fn Journal.save(edit self) {
  // A save only succeeds once the log has accepted a record with every unsaved change.
  claim if succeeds and (old @unsaved).size > 0 { wal.BlockingLog.append returned _ }
  claim before wal.BlockingLog.append(_, record) {
    record == bytes.encode(Record { changes: old @unsaved })
  }

  if @unsaved.is_empty() { return }
  @log.append(bytes.encode(Record { changes: replace(edit @unsaved, []) }))

  edit current = @state
  @log.checkpoint_if_due(put => {
    current.forget_unpublished_pieces()
    current.each_change_to_rebuild(change => put(bytes.encode(Record { changes: [change] })))
  })
}
