// Decides which pieces one checker gets next. Each checker has a schedule of its own, so one that's
// slow or broken doesn't hold up the others.
import ./audit { Audit, Check }
import ./pieces { PieceId }
import ./publication { Count }

// `visits` are those of the busiest page that has the piece.
pub data Demand { piece: PieceId, visits: Count, page_count: Int }

// Returns the published pieces that still need a result, with the most urgent last.
pub fn demands(state: Audit) -> List<Demand> {
  var by_piece = Map<PieceId, Demand>()
  for _, page in state.pages {
    for piece, _ in page.pieces {
      edit demand =
        by_piece.get_or_insert_by(piece, () => Demand { piece, visits: 0, page_count: 0 })
      demand.visits = max(demand.visits, page.visits)
      demand.page_count += 1
    }
  }

  var unchecked = by_piece.values()
  unchecked.retain(demand => not state.is_checked(demand.piece))
  unchecked.sort_by(demand => (demand.visits, demand.page_count))
  unchecked
}

pub type Positive = Int where it >= 1

pub data Limits {
  runs: Positive,    // at once
  batch: Positive,   // pieces in one run
  tries: Positive?,  // for one piece, or none to keep trying
}

data Retry { failures: Positive, due: MonotonicTime }

pub type Schedule {
  pub readonly checker: Text,
  limits: Limits,
  waiting: List<PieceId> = [],  // with the most urgent last
  running: Set<PieceId> = Set(),
  run_count: Size = 0,
  retries: Map<PieceId, Retry> = Map(),
  next_retry: MonotonicTime? = none,
}
  claim @run_count <= @limits.runs

pub fn Schedule.new(checker: Str, limits: Limits) -> Schedule { Schedule { checker, limits } }

// Replaces what's waiting. Call it when a page has changed or a retry is due.
pub fn Schedule.plan(edit self, state: Audit, wanted: [Demand], now: MonotonicTime) {
  // Nothing waits that this checker has answered or is working on.
  claim every piece in @waiting {
    not state.results.has(Check { checker: @checker, piece }) and not @running.has(piece)
  }

  var waiting = List<PieceId>()
  @next_retry = none
  for demand in wanted {
    piece = demand.piece
    if state.results.has(Check { checker: @checker, piece }) or @running.has(piece) { continue }
    match @retries.get(piece) {
      some(retry) if @has_given_up(retry) => {}
      // A plan looks at every piece, so retries that are due within a second share one.
      some(retry) if retry.due > now => @wake_by(max(retry.due, now + 1s))
      else => waiting.push(piece)
    }
  }

  @waiting = waiting
}

fn Schedule.has_given_up(self, retry: Retry) -> Bool {
  @limits.tries is some(most) and retry.failures >= most
}

fn Schedule.wake_by(edit self, time: MonotonicTime) {
  @next_retry = min(@next_retry else time, time)
}

pub fn Schedule.is_retry_due(self, now: MonotonicTime) -> Bool {
  @next_retry is some(due) and due <= now
}

pub fn Schedule.is_done(self) -> Bool {
  @run_count == 0 and @waiting.is_empty() and @next_retry is none
}

// Returns the pieces for one run, if there's work to do and room for it. A piece that was in a
// failed run goes alone, so that one that crashes the checker can't keep others unchecked.
pub fn Schedule.start_run(edit self) -> List<PieceId>? {
  claim (result is not none) == old (@run_count < @limits.runs and @waiting.size > 0)

  // A run takes the most urgent pieces, and they then count as running.
  claim if result is some(taken) {
    1 <= taken.size <= @limits.batch
      and old @waiting == @waiting + taken
      and every piece in taken { @running.has(piece) }
  }

  if @run_count >= @limits.runs or @waiting.is_empty() { return none }
  candidates = @waiting.last_items(@limits.batch)
  size = match candidates.find_last_where(piece => @retries.has(piece)) {
    some(at) => max(candidates.size - at - 1, 1)
    none => candidates.size
  }

  batch = @waiting.split_off(@waiting.size - size)
  @running.extend(batch)
  @run_count += 1
  batch
}

pub fn Schedule.finish_run(edit self, batch: [PieceId]) {
  @end_run(batch)
  for piece in batch { @retries.swap_remove(piece) }
}

pub fn Schedule.fail_run(edit self, batch: [PieceId], now: MonotonicTime) {
  @end_run(batch)
  for piece in batch {
    failures = (@retries.get(piece)?.failures else 0) + 1
    due = now + retry_delay(failures)
    @retries[piece] = Retry { failures, due }
    if not @has_given_up(@retries[piece]) { @wake_by(due) }
  }
}

fn Schedule.end_run(edit self, batch: [PieceId]) {
  @run_count -= 1
  for piece in batch { @running.swap_remove(piece) }
}

table retry_delay(failures: Int) -> Duration {
  1    => 1s
  2    => 5s
  3    => 30s
  4    => 2m
  else => 10m
}
