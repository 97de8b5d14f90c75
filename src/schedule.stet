// Decides which pieces one checker gets next. Each checker has a schedule of its own, so one that's
// slow or broken doesn't hold up the others.
import ./audit { Audit, Check }
import ./editions { Page }
import ./pieces { PieceId }
import ./publication { Count }

// `visits` are those of the busiest page that has the piece.
pub data Demand { piece: PieceId, visits: Count, page_count: Int }

// A piece is as urgent as its busiest page, and in a tie, the one on more pages is more urgent.
spec fn is_measured(audit: Audit, demand: Demand) -> Bool {
  (any _, page in audit.pages {
    page.pieces.has(demand.piece) and page.visits == demand.visits
  })
    and (every _, page in audit.pages {
      if page.pieces.has(demand.piece) { page.visits <= demand.visits }
    })
    and demand.page_count
      == audit.pages.entry_list().count(one => one.value.pieces.has(demand.piece))
}

spec fn is_no_more_urgent(a: Demand, b: Demand) -> Bool {
  a.visits < b.visits or (a.visits == b.visits and a.page_count <= b.page_count)
}

// `wanted` has each published piece that still needs a result, once, with the most urgent last.
spec fn lists_the_work(audit: Audit, wanted: [Demand]) -> Bool {
  (every _, page in audit.pages {
    every piece, _ in page.pieces {
      audit.is_checked(piece) or any demand in wanted { demand.piece == piece }
    }
  })
    and (every demand in wanted {
      is_measured(audit, demand) and not audit.is_checked(demand.piece)
    })
    and every j in 0..wanted.size {
      every i in 0..j {
        wanted[i].piece != wanted[j].piece and is_no_more_urgent(wanted[i], wanted[j])
      }
    }
}

pub fn demands(audit: Audit) -> List<Demand> {
  claim lists_the_work(audit, result)

  by_piece = measure(audit)
  var unchecked = by_piece.values()
  unchecked.retain(demand => not audit.is_checked(demand.piece))
  unchecked.sort_by(demand => (demand.visits, demand.page_count))

  prove every piece, _ in by_piece {
    audit.is_checked(piece) or any demand in unchecked { demand.piece == piece }
  }

  unchecked
}

fn measure(audit: Audit) -> Map<PieceId, Demand> {
  claim every _, page in audit.pages {
    every piece, _ in page.pieces { result.has(piece) }
  }

  claim every piece, demand in result { demand.piece == piece and is_measured(audit, demand) }

  var by_piece = Map<PieceId, Demand>()
  for _, page in audit.pages {
    invariant every url, done in audit.pages {
      _rest.has(url) or every piece, _ in done.pieces {
        by_piece.get(piece) is some(demand) and demand.visits >= done.visits
      }
    }

    invariant every piece, demand in by_piece {
      demand.piece == piece
        and any _, one in audit.pages { one.pieces.has(piece) and one.visits == demand.visits }
    }

    invariant every piece: PieceId {
      (by_piece.get(piece)?.page_count else 0)
          + _rest.entry_list().count(one => one.value.pieces.has(piece))
        == audit.pages.entry_list().count(one => one.value.pieces.has(piece))
    }

    add_demands(edit by_piece, page)
  }

  by_piece
}

fn add_demands(edit by_piece: Map<PieceId, Demand>, page: Page) {
  claim every piece: PieceId {
    if page.pieces.has(piece) {
      before = (old by_piece).get(piece) else Demand { piece, visits: 0, page_count: 0 }
      by_piece.get(piece) is some(now)
        and now.piece == before.piece
        and now.visits == max(before.visits, page.visits)
        and now.page_count == before.page_count + 1
    } else {
      by_piece.get(piece) == (old by_piece).get(piece)
    }
  }

  for piece, _ in page.pieces {
    edit demand = by_piece.get_or_insert_by(piece, () => Demand { piece, visits: 0, page_count: 0 })
    demand.visits = max(demand.visits, page.visits)
    demand.page_count += 1
  }
}

pub type Positive = Int where it >= 1

pub data Limits {
  runs: Positive,    // at once
  batch: Positive,   // pieces in one run
  tries: Positive?,  // for one piece, or none to keep trying
}

// If a piece wasn't alone in the run that it last failed in, another may have been to blame.
data Retry { failures: Positive, was_alone: Bool, due: MonotonicTime }

pub type Schedule {
  pub readonly checker: Text,
  limits: Limits,
  waiting: List<PieceId> = [],  // with the most urgent last
  running: Set<PieceId> = Set(),
  run_count: Size = 0,
  retries: Map<PieceId, Retry> = Map(),
  next_retry: MonotonicTime? = none,
  retry_batch: Positive = 1,  // the most pieces in a run that has a retry
}
  claim @run_count <= @limits.runs and @retry_batch <= @limits.batch

  // No piece is in line twice, or while this checker is working on it.
  claim every j, piece in @waiting {
    not @running.has(piece) and every i in 0..j { @waiting[i] != piece }
  }

pub fn Schedule.new(checker: Str, limits: Limits) -> Schedule { Schedule { checker, limits } }

// A piece that has failed rests until its retry is due, or for good if it has used up its tries.
spec fn Schedule.is_resting(self, piece: PieceId, now: MonotonicTime) -> Bool {
  @retries.get(piece) is some(retry) and (retry.due > now or @is_out_of_tries(piece))
}

spec fn Schedule.is_out_of_tries(self, piece: PieceId) -> Bool {
  @retries.get(piece) is some(retry)
    and retry.was_alone
    and @limits.tries is some(most)
    and retry.failures >= most
}

spec fn Schedule.is_owed(self, audit: Audit, piece: PieceId) -> Bool {
  not audit.results.has(Check { checker: @checker, piece }) and not @running.has(piece)
}

// Replaces what's waiting. Call it when a page has changed or a retry is due.
pub fn Schedule.plan(edit self, audit: Audit, wanted: [Demand], now: MonotonicTime) {
  proved require lists_the_work(audit, wanted)

  // Nothing waits that this checker has answered or is working on.
  claim every piece in @waiting {
    not audit.results.has(Check { checker: @checker, piece }) and not @running.has(piece)
  }

  // No other piece of a published page is forgotten. It's in line, or has a time for another plan,
  // unless it has used up its tries.
  claim if audit.checkers.has(@checker) {
    every _, page in audit.pages {
      every piece, _ in page.pieces {
        if @is_owed(audit, piece) and not @is_out_of_tries(piece) {
          if @is_resting(piece, now) {
            @next_retry is some(time) and time <= max(@retries[piece].due, now + 1s)
          } else {
            @waiting.has(piece)
          }
        }
      }
    }
  }

  // What's in line is still published, and isn't resting.
  claim every piece in @waiting {
    not @is_resting(piece, now) and any _, page in audit.pages { page.pieces.has(piece) }
  }

  // The busiest pages go first, among pieces that have failed equally often or at most twice.
  claim every j in 0..@waiting.size {
    every i in 0..j {
      if max(@failures(@waiting[i]), 2) == max(@failures(@waiting[j]), 2) {
        may_follow(audit, @waiting[i], @waiting[j])
      }
    }
  }

  // A piece that has failed three times never goes before one that has failed less often, so it
  // can't keep that one waiting for ever.
  claim every j in 0..@waiting.size {
    every i in 0..j { @failures(@waiting[j]) <= max(@failures(@waiting[i]), 2) }
  }

  claim identical(self, Schedule { ..old self, waiting: @waiting, next_retry: @next_retry })

  line = wanted.sorted_by(demand => (-@setbacks(demand.piece), demand.visits, demand.page_count))
  var waiting = List<PieceId>()
  @next_retry = none
  for at, demand in line {
    invariant every piece in waiting {
      any k in 0..at { line[k].piece == piece }
    }

    invariant every piece in waiting { @is_owed(audit, piece) and not @is_resting(piece, now) }
    invariant every j in 0..waiting.size {
      every i in 0..j {
        waiting[i] != waiting[j] and @is_in_order(audit, waiting[i], waiting[j])
      }
    }

    invariant every k in 0..at {
      id = line[k].piece
      if @is_owed(audit, id) and not @is_out_of_tries(id) {
        if @is_resting(id, now) {
          @next_retry is some(time) and time <= max(@retries[id].due, now + 1s)
        } else {
          waiting.has(id)
        }
      }
    }

    piece = demand.piece
    prove every earlier in waiting { earlier != piece and @is_in_order(audit, earlier, piece) }
    if audit.results.has(Check { checker: @checker, piece }) or @running.has(piece) { continue }
    match @retries.get(piece) {
      some(retry) if @has_given_up(retry) => {}
      // A plan looks at every piece, so retries that are due within a second share one.
      some(retry) if retry.due > now => @wake_by(max(retry.due, now + 1s))
      else => waiting.push(piece)
    }
  }

  @waiting = waiting
}

spec fn Schedule.is_in_order(self, audit: Audit, later: PieceId, sooner: PieceId) -> Bool {
  @setbacks(later) > @setbacks(sooner)
    or (@setbacks(later) == @setbacks(sooner) and may_follow(audit, later, sooner))
}

// No page with the `later` piece is busier than all those with the `sooner` one.
spec fn may_follow(audit: Audit, later: PieceId, sooner: PieceId) -> Bool {
  any _, busy in audit.pages {
    busy.pieces.has(sooner) and every _, page in audit.pages {
      if page.pieces.has(later) { page.visits <= busy.visits }
    }
  }
}

fn Schedule.failures(self, piece: PieceId) -> Int { @retries.get(piece)?.failures else 0 }

// Two failures may be bad luck, such as a batch that another piece crashed. Each further one sends
// the piece back in line, or a few that hang the checker could take up all its time.
fn Schedule.setbacks(self, piece: PieceId) -> Int { max(@failures(piece) - 2, 0) }

fn Schedule.has_given_up(self, retry: Retry) -> Bool {
  retry.was_alone and @limits.tries is some(most) and retry.failures >= most
}

fn Schedule.wake_by(edit self, time: MonotonicTime) {
  @next_retry = min(@next_retry else time, time)
}

pub fn Schedule.is_retry_due(self, now: MonotonicTime) -> Bool {
  @next_retry is some(due) and due <= now
}

pub fn Schedule.is_done(self) -> Bool {
  @run_count == 0 and @waiting.is_empty() and @next_retry is none
}

// A piece whose retry failed in company goes alone next, so that one that crashes the checker can't
// keep it unchecked.
fn Schedule.must_go_alone(self, piece: PieceId) -> Bool {
  @retries.get(piece) is some(retry) and retry.failures >= 2 and not retry.was_alone
}

// A piece that has been sent back in line doesn't get to fail those that are ahead of it.
fn Schedule.may_share_run(self, a: PieceId, b: PieceId) -> Bool {
  not @must_go_alone(a) and not @must_go_alone(b) and @setbacks(a) == @setbacks(b)
}

// Counts the pieces at the front of the line that `fits` accepts, up to `most`.
fn Schedule.count_next(self, most: Size, fits: fn(PieceId) -> Bool) -> Size {
  candidates = @waiting.last_items(most)
  match candidates.find_last_where(piece => not fits(piece)) {
    some(at) => candidates.size - at - 1
    none => candidates.size
  }
}

// Returns the pieces for one run, if there's work to do and room for it.
pub fn Schedule.start_run(edit self) -> List<PieceId>? {
  claim (result is not none) == old (@run_count < @limits.runs and @waiting.size > 0)

  // A run takes the most urgent pieces, and they then count as running.
  claim if result is some(taken) {
    1 <= taken.size <= @limits.batch
      and old @waiting == @waiting + taken
      and every piece in taken { @running.has(piece) and not (old @running).has(piece) }
  }

  claim every piece in old @running { @running.has(piece) }

  // Once a retry has failed along with other pieces, no other piece can fail its next try.
  claim if result is some(taken) {
    every piece in taken {
      if @retries.get(piece) is some(retry) and retry.failures > 1 and not retry.was_alone {
        taken.size == 1
      }
    }
  }

  // Retries aren't split up without cause.
  claim if result is some(taken) and every a in old @waiting {
    every b in old @waiting { @may_share_run(a, b) }
  } {
    taken.size >= min(@retry_batch, (old @waiting).size)
  }

  if @run_count >= @limits.runs { return none }
  first = try @waiting.last()
  untried = @count_next(@limits.batch, piece => not @retries.has(piece))
  with_retries = @count_next(@retry_batch, piece => @may_share_run(first, piece))
  batch = @waiting.split_off(@waiting.size - max(max(untried, with_retries), 1))
  @running.extend(batch)
  @run_count += 1
  batch
}

pub fn Schedule.finish_run(edit self, batch: [PieceId]) {
  // Each retry that's answered doubles the size of the next, up to a full batch.
  claim if any piece in batch { (old @retries).has(piece) } {
    @retry_batch == min(2 * old @retry_batch, @limits.batch)
  } else {
    @retry_batch == old @retry_batch
  }

  @end_run(batch)
  if batch.any(piece => @retries.has(piece)) {
    @retry_batch += min(@retry_batch, @limits.batch - @retry_batch)
  }

  for piece in batch { @retries.swap_remove(piece) }
}

pub fn Schedule.fail_run(edit self, batch: [PieceId], now: MonotonicTime) {
  // Each piece gets a time for another plan, unless it has used up its tries.
  claim every piece in batch {
    not @running.has(piece)
      and @retries.get(piece) is some(retry)
      and retry.due <= now + 10m
      and (@is_out_of_tries(piece) or (@next_retry is some(time) and time <= retry.due))
  }

  // No piece is given up on for a failure that may have been another's.
  claim if batch.size > 1 {
    every piece in batch {
      not @is_out_of_tries(piece) and not @retries[piece].was_alone
    }
  }

  @end_run(batch)
  @retry_batch = 1
  for piece in batch {
    failures = @failures(piece) + 1
    due = now + retry_delay(failures)
    @retries[piece] = Retry { failures, was_alone: batch.size == 1, due }
    if not @has_given_up(@retries[piece]) { @wake_by(due) }
  }
}

fn Schedule.end_run(edit self, batch: [PieceId]) {
  claim every piece: PieceId {
    @running.has(piece) == ((old @running).has(piece) and not batch.has(piece))
  }

  claim identical(self, Schedule { ..old self, running: @running, run_count: old @run_count - 1 })

  @run_count -= 1
  for piece in batch { @running.swap_remove(piece) }
}

table retry_delay(failures: Int) -> Duration {
  1    => 1s
  2    => 5s
  3    => 30s
  4    => 2m
  else => 10m
}
