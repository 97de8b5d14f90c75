import ./samples { audit_by, page_with }

fn portal() -> Audit {
  var audit = audit_by("axe wave")
  audit.publish("/quiet", page_with(1, "quiet menu archive", visits: 6))
  audit.publish("/busy", page_with(1, "menu busy", visits: 9))
  audit.publish("/old", page_with(1, "archive", visits: 5))
  audit
}

fn planned(
  audit: Audit,
  runs: Positive = 9,
  batch: Positive = 1,
  tries: Positive? = none,
) -> Schedule {
  var schedule = Schedule.new("axe", Limits { runs, batch, tries })
  schedule.plan_after(0s, audit)
  schedule
}

fn Schedule.plan_after(edit self, delay: Duration, audit: Audit) {
  @plan(audit, demands(audit), Clock.monotonic() + delay)
}

fn Schedule.start_all(edit self) -> List<Text> {
  var runs = List<Text>()
  while @start_run() is some(batch) { runs.push(batch.reversed().join(" ")) }
  runs
}

test "the busiest page's pieces go first, and among those the most shared" {
  var schedule = planned(portal())
  expect schedule.start_all() == ["menu", "busy", "archive", "quiet"]
}

test "runs are limited in number and in size" {
  var schedule = planned(portal(), runs: 1, batch: 3)
  expect schedule.start_all() == ["menu busy archive"]
  schedule.finish_run(["menu", "busy", "archive"])
  expect schedule.start_all() == ["quiet"] and not schedule.is_done()
  schedule.finish_run(["quiet"])
  expect schedule.is_done()
}

test "a new plan leaves out what's answered, running or no longer published" {
  var audit = portal(), schedule = planned(audit)
  expect schedule.start_run() == ["menu"]
  audit.record(Check { checker: "axe", piece: "busy" }, [])
  audit.record(Check { checker: "wave", piece: "archive" }, [])
  audit.publish("/quiet", page_with(2, ""))
  schedule.plan_after(0s, audit)
  expect schedule.start_all() == ["archive"]
}

test "a failed run's pieces rest, and are then tried one at a time" {
  var schedule = planned(portal(), batch: 2)
  schedule.fail_run(schedule.start_run() else panic("there's work"), Clock.monotonic())
  schedule.plan_after(0s, portal())
  expect schedule.start_all() == ["archive quiet"]
  expect not schedule.is_retry_due(Clock.monotonic())
    and schedule.is_retry_due(Clock.monotonic() + 2s)
  schedule.plan_after(2s, portal())
  expect schedule.start_all() == ["menu", "busy"]
}

// Returns the size of the next run, which ends at once.
fn Schedule.run_next(edit self, is_answered: Bool) -> Size {
  batch = @start_run() else panic("there's work")
  if is_answered { @finish_run(batch) } else { @fail_run(batch, Clock.monotonic()) }
  batch.size
}

fn numbered(count: Size) -> Text { List.filled_by(count, number => "{number}").join(" ") }

test "retries double as they're answered, and start again from one after a failure" {
  var audit = audit_by("axe")
  audit.publish("/", page_with(1, numbered(30)))
  var schedule = planned(audit, batch: 6)
  for _ in 0..5 { expect schedule.run_next(is_answered: false) == 6 }
  schedule.plan_after(1h, audit)
  expect [true, true, true, true, false, true, true].map(
    is_answered => schedule.run_next(is_answered)
  ) == [1, 2, 4, 6, 6, 1, 2]
}

test "a retry shares a run with new pieces, until it has failed three times" {
  failures = each(1..=4)
  var audit = audit_by("axe")
  audit.publish("/", page_with(1, "bad"))
  var schedule = planned(audit, batch: 4)
  for _ in 0..failures {
    _ = schedule.run_next(is_answered: false)
    schedule.plan_after(1h, audit)
  }

  schedule.retry_batch = 4
  audit.publish("/new", page_with(1, "a b", visits: 9))
  schedule.plan_after(1h, audit)
  expect schedule.start_all() == if failures < 3 { ["b a bad"] } else { ["b a", "bad"] }
}

test "a schedule with a limit on tries gives up, on each piece that has failed alone" {
  var schedule = planned(portal(), batch: 4, tries: 1)
  expect schedule.run_next(is_answered: false) == 4 and not schedule.is_done()
  schedule.plan_after(1h, portal())
  for _ in 0..4 { expect schedule.run_next(is_answered: false) == 1 }
  expect schedule.is_done()
  schedule.plan_after(1h, portal())
  expect schedule.is_done()
}

test "a piece that keeps failing rests for longer each time, up to ten minutes" {
  var audit = audit_by("axe")
  audit.publish("/", page_with(1, "menu"))
  var schedule = planned(audit), now = Clock.monotonic()
  for rest in [1s, 5s, 30s, 2m, 10m, 10m] {
    schedule.fail_run(schedule.start_run() else panic("the piece is due"), now)
    now += rest
    expect not schedule.is_retry_due(now - 1ms) and schedule.is_retry_due(now)
    schedule.plan(audit, demands(audit), now)
  }
}

test "a piece keeps its place after two failures, and then goes behind those that failed less" {
  var audit = audit_by("axe")
  audit.publish("/busy", page_with(1, "busy", visits: 9))
  audit.publish("/quiet", page_with(1, "quiet"))
  var schedule = planned(audit), order = List<Text>()
  for _ in 0..9 {
    batch = schedule.start_run() else panic("both pieces are due")
    order.extend(batch)
    schedule.fail_run(batch, Clock.monotonic())
    schedule.plan_after(1h, audit)
  }

  expect order.join(" ") == "busy busy busy quiet quiet quiet busy quiet busy"
}

// A checker that's down at first, and that crashes on some pieces whenever it's given them.
data Trial {
  pieces: Int where 1 <= it <= 200,
  batch: Int where 1 <= it <= 64,
  jobs: Int where 1 <= it <= 8,
}

// Returns the runs that were answered, once the schedule is done or an hour has passed.
fn Trial.run(
  self,
  outage: Duration,
  poison: [Text] = [],
  tries: Positive? = none,
) -> List<List<PieceId>> {
  var audit = audit_by("axe")
  audit.publish("/", page_with(1, numbered(@pieces)))
  var schedule = planned(audit, @jobs, @batch, tries), answered = List<List<PieceId>>()
  start = Clock.monotonic()
  for second in 0..3600 {
    now = start + 1s * second
    if schedule.is_retry_due(now) { schedule.plan(audit, demands(audit), now) }

    var running = Deque<List<PieceId>>()
    loop {
      while schedule.start_run() is some(batch) { running.push_back(batch) }
      ended = running.pop_front() else break
      if now < start + outage or ended.any(piece => poison.has(piece)) {
        schedule.fail_run(ended, now)
      } else {
        schedule.finish_run(ended)
        for piece in ended { audit.record(Check { checker: "axe", piece }, []) }
        answered.push(ended)
      }
    }
  }

  if tries is not none { expect schedule.is_done() }
  answered
}

test "however long an outage is, a few runs after it the batches are full" (trial: Trial) {
  for outage in [1s, 2s, 7s, 1m, 15m] {
    answered = trial.run(outage)
    expect answered.sum(batch => batch.size) == trial.pieces

    // Each job may start with one piece. Five sizes lie between 1 and 64, and the last run is
    // short.
    expect answered.count(batch => batch.size < trial.batch) <= trial.jobs + 5 + 1
  }
}

type Crashers = List<u8> where it.size <= 6

test "pieces that crash the checker leave no others unchecked" (trial: Trial, crashers: Crashers) {
  poison = crashers.map(number => "{number % trial.pieces}")

  // An outage of 5 s costs each piece two of its three tries.
  for outage in [0s, 1s, 5s] {
    for answered in [trial.run(outage, poison), trial.run(outage, poison, tries: 3)] {
      expect answered.sum(batch => batch.size) == trial.pieces - Set.of(poison).size
    }
  }
}
