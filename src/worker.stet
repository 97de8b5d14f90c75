// The worker. One task owns the state and takes in pages, while a task for each run waits for its
// checker. They only talk through two queues.
import cli
import error
import json
import queue
import system
import tasks
import ./audit { Check }
import ./checker { Outcome }
import ./editions { Edition }
import ./findings { is_fixed }
import ./inbox { Inbox }
import ./journal { Journal }
import ./ledger { Ledger }
import ./notices { Notice, tells_of_finding, tells_of_source }
import ./origins { SourceId }
import ./outbox
import ./pieces { Piece, PieceId }
import ./publication { Identity, Publication }
import ./schedule { Limits, Schedule }
import ./sources { is_known, is_mended }
import ./state { Change, State }
import ./traces { Traces }

pub data Options {
  checkers: List<cli.Setting>,
  limits: Limits,
  timeout: Duration,
  stops_when_done: Bool,
  by_source: Bool,
  sizes: Sizes,
}

// Tests make these small, so that a few pages make a backlog and have the log compacted.
pub data Sizes {
  files_per_round: Size = 500,
  notices_per_batch: Size = 200,  // as many as file_changes syncs at once
  compact_after_bytes: Int = 4 << 20,
}

// `checker` is a position among the options' checkers, and among the worker's schedules.
data PlannedRun { checker: Size, batch: List<Piece> }
data EndedRun { checker: Size, batch: List<PieceId>, outcome: Outcome }

shared port PlannedRuns = queue.Queue<PlannedRun> { handle }
shared port EndedRuns = queue.Queue<EndedRun> { handle }

fn planned_runs(take request: queue.Request<PlannedRun>) -> queue.Response<PlannedRun> {
  PlannedRuns.handle(request)
}

fn ended_runs(take request: queue.Request<EndedRun>) -> queue.Response<EndedRun> {
  EndedRuns.handle(request)
}

const inbox_interval = 250ms
const review_interval = 1s

type Worker {
  folder: Path,
  options: Options,
  inbox: Inbox,
  journal: Journal,
  schedules: List<Schedule>,
  traces: Traces = Traces.new(),
  has_news: Bool = true,  // since the last review
  next_review: MonotonicTime,
  rejected_count: Int = 0,
}

// What a worker couldn't do.
pub data Leftovers { rejected_files: Int, unchecked_pieces: Int }

// Works until the task is canceled, or until there's nothing left to do if the options say so.
pub fn run(folder: Path, options: Options) -> Leftovers {
  // Those functions prove that they save first.
  claim never uses Inbox.reject except [Worker.reject]
  claim never uses Inbox.discard except [Worker.take_in_pages]
  claim never uses outbox.deliver except [Worker.tell_team]

  var worker = Worker {
    folder,
    options,
    journal: Journal.open(folder),
    inbox: Inbox.open(folder),
    schedules: options.checkers.map(program => Schedule.new(program.text(), options.limits)),
    next_review: Clock.monotonic() + review_interval,
  }

  worker.journal.compact_after(options.sizes.compact_after_bytes)

  // The schedules limit how many runs there are, so the queues don't have to.
  with PlannedRuns = queue.Queue<PlannedRun>.new(system.no_limit),
      EndedRuns = queue.Queue<EndedRun>.new(system.no_limit) {
    tasks.cancel_when(() => worker.serve(), () => run_checkers(options))
  }

  Leftovers {
    rejected_files: worker.rejected_count,
    unchecked_pieces: schedule.demands(worker.journal.state.audit).size,
  }
}

fn run_checkers(options: Options) {
  tasks.workers(
    max_tasks: tasks.unlimited,
    () => queue.pop(planned_runs),
    next => {
      outcome = checker.run(options.checkers[next.checker], next.batch, options.timeout)

      // This only fails when the worker is stopping, and the next one asks again.
      _ = queue.put(ended_runs, EndedRun {
        checker: next.checker,
        batch: next.batch.map(piece => piece.id),
        outcome,
      })
    },
  )
}

fn Worker.serve(edit self) {
  @journal.apply(:checkers(@schedules.map(lane => lane.checker)))

  // The notices may be ahead of the state, if that was removed or put back from a backup.
  if outbox.highest_number(@folder) is some(number) { @journal.apply(:number_taken(number)) }
  @plan()

  while not tasks.is_canceled() {
    for ended in queue.drain(ended_runs) { @finish_run(ended) }
    @journal.save()

    took_files = @take_in_pages()
    if took_files or @schedules.any(lane => lane.is_retry_due(Clock.monotonic())) { @plan() }
    @start_runs()
    if @is_review_due(Clock.monotonic()) { @tell_team() }

    if took_files {
      _ = tasks.yield_now()
    } else if @options.stops_when_done and @schedules.all(lane => lane.is_done()) {
      return @tell_team()
    } else {
      _ = tasks.limit_waits(inbox_interval, () => queue.wait_for_item(ended_runs))
    }
  }
}

spec fn every_change_is_saved() -> Bool {
  after Journal.apply(_, _) returned _ { Journal.save returned _ }
}

// Returns false if the inbox was empty.
fn Worker.take_in_pages(edit self) -> Bool {
  // Files are only removed after a save has succeeded.
  claim before Inbox.discard(_, _) { Journal.save returned _ }

  // That save comes after every change that the files made.
  claim before Inbox.discard(_, _) { every_change_is_saved() }

  names = @inbox.take_batch(@options.sizes.files_per_round)
  if names.is_empty() { return false }

  for name in names { @publish(name) }
  @journal.save()
  @inbox.discard(names)
  @has_news = true
  true
}

fn Worker.publish(edit self, name: Str) {
  contents = @inbox.read(name, json.max_size) catch inbox.Unreadable(problem) {
    return @reject(name, problem.reason, none)
  }

  edition = Edition.of(Publication.parse(contents)) catch e {
    return @reject(name, "{e}", publication.identify(contents))
  }

  changes = @journal.state.changes_to_publish(edition) else {
    Log.line("{name}: ignored, since its page has this edition or a newer one")
    return
  }

  for change in changes { @journal.apply(change) }
}

fn Worker.reject(edit self, name: Str, reason: Str, identity: Identity?) {
  // The file is only set aside once its page's verdict is saved, since nothing reads it there.
  claim before Inbox.reject(_, _) {
    if identity is some(known) {
      Journal.apply(_, :rejected(known.url, known.edition)) returned _
    }
  }

  claim before Inbox.reject(_, _) { every_change_is_saved() }

  if identity is some(known) {
    @journal.apply(:rejected(known.url, known.edition))
    @journal.save()
  }

  Log.line("{name}: rejected: {system.unquoted_line(reason)}")
  @inbox.reject(name)
  @rejected_count += 1
}

fn Worker.plan(edit self) {
  wanted = schedule.demands(@journal.state.audit)
  for edit lane in @schedules { lane.plan(@journal.state.audit, wanted, Clock.monotonic()) }
}

fn Worker.start_runs(edit self) {
  for at, edit lane in @schedules {
    while lane.start_run() is some(ids) {
      batch = ids.map(id => @journal.state.catalog[id])
      if not queue.try_put(planned_runs, PlannedRun { checker: at, batch }) {
        panic("the queue has no limit")
      }
    }
  }
}

fn Worker.finish_run(edit self, ended: EndedRun) {
  edit lane = @schedules[ended.checker]
  match ended.outcome {
    :answered(answers) => {
      lane.finish_run(ended.batch)
      @has_news = true
      for answer in answers {
        @journal.apply(:result(Check { checker: lane.checker, piece: answer.id }, answer.faults))
      }
    }
    :failed(reason) => {
      lane.fail_run(ended.batch, Clock.monotonic())
      for piece in ended.batch {
        Log.line("{lane.checker}: couldn't check {piece}: {system.unquoted_line(reason)}")
      }
    }
    :cannot_start(reason) => fail error.other("can't run a checker: {system.unquoted_line(reason)}")
  }
}

// A review looks at every page, so news that comes close together shares one. It also waits for the
// files that have already arrived, so that a notice lists their pages too.
fn Worker.is_review_due(self, now: MonotonicTime) -> Bool {
  @has_news and now >= @next_review and not @inbox.has_backlog()
}

fn Worker.tell_team(edit self) {
  // The team gets all that it's owed, and nothing else.
  claim before outbox.deliver(_, notices, _) { is_owed(old self, notices) }
  claim if succeeds { is_owed(old self, []) or outbox.deliver returned _ }

  // A notice is saved before it's delivered, so a crash can't give its number to another.
  claim before outbox.deliver(_, _, _) { Journal.save returned _ and every_change_is_saved() }

  // Only those that were delivered count as sent. The rest still wait, and that's saved.
  claim before Journal.apply(_, change) { marks_only_delivered(change) }
  claim if succeeds {
    undelivered_still_wait(@journal.state.ledger) and every_change_is_saved()
  }

  if @options.by_source {
    add_source_notices(edit @journal, edit @traces)
  } else {
    add_finding_notices(edit @journal)
  }

  @journal.save()
  @deliver_unsent()
  @has_news = false
  @next_review = Clock.monotonic() + review_interval
}

fn Worker.deliver_unsent(edit self) {
  if @journal.state.ledger.unsent.is_empty() { return }
  count = outbox.deliver(@folder, @journal.state.ledger.unsent, @options.sizes.notices_per_batch)
  @journal.apply(:first_notices_sent(count))

  // A stop has to wait for this, or the next worker would deliver them again.
  tasks.uncanceled(forever, () => @journal.save())
}

// The team is owed what an earlier run didn't deliver, and then exactly what's due of its own kind.
spec fn is_owed(worker: Worker, notices: [Notice]) -> Bool {
  state = worker.journal.state
  if worker.options.by_source {
    any State.due_source_notices returned due { notices == state.ledger.unsent + due }
  } else {
    notices == state.ledger.unsent + state.due_finding_notices()
  }
}

spec fn marks_only_delivered(change: Change) -> Bool {
  change is not :notices_sent
    and if change is :first_notices_sent(count) { outbox.deliver returned count }
}

spec fn undelivered_still_wait(ledger: Ledger) -> Bool {
  every outbox.deliver(_, notices, _) returned count {
    count <= notices.size and ledger.unsent == notices[count..]
  }
}

fn add_finding_notices(edit journal: Journal) {
  claim journal.state.ledger.unsent
    == (old journal.state).ledger.unsent + (old journal.state).due_finding_notices()
  claim journal.state.ledger.last_number
    == (old journal.state).ledger.last_number + (old journal.state).due_finding_notices().size
  claim identical(journal.state.audit, old journal.state.audit)

  // Afterward every faulty piece has an open finding, and no fixed piece has one.
  claim every piece: PieceId {
    journal.state.ledger.open_findings.has(piece)
      == (journal.state.audit.is_faulty(piece)
        or ((old journal.state).ledger.open_findings.has(piece)
          and not is_fixed(journal.state.audit, piece)))
  }

  spec before = journal.state
  notices = journal.state.due_finding_notices()
  for at, notice in notices {
    invariant every piece: PieceId {
      journal.state.ledger.open_findings.has(piece)
        == (tells_of_finding(notices[..at], :opened, piece)
          or (before.ledger.open_findings.has(piece)
            and not tells_of_finding(notices[..at], :gone, piece)))
    }

    journal.apply(:notice(notice))
  }
}

fn add_source_notices(edit journal: Journal, edit traces: Traces) {
  claim any State.due_source_notices returned due {
    journal.state.ledger.unsent == (old journal.state).ledger.unsent + due
  }

  // Sources play no part in what's checked or in a verdict, and they leave the findings alone.
  claim identical(journal.state.audit, old journal.state.audit)
  claim every piece: PieceId {
    journal.state.ledger.open_findings.get(piece)
      == (old journal.state).ledger.open_findings.get(piece)
  }

  // Afterward every known source is open, and no mended one is.
  claim every id: SourceId {
    journal.state.ledger.open_sources.has(id)
      == (is_known(journal.state.audit, traces, id)
        or ((old journal.state).ledger.open_sources.get(id) is some(origin)
          and not is_mended(journal.state.audit, traces, id, origin.element)))
  }

  spec before = journal.state
  notices = journal.state.due_source_notices(edit traces)
  for at, notice in notices {
    invariant journal.state.ledger.unsent == before.ledger.unsent + notices[..at]
    invariant every piece: PieceId {
      journal.state.ledger.open_findings.get(piece) == before.ledger.open_findings.get(piece)
    }

    invariant every id: SourceId {
      journal.state.ledger.open_sources.has(id)
        == (tells_of_source(notices[..at], :opened, id)
          or (before.ledger.open_sources.has(id) and not tells_of_source(notices[..at], :gone, id)))
    }

    journal.apply(:notice(notice))
  }
}
