import cli
import io
import sockets
import tasks
import ./checker
import ./pieces
import ./publication { Publication }
import ./reports
import ./schedule { Limits, Positive }
import ./worker { Sizes }

// Audits the accessibility of a portal's pages, once for each piece that they share.
data Arguments { command: Command }

type Command =
  | run(folder: cli.File, Run)        // audit the pages that arrive in FOLDER/inbox
  | status(folder: cli.File, Status)  // print each page's verdict
  | findings(folder: cli.File)        // print each faulty piece, with the pages that it affects
  | sources(folder: cli.File)         // print each element to mend, with the pages that it affects
  | split(file: cli.File)             // print one page's pieces, as a checker would get them

data Run {
  checkers: Checkers,     // a program that checks pieces
  jobs: Positive = 4,     // how many copies of each checker to run at once
  batch: Positive = 1,    // the most pieces to give one run of a checker
  timeout: Timeout = 5m,  // the time limit for one run of a checker
  once: Bool,             // exit when there's nothing left to do
  by_source: Bool,        // send notices about sources instead of findings
}

data Status {
  accept: cli.File?,  // a list of sources' ids, whose faults then fail no page
}

type Checkers = List<cli.Setting> where it.size > 0
type Timeout = Duration where it > 0s

Arguments is cli.Cli { command as "COMMAND" }

Run is cli.Cli {
  checkers as "--checker PROGRAM", timeout as "--timeout DURATION"
}

Status is cli.Cli { accept as "--accept FILE" }

const tries_before_exit = 3
const time_to_stop = 30s

fn run_worker(folder: Path, run: Run, sizes: Sizes) -> u8 {
  if Set.of(run.checkers.map(program => copy program.text())).size < run.checkers.size {
    return cli.report(cli.invalid("fragment-audit", "--checker names the same program twice"))
  }

  io.make_folders(folder)
  _lock = io.lock("{folder}/", 0s) catch io.Error { reason: :busy, .. } {
    return io.report(1, "fragment-audit: another worker is using {folder.display()}")
  }

  left = worker.run(folder, worker.Options {
    checkers: run.checkers,
    limits: Limits {
      runs: run.jobs,
      batch: run.batch,
      tries: if run.once { tries_before_exit } else { none },
    },
    timeout: run.timeout,
    stops_when_done: run.once,
    by_source: run.by_source,
    sizes,
  })

  if tasks.is_canceled() or (left.rejected_files == 0 and left.unchecked_pieces == 0) { return 0 }
  io.report(
    1,
    "fragment-audit: files rejected: {left.rejected_files}, pieces unchecked: {left.unchecked_pieces}",
  )
}

fn run_until_signal(folder: Path, run: Run, sizes: Sizes) -> u8 {
  (exit_code, received) = sockets.until_signal([:int, :term, :hup], time_to_stop, () => {
    // A signal also makes file calls fail. The next worker recovers from that as from a crash.
    run_worker(folder, run, sizes) catch e {
      if tasks.is_canceled() { 1 } else { fail e }
    }
  })

  if received is some(signal) { Signals.exit_with_signal(signal) }
  exit_code
}

fn print_pieces(file: Path) {
  page = Publication.parse(io.read(file))
  tree = page.tree else return
  for piece in pieces.split(tree, page.settings).pieces { Console.print(checker.question(piece)) }
}

fn perform(command: Command, sizes: Sizes) -> u8 {
  match command {
    :run(folder, run) => return run_until_signal(folder.path(), run, sizes)
    :status(folder, status) => reports.print_status(folder.path(), status.accept?.path())
    :findings(folder) => reports.print_findings(folder.path())
    :sources(folder) => reports.print_sources(folder.path())
    :split(file) => print_pieces(file.path())
  }

  0
}

fn run_tool(sizes: Sizes) -> u8 {
  arguments = cli.read<Arguments>("fragment-audit") catch e { return cli.report(e) }
  perform(arguments.command, sizes) catch e { io.report(1, "fragment-audit: {e}") }
}

fn main() -> u8 { run_tool(Sizes {}) }
