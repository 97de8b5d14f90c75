// An ordinary stop, by a signal, neither loses nor repeats a notice.
import sim
import unix
import server/scenarios {
  CommandResult, HostProcess, becomes_true, main_host, read_file, remove_file, set_disk_fault,
  start_command, wait,
}
import ../main { with_small_sizes, with_tool }
import ./lab { Bench, Lab, asked }
import ./site { files_in, notice_name, publish, run_once, waiting_notices }

with scenarios, Bench = Lab {}

test "after SIGTERM, the next worker repeats only the check that was cut short" {
  with_tool(() => {
    publish("a", visits: 9)
    publish("b")
    process = start_command("run site --checker axe --jobs 1")
    wait(15s)
    process.signal(:term)
    expect process.wait_for_exit(5s) == 143 and process.stderr() == ""
    expect run_once("--jobs 1") == CommandResult {} and asked() == "footer a a b"
  })
}

// Removes what's in notices/, as the team does, and returns each notice's number and event.
fn pass_on_notices() -> List<Text> {
  found = waiting_notices()
  for notice in found { remove_file("site/notices/{notice_name(notice.number)}") }
  expect files_in("notices") == []
  found.map(notice => "{notice.number} {notice.event}")
}

// Takes the notices that a stopped worker delivered, and then those of the next one. Each has to
// come once, as a file and on the console.
fn expect_each_notice_once(stopped: HostProcess, options: Str, due: [Text]) {
  main_host().power_loss()
  before = pass_on_notices()
  next = run_once(options)
  expect next.exit_code == 0 and before + pass_on_notices() == due
  expect (stopped.stdout() + next.stdout).lines().map(line => copy line.cut(':').0) == due
}

const last_operation = 450

test "whenever an ordinary stop comes, each notice is delivered once" {
  options = "--batch 5 {each("", "--by-source")}"
  signal: unix.SignalKind = each(:term, :int, :hup)
  operation = each(1..=last_operation)
  with_small_sizes(() => {
    publish("a", footer: "pale")
    _ = run_once(options)
    expect pass_on_notices() == ["1 opened"]
    publish("a", edition: 2, text: "pale")
    for name in ["b", "c"] { publish(name, text: "pale") }

    process = start_command("run site --checker axe --once {options}")
    (exit_code, signaled) = sim.pause_at_file_operation(
      operation,
      1s,
      () => process.wait_for_exit(1m),
      _ => process.signal(signal),
    )

    if operation == last_operation { expect signaled is none }  // So no operation was left out.
    expect exit_code == if signaled is none { 0 } else { signal.exit_code() }
    expect_each_notice_once(process, options, ["2 gone", "3 opened", "4 opened", "5 opened"])
  })
}

test "a stop doesn't wait for the end of a long delivery, which might outlast its 30 s" {
  with_tool(() => {
    publish("a", text: List.filled_by(2000, number => "<div>pale {number}</div>").join(""))
    process = start_command("run site --checker axe --batch 5000")
    wait(5s)
    set_disk_fault(:slow(50ms))
    expect becomes_true(1h, () => read_file("site/notices/00000001.json") is not none)
    process.signal(:term)
    expect process.wait_for_exit(29s) == 143
    set_disk_fault(:ok)
    expect_each_notice_once(process, "", List.filled_by(2000, at => "{at + 1} opened"))
  })
}
