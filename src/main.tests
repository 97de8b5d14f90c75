// A scene runs the real main on a simulated machine, with simulated checkers. This file starts one,
// and has those about the command line. The others are in scenes/, with a file for each subject,
// and their shared helpers are in lab.tests, site.tests and releases.tests there.
import io
import server/scenarios { CommandResult, main_host, run_command, start_command, wait, write_file }
import ./scenes/lab { Bench, Lab, fake_checker }
import ./scenes/site { run_once }

with scenarios, Bench = Lab {}

pub fn with_tool(scene: fn()) {
  scenarios.run(main, autostart: false, other_programs: program => fake_checker(program), () => {
    // The first run sets up the folder.
    expect run_once() == CommandResult {}
    scene()
  })
}

// The same program, but it takes in files and delivers notices two at a time, and compacts its log
// whenever it can.
pub fn with_small_sizes(scene: fn()) {
  scenarios.run(
    () => run_tool(Sizes { files_per_round: 2, notices_per_batch: 2, compact_after_bytes: 1 }),
    autostart: false,
    other_programs: program => fake_checker(program),
    () => {
      expect run_once().exit_code == 0
      scene()
    },
  )
}

test "a folder that no worker has used isn't reported as clean" {
  with_tool(() => {
    expect run_command("{each("status", "findings", "sources")} typo")
      == CommandResult { exit_code: 1, stderr: "fragment-audit: no worker has used typo\n" }
  })
}

test "a second worker refuses to share the folder" {
  with_tool(() => {
    _ = start_command("run site --checker axe")
    wait(1s)
    expect run_once()
      == CommandResult { exit_code: 1, stderr: "fragment-audit: another worker is using site\n" }
  })
}

test "a worker needs a checker, and each only once" {
  with_tool(() => {
    expect run_command("run site").exit_code == 2
    expect run_once("--checker axe").exit_code == 2
  })
}

test "split says what's wrong with a page" {
  with_tool(() => {
    write_file("page.json", `{"url":"/"}`)
    expect run_command("split page.json")
      == CommandResult { exit_code: 1, stderr: "fragment-audit: \"edition\": is needed\n" }
  })
}

test "a first run has nothing to complain of" {
  with_tool(() => {
    if each(false, true) {
      main_host().run_function(() => io.make_folders("new/state") catch e { panic("{e}") })
    }

    expect run_command("run new --checker axe --once") == CommandResult {}
  })
}
