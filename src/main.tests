// A scene runs the real main on a simulated machine, with simulated checkers. This file starts one,
// and has those about the command line. The others are in scenes/, with a file for each subject,
// and their shared helpers are in lab.tests, site.tests and releases.tests there.
import io
import server/scenarios { CommandResult, main_host, run_command, start_command, wait, write_file }
import ./samples { page_json, withdrawn_json }
import ./scenes/lab { Bench, Lab, fake_checker }
import ./scenes/site { run_once }

with scenarios, Bench = Lab {}

pub fn with_tool(scene: fn()) {
  scenarios.run(main, autostart: false, other_programs: program => fake_checker(program), () => {
    // The first run sets up the folder.
    expect run_once() == CommandResult {}
    scene()
  })
}

// The same program, but it takes in files and delivers notices two at a time, and compacts its log
// whenever it can.
pub fn with_small_sizes(scene: fn()) {
  scenarios.run(
    () => run_tool(Sizes { files_per_round: 2, notices_per_batch: 2, compact_after_bytes: 1 }),
    autostart: false,
    other_programs: program => fake_checker(program),
    () => {
      expect run_once().exit_code == 0
      scene()
    },
  )
}

test "a folder that no worker has used isn't reported as clean" {
  with_tool(() => {
    expect run_command("{each("status", "findings", "sources")} typo")
      == CommandResult { exit_code: 1, stderr: "fragment-audit: no worker has used typo\n" }
  })
}

test "a first run has nothing to complain of" {
  with_tool(() => {
    if each(false, true) {
      main_host().run_function(() => io.make_folders("new/state") catch e { panic("{e}") })
    }

    expect run_command("run new --checker axe --once") == CommandResult {}
  })
}

test "a second worker refuses to share the folder" {
  with_tool(() => {
    _ = start_command("run site --checker axe")
    wait(1s)
    expect run_once()
      == CommandResult { exit_code: 1, stderr: "fragment-audit: another worker is using site\n" }
  })
}

test "a worker needs a checker, and each only once" {
  with_tool(() => {
    expect run_command("run site").exit_code == 2
    repeated = run_once("--checker axe")
    expect repeated.exit_code == 2 and repeated.stdout == "" and repeated.stderr.contains("twice")
  })
}

fn split_line(id: Str, inherited: Str, root: Str) -> Text {
  settings = `{"brand":"blue","stylesheet":"v7"}`
  "\{\"id\":\"{id}\",\"piece\":\{\"settings\":{settings},\"inherited\":{inherited},\"root\":{root}}}\n"
}

test "split prints a page's pieces, inner ones first, with their names in lower case" {
  html = "<body lang=cy><form><div>Name</div><nav>Steps</nav></form>"
    + "<A href=/ TITLE=Start><div>Home</div></A><p data-fragment>Note</p><gov-tag>New</gov-tag></body>"
  page = page_json("/a", 1, html)
    .replace(`"root"`, `"settings":{"Stylesheet":"v7","Brand":"blue"},"root"`)

  in_welsh = `{"lang":["cy"]}`
  lines = [
    split_line(
      "a5e0078fae4487d7a9799910ac9e5c4ece90e64088984721acce9ffbae13cc0e",
      in_welsh,
      `{"tag":"nav","attrs":{},"children":["Steps"]}`,
    ),
    split_line(
      "e5221b2592d8c80cfcc6efd4848e7aeccb17ce1cd5d3ea836c39b1ba7dd08173",
      in_welsh,
      `{"tag":"form","attrs":{},"children":[{"tag":"div","attrs":{},"children":["Name"]},`
        + `{"tag":"nav","hole":true}]}`,
    ),
    split_line(
      "256d8a25e30d1c1a9f86bd30f012a8bf08cebf20a2a52d69e71d56d8335bc5ea",
      in_welsh,
      `{"tag":"p","attrs":{"data-fragment":""},"children":["Note"]}`,
    ),
    split_line(
      "24a6902367e22b503c2047edf2e4c1bb351a1c04052ce2d2f3c5506a7e085e20",
      in_welsh,
      `{"tag":"gov-tag","attrs":{},"children":["New"]}`,
    ),
    split_line(
      "f2acbd7ad9f0e6b4ce1ee7d2dc3434dfaeaaa88f6f3a6f7e480d74ceac768d5c",
      `{}`,
      `{"tag":"body","attrs":{"lang":"cy"},"children":[{"tag":"form","hole":true},`
        + `{"tag":"a","attrs":{"href":"/","title":"Start"},"children":[`
        + `{"tag":"div","attrs":{},"children":["Home"]}]},`
        + `{"tag":"p","hole":true},{"tag":"gov-tag","hole":true}]}`,
    ),
  ]

  with_tool(() => {
    write_file("page.json", page)
    expect run_command("split page.json") == CommandResult { stdout: lines.join("") }
  })
}

test "split prints nothing for a withdrawn page" {
  with_tool(() => {
    write_file("page.json", withdrawn_json("/a", 2))
    expect run_command("split page.json") == CommandResult {}
  })
}

test "split says what's wrong with a page" {
  with_tool(() => {
    write_file("page.json", `{"url":"/"}`)
    expect run_command("split page.json")
      == CommandResult { exit_code: 1, stderr: "fragment-audit: \"edition\": is needed\n" }
  })
}
