// What `status --accept` excuses, and what it leaves alone.
import io
import server/scenarios {
  CommandResult, count_files_containing, main_host, run_command, start_command, wait, write_file,
}
import ../main { with_small_sizes, with_tool }
import ../samples { page_json, withdrawn_json }
import ./lab { Bench, Lab }
import ./site {
  accept_all, contents_of, current_sources, misprinted, prepare_to_compact, publish, run_once,
  status_line, take_in, verdicts,
}

with scenarios, Bench = Lab {}

fn status_accepting(list: [u8]) -> CommandResult {
  write_file("accepted.txt", list)
  run_command("status site --accept accepted.txt")
}

const search_box = "dee42d8d2be910ebe17941b56e24c0c0db70d9f62a4a97a8264578763e476b40"
const rates_heading = "66c5c6ad2aaea4ab5197b26f15a5a11d505674a9a032d810b9e9dc6a0de5198a"

test "a piece is left out of `faulty` once every fault that it has on the page is accepted" {
  login: List<Text> = [
    "90e7a798128d3d76b377d612db9d03b569904b79b1745c56be763eba8fb16ed2",
    "a23a1d94894de553d11bf8090244379f4d3a3d5c02df630eb53a8ee23fcbbb5d",
    "5b0084b486a2eb83b06bba20a5dd5e1a3086faab48cba1014958a6dbe92700f0",
  ]
  permits: List<Text> = [
    "e76a96637210a66611f466ee4e6bb55cab8e3fc4f14b87a6db762c9a18b807a7",
    "8e17525f1209c29e7837de110e2e194ee92bde88dec283292c1d98e4fd9857c2",
    "516e161210859f8bfb0dc6d7c06c6c2828061bc807bbd6f9b9c60c2f748de7b0",
  ]
  tax: List<Text> = [
    "95809d3d0ad4d408745cc466e8b6d969e620f4db56261a1477beb2caa939fb27",
    "bca2a0559e174be0515e65f67fdb3cd5070b3f0a14b65f8d4da2e1408fb9620e",
    "516e161210859f8bfb0dc6d7c06c6c2828061bc807bbd6f9b9c60c2f748de7b0",
  ]
  others = [
    status_line("/login", 1, "failed", login, [login[1]]),
    status_line("/old", 3, "withdrawn"),
    status_line("/permits", 2, "failed", permits, [permits[0]]),
  ].join("\n")
  several = "# Looked into in January\r\n\r\n"
    + "  {rates_heading}\tthe design asks for it # see the guide\r\n"
    + "95c806ed35d27526108e491f5b172c8fcceb57fb5809c6bd6ff0cee38574786f\r\n"
    + "95c806ed35d27526108e491f5b172c8fcceb57fb5809c6bd6ff0cee38574786f again\r\n"
    + "{"0".repeat(64)} mended since\r\n"
    + "  # {search_box}\r\n"
    + "cf4076129b6ca66999137a7c19f26ec2c48efd98babade14e65cff5f68874f23"

  with_tool(() => {
    search = "<input name=q/>"
    pin = "<input name=pin aria-describedby=hint/>"
    year = "<select name=year/>"
    _ = take_in([
      page_json(
        "/tax",
        1,
        "<body><form>{search}</form><main><h1>Tax</h1><h3>Rates</h3></main></body>",
        900,
      ),
      page_json(
        "/permits",
        2,
        "<body><form>{search}{year}</form><main><h1>Permits</h1></main></body>",
        40,
      ),
      page_json("/login", 1, "<body><main><h1>Sign in</h1></main><form>{pin}</form></body>", 7),
      withdrawn_json("/old", 3),
    ])

    expect status_accepting("{search_box} a script labels the search box\n")
      == CommandResult { stdout: "{others}\n{status_line("/tax", 1, "failed", tax, [tax[1]])}\n" }
    expect status_accepting(several)
      == CommandResult { stdout: "{others}\n{status_line("/tax", 1, "failed", tax, [tax[0]])}\n" }

    plain = CommandResult {
      stdout: "{others}\n{status_line("/tax", 1, "failed", tax, tax[..2])}\n",
    }

    expect run_command("status site") == plain and status_accepting("") == plain
  })
}

test "a list that can't be read, or has a bad line, gives an error and no pages" {
  with_tool(() => {
    publish("a")
    _ = run_once()
    write_file("short.txt", "{search_box}\n\n{rates_heading[..63]} cut short\n")
    write_file("joined.txt", "{search_box},{rates_heading}\n")
    write_file("binary.txt", concat(["# note\n", [u8(0xff)], search_box]))

    expected = "expected a source's id, of 64 lower-case hex digits"
    (file, message) = each(
      ("short.txt", "line 3: {expected}"),
      ("joined.txt", "line 1: {expected}"),
      ("binary.txt", "line 2: {expected}"),
      ("missing.txt", "no such file or folder"),
      ("site", "it's a folder"),
    )

    expect run_command("status site --accept {file}")
      == CommandResult { exit_code: 1, stderr: "fragment-audit: \"{file}\": {message}\n" }
  })
}

test "a reason needn't be UTF-8" {
  with_tool(() => {
    publish("a", footer: "pale")
    _ = run_once()
    expect status_accepting(concat([current_sources()[0].id, " caf", [u8(0xe9)]]))
      == CommandResult { stdout: status_line("/a", 1, "passed") + "\n" }
  })
}

test "with its faults accepted, a running worker's page passes unless something else is wrong" {
  with_tool(() => {
    for name in ["a", "b", "c"] { publish(name, footer: "pale") }
    _ = start_command("run site --checker axe --checker slow")
    wait(20s)
    accepting = accept_all()
    expect verdicts(accepting) == "pending pending pending"
    wait(2m)
    expect verdicts(accepting) == "passed passed passed"

    publish("b", edition: 2, text: "pale", footer: "pale")
    write_file("site/inbox/c.json", misprinted("/c", 2))
    wait(20s)
    expect verdicts(accepting) == "passed failed rejected"

    write_file("accepted.txt", "")
    expect verdicts(accepting) == "failed failed rejected"
  })
}

test "a whole-page fault that isn't accepted fails the pages where it shows, in a shared piece too" {
  footer = "<footer><h3>pale</h3></footer>"
  with_tool(() => {
    write_file("site/inbox/a.json", page_json("/a", 1, "<main><h2>A</h2>{footer}</main>"))
    _ = run_once()
    accepting = accept_all()
    write_file("site/inbox/b.json", page_json("/b", 1, "<main><h1>B</h1>{footer}</main>"))
    _ = run_once()
    expect verdicts() == "failed failed" and verdicts(accepting) == "passed failed"
    expect verdicts(accept_all()) == "passed passed"
  })
}

fn record_of_faults() -> (List<CommandResult>, List<Map<Text, List<u8>>>, List<Text>) {
  (
    ["status", "findings", "sources"].map(command => run_command("{command} site")),
    ["state", "notices"].map(folder => contents_of(folder)),
    main_host().run_function(() => io.list_names("site") catch e { panic("can't list: {e}") }),
  )
}

test "accepting a fault leaves the folder and the other reports as they were" {
  with_tool(() => {
    publish("a", footer: "pale")
    _ = run_once()
    before = record_of_faults()
    expect verdicts(accept_all()) == "passed"
    expect record_of_faults() == before and run_once() == CommandResult {}
  })
}

test "a result outlasts its piece without troubling the list" {
  with_small_sizes(() => {
    prepare_to_compact()
    _ = run_once("--batch 5")
    expect count_files_containing(`["pale and outdated"]`) == 0
    expect verdicts(accept_all()) == "passed passed passed"
  })
}
