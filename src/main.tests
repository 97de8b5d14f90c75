// These tests run the real main on a simulated machine, with simulated checkers.
import io
import server/scenarios {
  CommandResult, count_files_containing, main_host, run_command, start_command, wait, write_file,
}
import ./samples { page_json, withdrawn_json }
import ./sources { Source }
import ./scenes/lab { Bench, Lab, fake_checker }
import ./scenes/site {
  accept_all, contents_of, current_sources, misprinted, prepare_to_compact, publish, run_once,
  source_lines, status_line, take_in, verdicts,
}

with scenarios, Bench = Lab {}

pub fn with_tool(scene: fn()) {
  scenarios.run(main, autostart: false, other_programs: program => fake_checker(program), () => {
    // The first run sets up the folder.
    expect run_once() == CommandResult {}
    scene()
  })
}

// The same program, but it takes in files and delivers notices two at a time, and compacts its log
// whenever it can.
pub fn with_small_sizes(scene: fn()) {
  scenarios.run(
    () => run_tool(Sizes { files_per_round: 2, notices_per_batch: 2, compact_after_bytes: 1 }),
    autostart: false,
    other_programs: program => fake_checker(program),
    () => {
      expect run_once().exit_code == 0
      scene()
    },
  )
}

test "a folder that no worker has used isn't reported as clean" {
  with_tool(() => {
    expect run_command("{each("status", "findings", "sources")} typo")
      == CommandResult { exit_code: 1, stderr: "fragment-audit: no worker has used typo\n" }
  })
}

test "a second worker refuses to share the folder" {
  with_tool(() => {
    _ = start_command("run site --checker axe")
    wait(1s)
    expect run_once()
      == CommandResult { exit_code: 1, stderr: "fragment-audit: another worker is using site\n" }
  })
}

test "a worker needs a checker, and each only once" {
  with_tool(() => {
    expect run_command("run site").exit_code == 2
    expect run_once("--checker axe").exit_code == 2
  })
}

test "split says what's wrong with a page" {
  with_tool(() => {
    write_file("page.json", `{"url":"/"}`)
    expect run_command("split page.json")
      == CommandResult { exit_code: 1, stderr: "fragment-audit: \"edition\": is needed\n" }
  })
}

test "a first run has nothing to complain of" {
  with_tool(() => {
    if each(false, true) {
      main_host().run_function(() => io.make_folders("new/state") catch e { panic("{e}") })
    }

    expect run_command("run new --checker axe --once") == CommandResult {}
  })
}

test "a source gathers its element's faults from every piece, and the pages where they show" {
  search = "<input type=hidden name=csrf value=TOKEN/><input name=q/></form>"
  aside = "<aside><h3>Related links</h3><img src=crest.png alt=Crest aria-describedby=motto+credit/></aside>"
  tax = "<h1>Tax</h1><form>{search.replace("TOKEN", "t1")}{aside}"
  visas = "<h1>Visas</h1><form><p>Search</p>{search.replace("TOKEN", "t2")}"
    + "<h2 id=motto>Fees</h2>{aside}"
  jobs = "<h1>Jobs</h1><form>{search.replace("TOKEN", "t3")}<form>{search.replace("TOKEN", "t4")}"
    + "<input name=q type=search/>"

  with_tool(() => {
    _ = take_in([
      page_json("/tax", 1, "<body class=tax>{tax}</body>", 900),
      page_json("/visas", 1, "<body class=tax>{visas}</body>", 50),
      page_json("/jobs", 1, "<body class=jobs>{jobs}</body>", 50)
        .replace(`"root"`, `"settings":{"stylesheet":"v8"},"root"`),
    ])

    expect source_lines() == [
      `{"id":"dee42d8d2be910ebe17941b56e24c0c0db70d9f62a4a97a8264578763e476b40",`
        + `"rule":"missing-label","name":"input[name=q]",`
        + `"messages":["the field has no label"],"visits":1000,"pieces":[`
        + `"250305936466c1a5c2731785deb9535ed8fe06146959a4416571a00bcd039588",`
        + `"29438a21afa914d5d90baabf61d83df847fddebc7e79b7d79b86a1a9b00b037b",`
        + `"3865dd12500fee7f76756c5cf0b9a505afc9f9b6085c4e9a18581e98cb4f1e3e",`
        + `"9688c0bf1dabafc77f96d476c7e8ab2a611f2d0ffb1da6c454c99842f52a9bf9"],`
        + `"pages":["/tax","/jobs","/visas"]}`,
      `{"id":"52917660b9fbf5bf3a34ac585a9159953b3faf963a2d6deeb206ebf9186282ba",`
        + `"rule":"broken-reference","name":"img crest.png",`
        + `"messages":["aria-describedby names credit, which isn't on the page",`
        + `"aria-describedby names motto, which isn't on the page"],"visits":950,`
        + `"pieces":["a92177c78afeaad36b2f8b6dad9b2ce070b2b32813739243c636438ba64031ac"],`
        + `"pages":["/tax","/visas"]}`,
      `{"id":"c2cfd577dad3fe639797df81ff87dece0539b81c077588cdcc921f8f9dc68413",`
        + `"rule":"heading-order","name":"h3 (Related links)",`
        + `"messages":["a heading of level 3 skips level 2"],"visits":900,`
        + `"pieces":["a92177c78afeaad36b2f8b6dad9b2ce070b2b32813739243c636438ba64031ac"],`
        + `"pages":["/tax"]}`,
      `{"id":"abc1f21dc74bb54ab5b50f7cf10e390d97c18fe97897fa1433f52e4c25c416de",`
        + `"rule":"missing-label","name":"input[name=q]",`
        + `"messages":["the field has no label"],"visits":50,`
        + `"pieces":["87b3c4a2d3e031a3b6a55644fe9ae82e9c031466abba84d78530aa844c4fbc04"],`
        + `"pages":["/jobs"]}`,
    ]
  })
}

test "sources go by visits, which stop at the largest number, then by pages and then by id" {
  link = "<a href=/guides/{"x".repeat(70)} aria-describedby=tip>"
    + "Read the guide to paying your tax online</a>"
  help = "<section aria-describedby=tip>Help"
  with_tool(() => {
    _ = take_in([
      page_json("/a", 1, "<main>{link}</main>", Int.max_value()),
      page_json("/b", 1, "<main><p>{link}</p></main>", 7),
      page_json("/c", 1, "<main><input id=n/><input id=n/></main>"),
      page_json("/d", 1, "<main><h1>D</h1>{help}<nav>One</nav></section></main>"),
      page_json("/e", 1, "<main><h1>E</h1>{help}<nav>Two</nav></section></main>"),
    ])

    expect current_sources() == [
      Source {
        id: "26ff3b212cc54ce9782c947c51f89050b83f62e57d5081c68707c738eb8f6812",
        rule: "broken-reference",
        name: "a (Read the guide to paying your) /guides/{"x".repeat(52)}",
        messages: ["aria-describedby names tip, which isn't on the page"],
        visits: 9223372036854775807,
        pieces: [
          "8145b696be4862d1eee08786e73ef4e57c2e07c37afdc3c713c3dcf92f448c22",
          "d5031f3f8e150cd7f7ba463c0aff5157ee88525eef22a372079b79799efed3bd",
        ],
        pages: ["/a", "/b"],
      },
      Source {
        id: "fdd546912893d0d2595dab23fd801389ead26f58d80eb1a9e5db71920c836dec",
        rule: "broken-reference",
        name: "section (Help)",
        messages: ["aria-describedby names tip, which isn't on the page"],
        pieces: ["08dbeede833e60d688c62c7af465614f433bfc86a7e32f52a9475fae386159a4"],
        pages: ["/d", "/e"],
      },
      Source {
        id: "0e484e886a99c9fa28f23fe0acc00b17ca37223a8656f106656358118ed836f9",
        rule: "missing-label",
        name: "input#n",
        messages: ["the field has no label"],
        pieces: ["3ddd4523932e8012fad8d7c08038ddbbbf23cca594947070e6dec854e7613d3e"],
        pages: ["/c"],
      },
      Source {
        id: "ed7d1f37f5782ae2c11a3cdf4efdca2d440b76ae1859c7dc65a748044b6f534a",
        rule: "duplicate-id",
        name: "input#n",
        messages: ["another element has the id n"],
        pieces: ["3ddd4523932e8012fad8d7c08038ddbbbf23cca594947070e6dec854e7613d3e"],
        pages: ["/c"],
      },
    ]
  })
}

// Takes in a page for each of these, the busiest first. Returns each source's name and messages.
fn sources_in_bodies(bodies: [Text]) -> List<Text> {
  _ = take_in(List.filled_by(bodies.size, at => {
    page_json("/{at}", 1, "<body>{bodies[at]}</body>", bodies.size - at)
  }))

  current_sources()
    .flat_map(source => source.messages.map(message => "{source.name}: {source.rule}: {message}"))
}

test "each kind of broken reference fails its page, unless a script may add the target later" {
  with_tool(() => {
    expect sources_in_bodies([
      "<button aria-controls=nope>Menu</button>",
      "<div aria-owns=here+lost aria-activedescendant=first aria-details=more aria-flowto=next>"
        + "List</div><p id=here>Here</p>",
      "<input name=pin title=PIN aria-invalid=true aria-errormessage=error/>",
      "<button aria-expanded=true aria-controls=panel>Less</button>",
      "<button aria-expanded=false aria-controls=panel aria-describedby=hint>More</button>",
      "<button aria-controls=links>Menu</button><nav id=links hidden>Links</nav>"
        + "<button aria-selected=false aria-controls=later aria-owns=later>Tab</button>"
        + "<input title=A aria-errormessage=later/>"
        + "<input title=B aria-invalid=false aria-errormessage=later/>"
        + "<p hidden aria-controls=nope>Old</p><p aria-owns>Empty</p>",
    ])
      == [
        "button (Menu): broken-reference: aria-controls names nope, which isn't on the page",
        "div (List): broken-reference: aria-activedescendant names first, which isn't on the page",
        "div (List): broken-reference: aria-details names more, which isn't on the page",
        "div (List): broken-reference: aria-flowto names next, which isn't on the page",
        "div (List): broken-reference: aria-owns names lost, which isn't on the page",
        "input[name=pin]: broken-reference: aria-errormessage names error, which isn't on the page",
        "button (Less): broken-reference: aria-controls names panel, which isn't on the page",
        "button (More): broken-reference: aria-describedby names hint, which isn't on the page",
      ]

    expect verdicts() == "failed failed failed failed failed pending"
    expect verdicts(accept_all()) == "pending pending pending pending pending pending"
  })
}

test "a page fails if a field's only label is its own content" {
  with_tool(() => {
    expect sources_in_bodies([
      "<select id=c aria-labelledby=c><option>UK</option></select>",
      "<textarea id=c aria-labelledby=c>hi</textarea>",
      "<label><input list=l/><datalist id=l><option>Leeds</option></datalist></label>",
      "<select name=year aria-labelledby=o><option id=o>2027</option></select>",
      "<span id=t>Country</span><select id=c aria-labelledby=t+c><option>UK</option></select>"
        + "<label>Town<input list=l/></label>"
        + "<datalist id=l><select><option>Leeds</option></select></datalist>",
    ])
      == [
        "select#c (UK): missing-label: the field has no label",
        "textarea#c (hi): missing-label: the field has no label",
        "input: missing-label: the field has no label",
        "select[name=year] (2027): missing-label: the field has no label",
      ]

    expect verdicts() == "failed failed failed failed pending"
  })
}

test "a page fails if it skips a level, by the first role that a screen reader knows" {
  with_tool(() => {
    expect sources_in_bodies([
      "<h1>a</h1><h4 role=title>b</h4>",
      "<h1>a</h1><p role=title+heading+none aria-level=3>b</p>",
      "<h1>a</h1><h4 role=doc-subtitle>s</h4><h2 role=title>b</h2><h3>c</h3>"
        + "<h6 role=none+heading>d</h6>",
    ])
      == [
        "h4 (b): heading-order: a heading of level 4 skips level 2",
        "p (b): heading-order: a heading of level 3 skips level 2",
      ]

    expect verdicts() == "failed failed pending"
  })
}

test "sources shows a running worker's results, and asks no checker" {
  with_tool(() => {
    for name in ["a", "b"] { publish(name, footer: "pale") }
    _ = start_command("run site --checker axe --checker slow")
    wait(5s)
    expect source_lines() == []
    wait(10s)
    [source] = current_sources() else panic("expected one source")
    expect (source.name, source.rule) == ("footer#footer (pale)", "contrast")
    expect source.messages == [] and source.pages == ["/a", "/b"] and Bench.seen().runs == 6
  })
}

fn status_accepting(list: [u8]) -> CommandResult {
  write_file("accepted.txt", list)
  run_command("status site --accept accepted.txt")
}

const search_box = "dee42d8d2be910ebe17941b56e24c0c0db70d9f62a4a97a8264578763e476b40"
const rates_heading = "66c5c6ad2aaea4ab5197b26f15a5a11d505674a9a032d810b9e9dc6a0de5198a"

test "a piece is left out of `faulty` once every fault that it has on the page is accepted" {
  login: List<Text> = [
    "90e7a798128d3d76b377d612db9d03b569904b79b1745c56be763eba8fb16ed2",
    "a23a1d94894de553d11bf8090244379f4d3a3d5c02df630eb53a8ee23fcbbb5d",
    "5b0084b486a2eb83b06bba20a5dd5e1a3086faab48cba1014958a6dbe92700f0",
  ]
  permits: List<Text> = [
    "e76a96637210a66611f466ee4e6bb55cab8e3fc4f14b87a6db762c9a18b807a7",
    "8e17525f1209c29e7837de110e2e194ee92bde88dec283292c1d98e4fd9857c2",
    "516e161210859f8bfb0dc6d7c06c6c2828061bc807bbd6f9b9c60c2f748de7b0",
  ]
  tax: List<Text> = [
    "95809d3d0ad4d408745cc466e8b6d969e620f4db56261a1477beb2caa939fb27",
    "bca2a0559e174be0515e65f67fdb3cd5070b3f0a14b65f8d4da2e1408fb9620e",
    "516e161210859f8bfb0dc6d7c06c6c2828061bc807bbd6f9b9c60c2f748de7b0",
  ]
  others = [
    status_line("/login", 1, "failed", login, [login[1]]),
    status_line("/old", 3, "withdrawn"),
    status_line("/permits", 2, "failed", permits, [permits[0]]),
  ].join("\n")
  several = "# Looked into in January\r\n\r\n"
    + "  {rates_heading}\tthe design asks for it # see the guide\r\n"
    + "95c806ed35d27526108e491f5b172c8fcceb57fb5809c6bd6ff0cee38574786f\r\n"
    + "95c806ed35d27526108e491f5b172c8fcceb57fb5809c6bd6ff0cee38574786f again\r\n"
    + "{"0".repeat(64)} mended since\r\n"
    + "  # {search_box}\r\n"
    + "cf4076129b6ca66999137a7c19f26ec2c48efd98babade14e65cff5f68874f23"

  with_tool(() => {
    search = "<input name=q/>"
    pin = "<input name=pin aria-describedby=hint/>"
    year = "<select name=year/>"
    _ = take_in([
      page_json(
        "/tax",
        1,
        "<body><form>{search}</form><main><h1>Tax</h1><h3>Rates</h3></main></body>",
        900,
      ),
      page_json(
        "/permits",
        2,
        "<body><form>{search}{year}</form><main><h1>Permits</h1></main></body>",
        40,
      ),
      page_json("/login", 1, "<body><main><h1>Sign in</h1></main><form>{pin}</form></body>", 7),
      withdrawn_json("/old", 3),
    ])

    expect status_accepting("{search_box} a script labels the search box\n")
      == CommandResult { stdout: "{others}\n{status_line("/tax", 1, "failed", tax, [tax[1]])}\n" }
    expect status_accepting(several)
      == CommandResult { stdout: "{others}\n{status_line("/tax", 1, "failed", tax, [tax[0]])}\n" }

    plain = CommandResult {
      stdout: "{others}\n{status_line("/tax", 1, "failed", tax, tax[..2])}\n",
    }

    expect run_command("status site") == plain and status_accepting("") == plain
  })
}

test "a list that can't be read, or has a bad line, gives an error and no pages" {
  with_tool(() => {
    publish("a")
    _ = run_once()
    write_file("short.txt", "{search_box}\n\n{rates_heading[..63]} cut short\n")
    write_file("joined.txt", "{search_box},{rates_heading}\n")
    write_file("binary.txt", concat(["# note\n", [u8(0xff)], search_box]))

    expected = "expected a source's id, of 64 lower-case hex digits"
    (file, message) = each(
      ("short.txt", "line 3: {expected}"),
      ("joined.txt", "line 1: {expected}"),
      ("binary.txt", "line 2: {expected}"),
      ("missing.txt", "no such file or folder"),
      ("site", "it's a folder"),
    )

    expect run_command("status site --accept {file}")
      == CommandResult { exit_code: 1, stderr: "fragment-audit: \"{file}\": {message}\n" }
  })
}

test "a reason needn't be UTF-8" {
  with_tool(() => {
    publish("a", footer: "pale")
    _ = run_once()
    expect status_accepting(concat([current_sources()[0].id, " caf", [u8(0xe9)]]))
      == CommandResult { stdout: status_line("/a", 1, "passed") + "\n" }
  })
}

test "with its faults accepted, a running worker's page passes unless something else is wrong" {
  with_tool(() => {
    for name in ["a", "b", "c"] { publish(name, footer: "pale") }
    _ = start_command("run site --checker axe --checker slow")
    wait(20s)
    accepting = accept_all()
    expect verdicts(accepting) == "pending pending pending"
    wait(2m)
    expect verdicts(accepting) == "passed passed passed"

    publish("b", edition: 2, text: "pale", footer: "pale")
    write_file("site/inbox/c.json", misprinted("/c", 2))
    wait(20s)
    expect verdicts(accepting) == "passed failed rejected"

    write_file("accepted.txt", "")
    expect verdicts(accepting) == "failed failed rejected"
  })
}

test "a whole-page fault that isn't accepted fails the pages where it shows, in a shared piece too" {
  footer = "<footer><h3>pale</h3></footer>"
  with_tool(() => {
    write_file("site/inbox/a.json", page_json("/a", 1, "<main><h2>A</h2>{footer}</main>"))
    _ = run_once()
    accepting = accept_all()
    write_file("site/inbox/b.json", page_json("/b", 1, "<main><h1>B</h1>{footer}</main>"))
    _ = run_once()
    expect verdicts() == "failed failed" and verdicts(accepting) == "passed failed"
    expect verdicts(accept_all()) == "passed passed"
  })
}

fn record_of_faults() -> (List<CommandResult>, List<Map<Text, List<u8>>>, List<Text>) {
  (
    ["status", "findings", "sources"].map(command => run_command("{command} site")),
    ["state", "notices"].map(folder => contents_of(folder)),
    main_host().run_function(() => io.list_names("site") catch e { panic("can't list: {e}") }),
  )
}

test "accepting a fault leaves the folder and the other reports as they were" {
  with_tool(() => {
    publish("a", footer: "pale")
    _ = run_once()
    before = record_of_faults()
    expect verdicts(accept_all()) == "passed"
    expect record_of_faults() == before and run_once() == CommandResult {}
  })
}

test "a result outlasts its piece without troubling the list" {
  with_small_sizes(() => {
    prepare_to_compact()
    _ = run_once("--batch 5")
    expect count_files_containing(`["pale and outdated"]`) == 0
    expect verdicts(accept_all()) == "passed passed passed"
  })
}
