// What `sources` prints, and in what order.
import server/scenarios { start_command, wait }
import ../main { with_tool }
import ../samples { page_json }
import ../sources { Source }
import ./lab { Bench, Lab }
import ./site { current_sources, publish, source_lines, take_in }

with scenarios, Bench = Lab {}

test "a source gathers its element's faults from every piece, and the pages where they show" {
  search = "<input type=hidden name=csrf value=TOKEN/><input name=q/></form>"
  aside = "<aside><h3>Related links</h3><img src=crest.png alt=Crest aria-describedby=motto+credit/></aside>"
  tax = "<h1>Tax</h1><form>{search.replace("TOKEN", "t1")}{aside}"
  visas = "<h1>Visas</h1><form><p>Search</p>{search.replace("TOKEN", "t2")}"
    + "<h2 id=motto>Fees</h2>{aside}"
  jobs = "<h1>Jobs</h1><form>{search.replace("TOKEN", "t3")}<form>{search.replace("TOKEN", "t4")}"
    + "<input name=q type=search/>"

  with_tool(() => {
    _ = take_in([
      page_json("/tax", 1, "<body class=tax>{tax}</body>", 900),
      page_json("/visas", 1, "<body class=tax>{visas}</body>", 50),
      page_json("/jobs", 1, "<body class=jobs>{jobs}</body>", 50)
        .replace(`"root"`, `"settings":{"stylesheet":"v8"},"root"`),
    ])

    expect source_lines() == [
      `{"id":"dee42d8d2be910ebe17941b56e24c0c0db70d9f62a4a97a8264578763e476b40",`
        + `"rule":"missing-label","name":"input[name=q]",`
        + `"messages":["the field has no label"],"visits":1000,"pieces":[`
        + `"250305936466c1a5c2731785deb9535ed8fe06146959a4416571a00bcd039588",`
        + `"29438a21afa914d5d90baabf61d83df847fddebc7e79b7d79b86a1a9b00b037b",`
        + `"3865dd12500fee7f76756c5cf0b9a505afc9f9b6085c4e9a18581e98cb4f1e3e",`
        + `"9688c0bf1dabafc77f96d476c7e8ab2a611f2d0ffb1da6c454c99842f52a9bf9"],`
        + `"pages":["/tax","/jobs","/visas"]}`,
      `{"id":"52917660b9fbf5bf3a34ac585a9159953b3faf963a2d6deeb206ebf9186282ba",`
        + `"rule":"broken-reference","name":"img crest.png",`
        + `"messages":["aria-describedby names credit, which isn't on the page",`
        + `"aria-describedby names motto, which isn't on the page"],"visits":950,`
        + `"pieces":["a92177c78afeaad36b2f8b6dad9b2ce070b2b32813739243c636438ba64031ac"],`
        + `"pages":["/tax","/visas"]}`,
      `{"id":"c2cfd577dad3fe639797df81ff87dece0539b81c077588cdcc921f8f9dc68413",`
        + `"rule":"heading-order","name":"h3 (Related links)",`
        + `"messages":["a heading of level 3 skips level 2"],"visits":900,`
        + `"pieces":["a92177c78afeaad36b2f8b6dad9b2ce070b2b32813739243c636438ba64031ac"],`
        + `"pages":["/tax"]}`,
      `{"id":"abc1f21dc74bb54ab5b50f7cf10e390d97c18fe97897fa1433f52e4c25c416de",`
        + `"rule":"missing-label","name":"input[name=q]",`
        + `"messages":["the field has no label"],"visits":50,`
        + `"pieces":["87b3c4a2d3e031a3b6a55644fe9ae82e9c031466abba84d78530aa844c4fbc04"],`
        + `"pages":["/jobs"]}`,
    ]
  })
}

test "sources go by visits, which stop at the largest number, then by pages and then by id" {
  link = "<a href=/guides/{"x".repeat(70)} aria-describedby=tip>"
    + "Read the guide to paying your tax online</a>"
  help = "<section aria-describedby=tip>Help"
  with_tool(() => {
    _ = take_in([
      page_json("/a", 1, "<main>{link}</main>", Int.max_value()),
      page_json("/b", 1, "<main><p>{link}</p></main>", 7),
      page_json("/c", 1, "<main><input id=n/><input id=n/></main>"),
      page_json("/d", 1, "<main><h1>D</h1>{help}<nav>One</nav></section></main>"),
      page_json("/e", 1, "<main><h1>E</h1>{help}<nav>Two</nav></section></main>"),
    ])

    expect current_sources() == [
      Source {
        id: "26ff3b212cc54ce9782c947c51f89050b83f62e57d5081c68707c738eb8f6812",
        rule: "broken-reference",
        name: "a (Read the guide to paying your) /guides/{"x".repeat(52)}",
        messages: ["aria-describedby names tip, which isn't on the page"],
        visits: 9223372036854775807,
        pieces: [
          "8145b696be4862d1eee08786e73ef4e57c2e07c37afdc3c713c3dcf92f448c22",
          "d5031f3f8e150cd7f7ba463c0aff5157ee88525eef22a372079b79799efed3bd",
        ],
        pages: ["/a", "/b"],
      },
      Source {
        id: "fdd546912893d0d2595dab23fd801389ead26f58d80eb1a9e5db71920c836dec",
        rule: "broken-reference",
        name: "section (Help)",
        messages: ["aria-describedby names tip, which isn't on the page"],
        pieces: ["08dbeede833e60d688c62c7af465614f433bfc86a7e32f52a9475fae386159a4"],
        pages: ["/d", "/e"],
      },
      Source {
        id: "0e484e886a99c9fa28f23fe0acc00b17ca37223a8656f106656358118ed836f9",
        rule: "missing-label",
        name: "input#n",
        messages: ["the field has no label"],
        pieces: ["3ddd4523932e8012fad8d7c08038ddbbbf23cca594947070e6dec854e7613d3e"],
        pages: ["/c"],
      },
      Source {
        id: "ed7d1f37f5782ae2c11a3cdf4efdca2d440b76ae1859c7dc65a748044b6f534a",
        rule: "duplicate-id",
        name: "input#n",
        messages: ["another element has the id n"],
        pieces: ["3ddd4523932e8012fad8d7c08038ddbbbf23cca594947070e6dec854e7613d3e"],
        pages: ["/c"],
      },
    ]
  })
}

test "sources shows a running worker's results, and asks no checker" {
  with_tool(() => {
    for name in ["a", "b"] { publish(name, footer: "pale") }
    _ = start_command("run site --checker axe --checker slow")
    wait(5s)
    expect source_lines() == []
    wait(10s)
    [source] = current_sources() else panic("expected one source")
    expect (source.name, source.rule) == ("footer#footer (pale)", "contrast")
    expect source.messages == [] and source.pages == ["/a", "/b"] and Bench.seen().runs == 6
  })
}
