// When the team is told about a finding or a source, and what it's told.
import json
import server/scenarios { CommandResult, read_file, run_command, start_command, wait, write_file }
import ../findings { Finding }
import ../main { with_tool }
import ../samples { page_json, withdrawn_json }
import ../sources { Source }
import ./lab { Bench, Lab, asked }
import ./site { all_notices, files_in, notices, publish, run_once, source_lines, verdicts }

with scenarios, Bench = Lab {}

test "a shared fault gets one notice when it's found, and one when it's gone" {
  with_tool(() => {
    for name in ["a", "b"] { publish(name, footer: "pale") }
    expect run_once()
      == CommandResult { stdout: "1 opened: footer#footer (pale): contrast on 2 pages\n" }
    publish("a", edition: 2)
    expect run_once() == CommandResult {}
    write_file("site/inbox/b.json", withdrawn_json("/b", 2))
    expect run_once() == CommandResult { stdout: "2 gone: footer#footer (pale)\n" }
    expect notices() == ["opened /a /b", "gone"]
  })
}

test "neither a late result nor a late edition reopens a fixed finding" {
  with_tool(() => {
    publish("a", footer: "pale")
    _ = start_command("run site --checker axe --checker slow")
    wait(20s)
    publish("a", edition: 2)
    wait(20s)
    expect notices() == ["opened /a", "gone"] and Bench.seen().running == 3

    publish("a", edition: 1, footer: "pale")
    wait(3m)
    expect notices() == ["opened /a", "gone"] and Bench.seen().running == 0
  })
}

test "a finding lists the pages that it affects now" {
  with_tool(() => {
    for name in ["a", "b"] { publish(name, footer: "pale") }
    _ = run_once()
    publish("a", edition: 2)
    publish("c", footer: "pale", visits: 9)
    expect run_once() == CommandResult {}
    expect json.try_decode<Finding>(run_command("findings site").stdout)?.pages == ["/c", "/b"]
    expect run_command("status site").stdout.lines()[0]
      == `{"url":"/a","edition":2,"verdict":"passed","unchecked":[],"faulty":[]}`
  })
}

test "whole-page faults are told without a checker's answer, and go when their pages are withdrawn" {
  footer = "<footer><h3>Contact us</h3></footer>"
  form = "<form name=apply><p>Passport<input aria-describedby=hint/></p></form>"
  with_tool(() => {
    Bench.set_down(true)
    for at, page in [
      page_json("/jobs", 1, "<body><h1>Jobs</h1><h2>Open posts</h2>{footer}</body>", 5000),
      page_json("/tax", 1, "<body><h1>Tax</h1>{footer}</body>", 900),
      page_json("/tax", 1, "<body><h1>Tax</h1><h2>Rates</h2>{footer}</body>", 900),
      page_json("/visas", 1, "<body><h1>Visas</h1>{form}{footer}</body>", 50),
    ] {
      write_file("site/inbox/{at}.json", page)
    }

    ran = run_once("--jobs 8")
    expect ran.exit_code == 1 and ran.stderr.contains(`"2.json": ignored`)
    expect ran.stdout
      == "1 opened: footer (Contact us): heading-order on 2 pages\n"
        + "2 opened: form[name=apply] (Passport): missing-label, broken-reference on 1 page\n"

    field = `"at":"form > p:nth-child(1) > input:nth-child(1)"`
    expect run_command("findings site") == CommandResult {
      stdout: `{"piece":"4fe5b1a1a51bff2c4f309f1a240fa36e5824602c2ca099bd3b908bd0dc39e259",`
        + `"name":"footer (Contact us)","faults":[{"rule":"heading-order",`
        + `"message":"a heading of level 3 skips level 2","at":"footer > h3:nth-child(1)"}],`
        + `"pages":["/tax","/visas"]}`
        + "\n"
        + `{"piece":"8b7a920d00f77c1b57d212c2ce29c0777ef605a2101719039ebeb72ca6a27b6a",`
        + `"name":"form[name=apply] (Passport)","faults":[`
        + `{"rule":"missing-label","message":"the field has no label",`
        + field
        + "},"
        + `{"rule":"broken-reference",`
        + `"message":"aria-describedby names hint, which isn't on the page",`
        + field
        + "}],"
        + `"pages":["/visas"]}`
        + "\n",
    }

    for name in ["jobs", "tax", "visas"] {
      write_file("site/inbox/{name}.json", withdrawn_json("/{name}", 2))
    }

    expect run_once() == CommandResult {
      stdout: "3 gone: footer (Contact us)\n4 gone: form[name=apply] (Passport)\n",
    }

    expect run_command("findings site") == CommandResult {}
  })
}

// Has the worker take in these files. Its checker never answers.
fn told_by_source(files: [Text]) -> (Int, Text) {
  Bench.set_down(true)
  for at, text in files { write_file("site/inbox/{at}.json", text) }
  ran = run_once("--by-source")
  (ran.exit_code, ran.stdout)
}

test "a source outlasts its pieces, and is gone once no unchecked piece holds its element" {
  labeled = "<label>Search<input name=q/></label>"
  with_tool(() => {
    expect told_by_source([
      page_json("/tax", 1, "<footer>Copyright 2026<input name=q/><input name=mail/></footer>", 900),
      page_json("/visas", 1, "<footer>Copyright 2025<input name=q/></footer>", 50),
    ])
      == (
        1,
        "1 opened: input[name=q]: missing-label on 2 pages\n"
          + "2 opened: input[name=mail]: missing-label on 1 page\n",
      )
    lines = source_lines()
    expect read_file("site/notices/00000001.json")
      == "\{\"number\":1,\"event\":\"opened\",\"source\":{lines[0]}}\n"

    mail = "<input name=mail title=Email/>"
    expect told_by_source([
      page_json("/tax", 2, "<footer>Copyright 2027<input name=q/>{mail}</footer>", 900),
      page_json("/visas", 2, "<footer>Copyright 2027{labeled}<h4>More</h4></footer>", 50),
    ])
      == (
        1,
        "3 gone: input[name=mail]: missing-label\n"
          + "4 opened: h4 (More): heading-order on 1 page\n",
      )
    was = json.decode<Source>(lines[1])
    expect all_notices()[2].source == Source { id: was.id, rule: was.rule, name: was.name }

    expect told_by_source([page_json("/tax", 3, "<footer>Copyright 2027{labeled}</footer>", 900)])
      == (1, "")
    expect told_by_source([withdrawn_json("/tax", 4), withdrawn_json("/visas", 3)])
      == (0, "5 gone: h4 (More): heading-order\n6 gone: input[name=q]: missing-label\n")
  })
}

test "a new stylesheet has each piece checked again, but sends no notice about its sources" {
  with_tool(() => {
    publish("a", footer: "pale")
    _ = start_command("run site --checker axe --by-source")
    wait(20s)
    page = page_json("/a", 2, "<main id=a><footer id=footer>pale</footer></main>")
    write_file("site/inbox/a.json", page.replace(`"root"`, `"settings":{"css":"v2"},"root"`))
    wait(5s)
    expect source_lines() == [] and verdicts() == "pending"
    wait(20s)
    expect source_lines().size == 1 and verdicts() == "failed" and Bench.seen().runs == 4
    expect files_in("notices") == ["00000001.json"]
  })
}

test "findings and sources each remember what's open, and share one numbering" {
  with_tool(() => {
    publish("a", footer: "pale")
    expect run_once().stdout == "1 opened: footer#footer (pale): contrast on 1 page\n"
    expect run_once("--by-source").stdout == "2 opened: footer#footer (pale): contrast on 1 page\n"
    expect run_once() == CommandResult {} and run_once("--by-source") == CommandResult {}

    publish("a", edition: 2)
    expect run_once("--by-source").stdout == "3 gone: footer#footer (pale): contrast\n"
    expect run_once().stdout == "4 gone: footer#footer (pale)\n"
    expect asked() == "footer a footer"
  })
}
