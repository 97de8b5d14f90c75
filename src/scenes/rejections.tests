// What becomes of a file that can't be read, and of its page.
import server/scenarios { CommandResult, main_host, read_file, run_command, write_file }
import ../main { with_small_sizes, with_tool }
import ../samples { page_json, withdrawn_json }
import ./lab { Bench, Lab, asked }
import ./releases { Flaw, Release }
import ./site {
  files_in, misprinted, notices, publish, remove, run_once, standings, status, status_line, take_in,
  verdicts,
}

with scenarios, Bench = Lab {}

test "a bad file is set aside, and the others are audited" {
  with_tool(() => {
    write_file("site/inbox/bad.json", `{"url":"/"}`)
    publish("good")
    expect run_once() == CommandResult {
      exit_code: 1,
      stderr: "\"bad.json\": rejected: \"edition\": is needed\nfragment-audit: files rejected: 1, pieces unchecked: 0\n",
    }

    expect read_file("site/rejected/bad.json") == `{"url":"/"}` and Bench.seen().asked.size == 2
  })
}

test "a page that passed is rejected along with its next edition" {
  with_tool(() => {
    publish("tax")
    _ = run_once()
    write_file("site/inbox/tax.json", misprinted("/tax", 2))
    expect run_once().exit_code == 1
    expect status() == [status_line("/tax", 2, "rejected")]
  })
}

fn titled(url: Str, edition: Int, title: Str) -> Text {
  page_json(url, edition, "<main><h1>{title}</h1></main>")
}

test "a page is rejected until a readable file has that edition or a higher one" {
  tax = "3645a81b09da24f07b4f9519639ef7405fc95a1c238a35df9d321b027be19352"
  tax_rates = "cc6db90ad4b381c1337dfa217b84d50e0fa720afe4bc81a05d11eb789ff50830"
  earlier = "665f14c96a3dcf90a87ef05d22461491f80bd7b027f1e5a898f4ed88e78f02d5"
  later = "e7e5fd14984909f77b14e34906171c4eedb048cc1f7f4625f0f03eb622cdb33b"
  with_tool(() => {
    ran = take_in([
      titled("/tax", 1, "Tax"),
      misprinted("/tax", 2),
      misprinted("/new", 5),
      titled("/old", 3, "Old"),
      misprinted("/old", 3),
      `{"url":"/old","edition":9,"root":`,
      withdrawn_json("/shut", 1),
      misprinted("/shut", 2),
    ])

    expect ran.stderr.count(": rejected: ") == 5
    expect status() == [
      status_line("/new", 5, "rejected"),
      status_line("/old", 3, "pending", [earlier]),
      status_line("/shut", 2, "rejected"),
      status_line("/tax", 2, "rejected", [tax]),
    ]

    _ = take_in([
      titled("/tax", 2, "Tax rates"),
      titled("/new", 4, "New"),
      withdrawn_json("/shut", 3),
    ])
    expect status() == [
      status_line("/new", 5, "rejected", [later]),
      status_line("/old", 3, "pending", [earlier]),
      status_line("/shut", 3, "withdrawn"),
      status_line("/tax", 2, "pending", [tax_rates]),
    ]
  })
}

test "each kind of rejected file changes its page's verdict or nothing, and never a finding" {
  flaw = each(Flaw.all)
  with_small_sizes(() => {
    write_file(
      "site/inbox/a.json",
      Release { address: :a, edition: 1, body: :pale, footer: :dark }.json(),
    )
    _ = run_once()
    found = run_command("findings site")
    second = Release { address: :a, edition: 2, body: :dark, footer: each(:pale, none) }
    write_file("site/inbox/a.json", second.spoiled(flaw))
    ran = run_once()
    expect ran.exit_code == 1 and ran.stdout == "" and files_in("rejected") == ["a.json"]
    expect standings() == [if flaw.names_edition { "/a 2 rejected" } else { "/a 1 failed" }]
    expect run_command("findings site") == found and asked() == "dark a-pale"
  })
}

test "a page whose pieces would inherit more than 16 MiB is rejected" {
  with_tool(() => {
    style = "background:url(data:image/png;base64,{"A".repeat(23_000)})"
    blocks = List.filled_by(750, number => "<div>{number}</div>").join("")
    write_file("site/inbox/a.json", page_json("/a", 1, "<body style={style}>{blocks}</body>"))
    split = run_command("split site/inbox/a.json")
    expect split.exit_code == 1 and split.stdout.size == 0 and split.stderr.contains("16 MiB")

    ran = run_once()
    expect ran.exit_code == 1 and ran.stderr.contains("16 MiB") and Bench.seen().asked == []
    expect status() == [status_line("/a", 1, "rejected")]
  })
}

test "whatever fails, a bad file ends up in rejected/, and the pages around it are audited" {
  with_small_sizes(() => {
    publish("a", text: "pale")
    write_file("site/inbox/b.json", "broken")
    publish("c")
    _ = simulate(() => run_once("--batch 5"))

    // This exits with 1 if the file was left for it to reject.
    was_left = (files_in("inbox") + files_in("taken")).has("b.json")
    expect run_once("--batch 5").exit_code == if was_left { 1 } else { 0 }
    main_host().power_loss()
    expect read_file("site/rejected/b.json") == "broken"
    expect (files_in("inbox"), files_in("taken"), files_in("rejected")) == ([], [], ["b.json"])
    expect verdicts() == "failed passed" and notices() == ["opened /a"]
  })
}

test "whatever fails, a page that replaces a bad file of its name is audited" {
  with_small_sizes(() => {
    write_file("site/inbox/a.json", "broken")
    _ = simulate(() => run_once())
    publish("a")
    _ = run_once()
    main_host().power_loss()
    expect verdicts() == "passed"
  })
}

test "whatever fails, a page whose file is in rejected/ doesn't pass, even once that's cleared" {
  with_small_sizes(() => {
    publish("a")
    _ = run_once()
    write_file("site/inbox/a.json", misprinted("/a", 2))
    _ = simulate(() => run_once())
    if files_in("rejected").has("a.json") { expect standings() == ["/a 2 rejected"] }

    // The new page has the log compacted.
    remove("site/rejected")
    publish("b", text: "long ".repeat(500))
    _ = run_once()
    main_host().power_loss()
    expect standings() == ["/a 2 rejected", "/b 1 passed"]
  })
}
