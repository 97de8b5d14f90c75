// Kills, power cuts and disk faults lose no page, result or notice, even as the log is compacted.
import sim
import server/scenarios { count_files_containing, main_host, start_command, wait, write_file }
import ../main { with_small_sizes, with_tool }
import ../samples { page_json }
import ./lab { Bench, Lab, asked }
import ./site {
  all_notices, contents_of, notices, prepare_to_compact, publish, remove, run_once, verdicts,
}

with scenarios, Bench = Lab {}

test "whatever fails, no page is lost and each notice comes once" {
  with_tool(() => {
    publish("a", footer: "pale")
    _ = run_once()
    publish("a", edition: 2)
    publish("b", text: "pale")
    _ = simulate(() => run_once("--batch 5"))

    expect run_once("--batch 5").exit_code == 0
    main_host().power_loss()
    expect verdicts() == "passed failed"
    expect notices() == ["opened /a", "gone", "opened /b"]
  })
}

test "whatever fails, pages that arrive while checkers are running aren't lost" {
  with_small_sizes(() => {
    publish("a", footer: "pale")
    _ = run_once()
    publish("a", edition: 2, text: "pale")
    simulate(() => {
      process = start_command("run site --checker axe --batch 5")
      wait(5s)

      // A check of the second edition is under way, and its result will be late.
      publish("a", edition: 3)
      publish("b", text: "pale")
      publish("c")
      wait(13s)
      process.signal(:term)
      _ = process.wait_for_exit(1m)
    })

    delivered = notices()
    expect run_once("--batch 5").exit_code == 0
    main_host().power_loss()
    expect verdicts() == "passed failed passed"
    expect notices() == ["opened /a", "gone", "opened /b"]
    expect notices().first_items(delivered.size) == delivered
  })
}

fn expect_all_was_kept() {
  expect run_once("--batch 5").exit_code == 0
  main_host().power_loss()
  expect verdicts() == "passed failed passed"
  expect notices() == ["opened /a", "gone", "opened /b"]

  // The results outlast their pieces, and an old edition is still known to be old.
  Bench.forget()
  publish("a", edition: 1, text: "pale")
  publish("d", footer: "pale and outdated")
  expect run_once().exit_code == 0 and asked() == "d"
  expect notices()[3..] == ["opened /d"]
}

test "a run with small sizes compacts the log, and keeps all that matters" {
  with_small_sizes(() => {
    prepare_to_compact()
    expect count_files_containing(`["pale and outdated"]`) == 1
    _ = run_once("--batch 5")
    expect count_files_containing(`["pale and outdated"]`) == 0
    expect_all_was_kept()
  })
}

test "whatever fails as the log is compacted, no page, result or notice is lost" {
  with_small_sizes(() => {
    prepare_to_compact()
    _ = simulate(() => run_once("--batch 5"))
    expect_all_was_kept()
  })
}

test "status is right even if the log is compacted while it's being read" {
  with_small_sizes(() => {
    prepare_to_compact()
    operation = each(1..=20)
    (shown, compacted) =
      sim.pause_at_file_operation(operation, 1m, () => verdicts(), _ => run_once("--batch 5"))

    if operation == 20 { expect compacted is none }  // So no operation was left out.
    expect shown is "failed" | "passed failed passed"
  })
}

fn notices_of_both_kinds() -> List<Text> {
  all_notices().map(notice => "{notice.event} {notice.kind()} {notice.name()}")
}

// A run of one kind meets with faults, and the next is of the other kind.
fn fail_and_change_kind(kind: Str, options: Str, other_kind: Str, other_options: Str) {
  with_small_sizes(() => {
    publish("a", footer: "pale")
    _ = run_once(options)
    publish("a", edition: 2)
    publish("b", text: "pale " + "long ".repeat(300))
    _ = simulate(() => run_once("--batch 5 {options}"))

    expect run_once("--batch 5 {other_options}").exit_code == 0
    delivered = notices_of_both_kinds()
    expect run_once(options).exit_code == 0
    main_host().power_loss()

    all = notices_of_both_kinds()
    name = "main#b (pale long long long long long)"
    expect all.first_items(delivered.size) == delivered and all.size == 4
    expect delivered.last() == "opened {other_kind} {name}"
    expect all.filter(notice => notice.contains(kind)) == [
      "opened {kind} footer#footer (pale)",
      "gone {kind} footer#footer (pale)",
      "opened {kind} {name}",
    ]
  })
}

test "whatever fails, each notice about a source comes once, even if a run without the option is next" {
  fail_and_change_kind("source", "--by-source", "finding", "")
}

test "whatever fails, each notice about a finding comes once, even if a run by source is next" {
  fail_and_change_kind("finding", "", "source", "--by-source")
}

test "whatever fails, a notice that comes again has the same number and content" {
  options = "--batch 5 {each("", "--by-source")}"
  with_small_sizes(() => {
    for name in ["a", "b", "c"] { publish(name, text: "pale") }
    _ = simulate(() => run_once(options))
    var seen = contents_of("notices")
    seen.retain((name, _) => not name.starts_with("."))
    remove("site/notices")

    // A notice that was worked out afresh would now list this page too.
    write_file("site/inbox/d.json", page_json("/d", 1, "<main id=a>pale<footer/></main>"))
    expect run_once(options).exit_code == 0
    for name, notice in contents_of("notices") { expect seen.get_or_insert(name, notice) == notice }
    expect seen.keys().sorted() == ["00000001.json", "00000002.json", "00000003.json"]
  })
}
