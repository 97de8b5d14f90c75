// What the checkers are asked, in what order, and what happens when they fail.
import exec
import server/scenarios { CommandResult, start_command, wait }
import ../main { with_tool }
import ./lab { Bench, Lab, asked }
import ./site { publish, run_once, verdicts }

with scenarios, Bench = Lab {}

test "each piece is checked once, busiest first, even across a restart" {
  with_tool(() => {
    publish("quiet", visits: 1)
    publish("busy", visits: 9)
    expect run_once("--jobs 1") == CommandResult {}
    expect asked() == "footer busy quiet"

    publish("busy", edition: 2)
    publish("new")
    expect run_once() == CommandResult {}
    expect asked() == "footer busy quiet new"
  })
}

test "checks run side by side, up to the limit for each checker" {
  with_tool(() => {
    for number in 0..7 { publish("p{number}") }
    expect run_once("--checker slow --jobs 3") == CommandResult {}
    expect Bench.seen().most_running == 6 and Bench.seen().asked.size == 16
  })
}

test "a busy page that arrives during a check goes next, and shares that check" {
  with_tool(() => {
    for name in ["a", "b"] { publish(name) }
    _ = start_command("run site --checker axe --jobs 1")
    wait(5s)
    publish("busy", visits: 9)
    wait(40s)
    expect asked() == "footer busy b a"
  })
}

test "a running worker's pages are pending until the slowest checker has answered" {
  with_tool(() => {
    publish("a")
    publish("b", text: "pale")
    _ = start_command("run site --checker axe --checker slow")
    wait(5s)
    expect verdicts() == "pending pending"
    wait(1m)
    expect verdicts() == "pending failed"
    wait(1m)
    expect verdicts() == "passed failed"
    publish("a", edition: 2, text: "news")
    wait(1s)
    expect verdicts() == "pending failed"
  })
}

test "a piece that its checker can't answer for never passes, and doesn't hold up its batch" {
  with_tool(() => {
    publish("a", text: each("poison", "hang", "garble"))
    publish("b")
    ran = run_once("--batch 5 --timeout 20s")
    expect ran.exit_code == 1 and ran.stderr.ends_with("pieces unchecked: 1\n")
    expect verdicts() == "pending passed"
    expect Bench.seen().asked.count(name => name == "a") == 3
  })
}

test "busy pages that hang the checker don't keep a quiet page unchecked" {
  with_tool(() => {
    for number in 0..4 { publish("busy{number}", text: "hang", visits: 9) }
    publish("quiet")
    _ = start_command("run site --checker axe --jobs 1")
    wait(2h)
    expect verdicts() == "pending pending pending pending passed"
  })
}

test "a worker keeps trying until its checker is back" {
  with_tool(() => {
    Bench.set_down(true)
    publish("a")
    _ = start_command("run site --checker axe")
    wait(2m)
    expect verdicts() == "pending" and Bench.seen().asked.size == 8
    Bench.set_down(false)
    wait(2m)
    expect verdicts() == "passed"
  })
}

// With its main and its footer, the page has 400 pieces.
fn publish_long_page() {
  publish("long", text: List.filled_by(398, number => "<div>{number}</div>").join(""))
}

test "after a short outage, retries grow back to full batches" {
  with_tool(() => {
    Bench.fail_first(4)
    publish_long_page()
    expect run_once("--batch 100 --jobs {each(1, 4)}").exit_code == 0
    expect verdicts() == "passed" and Bench.seen().runs <= 40
  })
}

test "a piece that crashes the checker leaves no other unchecked, even after an outage" {
  with_tool(() => {
    Bench.fail_first(4)
    publish("bad", text: "poison")
    publish_long_page()
    ran = run_once("--batch 100")
    expect ran.exit_code == 1 and ran.stderr.ends_with("pieces unchecked: 1\n")
    expect verdicts() == "pending passed"
  })
}

test "a checker that's missing stops the worker, and loses no page" {
  with_tool(() => {
    Exec.only_scripts = true
    publish("a")
    expect run_once() == CommandResult {
      exit_code: 1,
      stderr: "fragment-audit: can't run a checker: \"axe\": no such file or folder\n",
    }

    expect verdicts() == "pending"
  })
}
