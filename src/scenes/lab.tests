// The simulated checkers, and a record of what they've been asked.
import io
import json
import tasks

// What the simulated checkers have seen. They know a piece by its root's id attribute.
pub data Lab {
  asked: List<Text> = [],
  runs: Int = 0,
  running: Int = 0,
  most_running: Int = 0,
  is_down: Bool = false,
  failing_runs: Int = 0,  // this many of the first runs fail
}

fn Lab.begin(edit self, names: [Text]) -> Bool {
  @asked.extend(names)
  @running += 1
  @most_running = max(@most_running, @running)
  @runs += 1
  not @is_down and @runs > @failing_runs
}

fn Lab.end(edit self) { @running -= 1 }
fn Lab.set_down(edit self, is_down: Bool) { @is_down = is_down }
fn Lab.fail_first(edit self, runs: Int) { @failing_runs = runs }
fn Lab.forget(edit self) { @asked.clear() }
fn Lab.seen(self) -> Lab { self }

pub shared port Bench = Lab { begin, end, fail_first, forget, set_down, seen }

// Takes 10 s, or 2 minutes if it's called "slow". It finds a fault in a piece that says "pale",
// crashes on "poison", hangs on "hang", and prints nonsense for "garble".
pub fn fake_checker(program: Str) -> u8 {
  input = io.read_stdin() catch _ { return 1 }
  text = input.utf8_lossy()
  questions = text.lines().map(line => json.parse(line)) catch _ { return 1 }
  is_up = Bench.begin(
    questions.filter_map(one => copy one.at("piece").at("root").at("attrs").at("id").as_text())
  )
  _ = tasks.sleep(if text.contains("hang") { 24h } else if program == "slow" { 2m } else { 10s })
  Bench.end()

  for question in questions {
    faults = if question.json().contains("pale") { `[{"rule":"contrast"}]` } else { "[]" }
    Console.print("\{\"id\":{question.at("id").json()},\"faults\":{faults}}")
  }

  if text.contains("garble") { Console.print("all done") }
  if is_up and not text.contains("poison") { 0 } else { 3 }
}

pub fn asked() -> Text { Bench.seen().asked.join(" ") }
