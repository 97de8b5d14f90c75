// A notice never takes the number of one that's still in notices/, whatever becomes of the state.
import server/scenarios { main_host, read_file, write_file }
import ../main { with_tool }
import ./lab { Bench, Lab }
import ./site { contents_of, files_in, notice_name, notices, publish, remove, run_once }

with scenarios, Bench = Lab {}

test "after state/ is removed, a new notice doesn't replace an old one" {
  with_tool(() => {
    publish("a", text: "pale")
    _ = run_once()
    remove("site/state")
    publish("b", text: "pale")
    _ = run_once()
    expect notices() == ["opened /a", "opened /b"]
  })
}

type Upkeep = find_fault | idle_run | pass_on_first | pass_on_last | lose_state | back_up | restore
type Upkeeps = List<Upkeep> where it.size <= 12

test "no notice is replaced, whatever becomes of the state" (steps: Upkeeps) {
  with_tool(() => {
    var backup = contents_of("state"), last_backed_up = 0
    var last_saved = 0, waiting = List<Int>()
    for number, step in [:find_fault] + steps + [:find_fault] {
      match step {
        :find_fault | :idle_run => {
          before = contents_of("notices")
          if step is :find_fault { publish("p{number}", text: "pale") }
          expect run_once().exit_code == 0
          after = contents_of("notices")
          expect before.all((name, notice) => after.get(name) == notice)

          last_saved = max(last_saved, waiting.last() else 0)
          if step is :find_fault {
            last_saved += 1
            waiting.push(last_saved)
          }

          expect after.keys() == waiting.map(one => notice_name(one))
        }
        :pass_on_first | :pass_on_last => if not waiting.is_empty() {
          passed_on = waiting.remove(if step is :pass_on_first { 0 } else { waiting.size - 1 })
          remove("site/notices/{notice_name(passed_on)}")
        }
        :back_up => {
          backup = contents_of("state")
          last_backed_up = last_saved
        }
        :lose_state => {
          remove("site/state")
          last_saved = 0
        }
        :restore => {
          remove("site/state")
          for name, saved in backup { write_file("site/state/{name}", saved) }
          last_saved = last_backed_up
        }
      }
    }
  })
}

test "whatever fails in a fresh start, numbers go on from the highest notice" {
  with_tool(() => {
    remove("site/state")
    others: List<Text> = ["00000041.json", "00000099.json.sent", "2027.json", "read-me.txt"]
    for name in others { write_file("site/notices/{name}", "kept") }
    publish("a", text: "pale")
    _ = simulate(() => run_once())

    expect run_once().exit_code == 0
    main_host().power_loss()
    expect files_in("notices").filter(name => not name.starts_with("."))
      == (others + ["00000042.json"]).sorted()
    expect others.all(name => read_file("site/notices/{name}") == "kept")
  })
}
