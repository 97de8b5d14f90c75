// These tests run the real main on a simulated machine.
import server/scenarios { CommandResult, run_command, write_file }

test "split says what's wrong with a page" with scenarios {
  scenarios.run(main, autostart: false, () => {
    write_file("page.json", `{"url":"/"}`)
    expect run_command("split page.json")
      == CommandResult { exit_code: 1, stderr: "fragment-audit: \"edition\": is needed\n" }
  })
}
