// These tests run the real main on a simulated machine.
import server/scenarios { CommandResult, run_command, write_file }
import ./samples { show_file }

with scenarios

fn with_studio(scene: fn()) {
  scenarios.run(main, autostart: false, files: [("show.json", show_file)], scene)
}

test "a show file that's missing or wrong is refused" {
  with_studio(() => {
    expect run_command("show.json") == CommandResult {}
    expect run_command("missing.json").exit_code == 2

    write_file("typo.json", `{"products": [], "topics": [], "topcs": []}`)
    expect run_command("typo.json").exit_code == 2

    write_file("bad.json", `{"products": [{"id": "hat", "name": ""}], "topics": []}`)
    expect run_command("bad.json") == CommandResult {
      exit_code: 2,
      stderr: "question-cards: \"hat\" has a blank name or keyword\n",
    }
  })
}
