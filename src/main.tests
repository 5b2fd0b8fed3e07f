// These tests run the real main on a simulated machine.
import server/scenarios { CommandResult, run_command, write_file }

const first_map = "version \"One\"\nscreen \"Home\"\nswitch \"Sounds\" sets sounds\n"
const quiet_task = "task quiet \"Be quiet\"\nleave sounds off\n"

const quiet_article = """
  # Be quiet

  These steps are for **One**.

  Start on the **Home** screen. If a setting is already as a step says, leave it and go on.

  1. Turn off **Sounds**.

  """

fn with_tool(scene: fn()) {
  files: [(Str, [u8])] = [("in/1.map", first_map), ("in/desk.tasks", quiet_task)]
  scenarios.run(main, autostart: false, files: files, scene)
}

fn refusal(message: Str) -> CommandResult {
  CommandResult { exit_code: 2, stderr: "helpmaps: {message}\n" }
}

test "show prints an article, and ignores files of other kinds" with scenarios {
  with_tool(() => {
    for name in ["notes.txt", "._1.map", "map"] { write_file("in/{name}", "not a map") }
    expect run_command("show in quiet") == CommandResult { stdout: quiet_article }
  })
}

test "a version with no route is reported, unless the task skips it" with scenarios {
  with_tool(() => {
    write_file("in/2.MAP", "version \"Two\"\nscreen \"Home\"")
    reported = run_command("show in quiet")
    expect reported.exit_code == 1 and reported.stdout.contains("There are no steps for **Two**.")
    expect reported.stderr == "helpmaps: quiet: no steps for \"Two\"\n"

    write_file("in/desk.tasks", "{quiet_task}skip \"Two\"")
    expect run_command("show in quiet") == CommandResult { stdout: reported.stdout }
  })
}

test "a mistake is reported with its file and line" with scenarios {
  with_tool(() => {
    write_file("in/more.tasks", "\n{quiet_task}")
    expect run_command("show in quiet") == refusal("more.tasks:2: there's already a task `quiet`")
    write_file("in/2.map", first_map)
    expect run_command("show in quiet") == refusal(`2.map: another map is also for "One"`)
    write_file("in/1.map", "{first_map}button \"Go\" opens \"Away\"")
    expect run_command("show in quiet") == refusal(`1.map:4: there's no screen "Away"`)
  })
}

test "what's missing is named" with scenarios {
  with_tool(() => {
    expect run_command("show in loud") == refusal("there's no task `loud`")
    expect run_command("show nowhere quiet") == refusal(`"nowhere": no such file or folder`)
    write_file("tasks-only/desk.tasks", quiet_task)
    expect run_command("show tasks-only quiet") == refusal("the folder has no .map file")
    write_file("in/desk.tasks", "")
    expect run_command("show in quiet")
      == refusal("the folder has no .tasks file with a task in it")
  })
}
