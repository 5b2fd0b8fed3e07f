// Tests `show` and `write` on a simulated machine. What the articles say is tested in end_to_end/.
import tasks
import server/scenarios { CommandResult, check_all_or_nothing, read_file, run_command, write_file }
import ./end_to_end/tool {
  first_map, quiet_article, quiet_task, refusal, with_folder, with_quiet_task,
}

test "show prints an article, and ignores files of other kinds" with scenarios {
  with_quiet_task(() => {
    for name in ["notes.txt", "._1.map", "map"] { write_file("in/{name}", "not a map") }
    expect run_command("show in quiet") == CommandResult { stdout: quiet_article }
  })
}

test "what's missing is named" with scenarios {
  with_quiet_task(() => {
    expect run_command("show in loud") == refusal("there's no task `loud`")
    expect run_command("show nowhere quiet") == refusal(`"nowhere": no such file or folder`)
    write_file("tasks-only/desk.tasks", quiet_task)
    expect run_command("show tasks-only quiet") == refusal("the folder has no .map file")
    write_file("in/desk.tasks", "")
    expect run_command("show in quiet")
      == refusal("the folder has no .tasks file with a task in it")
  })
}

const two_tasks = "task sync \"Sync your mail\"\nleave sync on\n{quiet_task}"

test "write lists the articles in their tasks' order, and notes one that has no task"
    with scenarios {
  with_folder(["{first_map}switch \"Sync\" sets sync"], two_tasks, () => {
    write_file("out/fax.md", "By hand.\n")
    expect run_command("write in out") == CommandResult {
      stdout: "new sync.md\nnew quiet.md\n2 of 2 articles written\n",
      stderr: "helpmaps: note: fax.md belongs to no task, so it may be out of date\n",
    }
  })
}

test "when a vendor moves a control, only the articles that use it are written again"
    with scenarios {
  with_quiet_task(() => {
    write_file("in/1.map", "{first_map}switch \"Sync\" sets sync")
    write_file("in/more.tasks", "task sync \"Sync\"\nleave sync on")
    expect run_command("write in out/help")
      == CommandResult { stdout: "new quiet.md\nnew sync.md\n2 of 2 articles written\n" }

    write_file(
      "in/1.map",
      "{first_map}tab \"More\" opens \"More\"\nscreen \"More\"\nswitch \"Sync\" sets sync",
    )
    expect run_command("write in out/help")
      == CommandResult { stdout: "changed sync.md\n1 of 2 articles written\n" }
    expect read_file("out/help/quiet.md") == quiet_article
    expect read_file("out/help/sync.md") == run_command("show in sync").stdout
  })
}

test "a dry run lists only the articles that would change" with scenarios {
  map = "{first_map}tab \"More\" opens \"More\"\nscreen \"More\"\nswitch \"Sync\" sets sync"
  with_folder([map], two_tasks, () => {
    write_file("out/sync.md", "old steps")
    write_file("out/quiet.md", quiet_article)
    expect run_command("write in out -n")
      == CommandResult { stdout: "changed sync.md\n1 of 2 articles would be written\n" }
    expect read_file("out/sync.md") == "old steps"
  })
}

test "a dry run, or a mistake in a file, saves nothing" with scenarios {
  with_quiet_task(() => {
    expect run_command("write in out --dry-run")
      == CommandResult { stdout: "new quiet.md\n1 of 1 article would be written\n" }

    write_file("in/more.tasks", "oops")
    expect run_command("write in out") == refusal("more.tasks:1: expected `task`, but found `oops`")
    expect read_file("out/quiet.md") is none
  })
}

test "steps that no longer work are replaced, and an article with no task is left alone"
    with scenarios {
  with_quiet_task(() => {
    write_file("out/quiet.md", quiet_article)
    write_file("out/old.md", "by hand")
    write_file("in/1.map", "version \"One\"\nscreen \"Home\"")
    written = run_command("write in out")
    expect written.exit_code == 1 and written.stderr.contains("old.md belongs to no task")
    expect read_file("out/old.md") == "by hand"
    expect read_file("out/quiet.md")
      == "# Be quiet\n\nThere are no steps for **One**. Ask the service desk for help.\n"
  })
}

test "an article that can't be saved ends the run with 3" with scenarios {
  with_quiet_task(() => {
    write_file("out/quiet.md/inside", "")
    expect run_command("write in out").exit_code == 3
  })
}

test "whatever fails, an article is the old one or the new one" with scenarios {
  with_quiet_task(() => {
    write_file("out/quiet.md", "old steps")
    check_all_or_nothing("write in out")
  })
}

test "a changed article is listed, by the run whose save fails or by the next" with scenarios {
  with_quiet_task(() => {
    write_file("out/quiet.md", "old steps")
    scenarios.set_disk_fault(:error_after(each(0..5)), optional: true)
    first = run_command("write in out")
    scenarios.set_disk_fault(:ok)
    second = run_command("write in out")
    expect (first.stdout + second.stdout).contains("changed quiet.md")
  })
}

test "several runs at once leave a whole article" with scenarios {
  with_quiet_task(() => {
    simulate(only: [], () => {
      expect tasks.map([1, 2, 3], _ => run_command("write in out").exit_code) == [0, 0, 0]
    })

    expect read_file("out/quiet.md") == quiet_article
  })
}
