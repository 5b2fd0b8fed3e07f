// Faulty maps and tasks. Mistakes in a dialog, a box or a `where` line are with those subjects.
import server/scenarios { read_file, run_command, write_file }
import ./tool { first_map, quiet_task, refusal, show_with, with_quiet_task }

test "a mistake is reported with its file and line" with scenarios {
  with_quiet_task(() => {
    write_file("in/more.tasks", "\n{quiet_task}")
    expect run_command("show in quiet") == refusal("more.tasks:2: there's already a task `quiet`")
    write_file("in/2.map", first_map)
    expect run_command("show in quiet") == refusal(`2.map: another map is also for "One"`)
    write_file("in/1.map", "{first_map}button \"Go\" opens \"Away\"")
    expect run_command("show in quiet") == refusal(`1.map:4: there's no screen "Away"`)
  })
}

test "a switch whose setting has a third value is refused at its own line" with scenarios {
  map = """
    version "Postbox 2024"
    screen "General"
      switch "Night colors" sets theme to dark otherwise light
      button "Follow the system" sets theme to auto
    """

  expect show_with([map], "task dark \"Use the dark theme\"\nleave theme dark")
    == refusal("1.map:3: this has two positions, but `theme` has more values in this map")
}

test "an intro that could hide the steps is refused, and nothing is written" with scenarios {
  with_quiet_task(() => {
    (intros, line) =
      each((`intro "<!-- check this"`, 2), ("intro \"Run this first:\"\nintro \"```\"", 3))
    write_file("in/more.tasks", "task loud \"Be loud\"\n{intros}\nleave sounds on")
    refused = refusal(
      "more.tasks:{line}: an intro can't hold `<` (write `&lt;`), or three backticks or tildes in a row"
    )

    expect run_command("show in loud") == refused and run_command("write in out") == refused
    expect read_file("out/quiet.md") is none
  })
}

test "labels that look the same are the same, however they were typed or pasted" with scenarios {
  with_quiet_task(() => {
    pasted = each("Caf\u{e9}\u{a0}mode", "Cafe\u{301} mode", "Caf\u{e9} mo\u{200b}de")
    start = "screen \"Home\"\nswitch \"Caf\u{e9} mode\" sets sounds"
    write_file("in/1.map", "version \"One\"\n{start}")
    write_file("in/2.map", "version \"Two\"\nscreen \"Home\"\nswitch \"{pasted}\" sets sounds")
    expect run_command("show in quiet").stdout.ends_with("\n1. Turn off **Caf\u{e9} mode**.\n")

    write_file("in/2.map", "version \"Two\"\n{start}\nswitch \"{pasted}\" sets other")
    expect run_command("show in quiet") == refusal(
      "2.map:4: a reader couldn't tell this from the other \"Caf\u{e9} mode\" on the screen"
    )
  })
}

test "two switches whose labels differ only in a hidden character are refused" with scenarios {
  map = """
    version "Postbox 2024"
    screen "General"
      switch "Sync" sets mail
      switch "Sync\u{2063}" sets calendar
    """

  expect show_with([map], "task sync \"Sync the calendar\"\nleave calendar on")
    == refusal("1.map:4: a reader couldn't tell this from the other \"Sync\u{2063}\" on the screen")
}

const hash_mistake = "a name can't hold `#`, and a comment needs a blank before it"

test "a `#` in a map's value is refused" with scenarios {
  map = """
    version "Printer"
    screen "Paper"
      list "Tray" sets tray
        option "Tray 1" means tray#1
        option "Tray 2" means tray#2
    """

  expect show_with([map], "task tray \"Print on letterhead\"\nleave tray tray#2")
    == refusal("1.map:4: {hash_mistake}")
}

test "a `#` in a task's value is refused, though it starts comments elsewhere" with scenarios {
  map = """
    version "Editor"# after a quote
    #at the start
    screen "Code"
      list "Language" sets lang #after a blank
        option "C" means c
        option "C#" means csharp
    """

  expect show_with([map], "task lang \"Highlight C#\"\nleave lang c#")
    == refusal("desk.tasks:2: {hash_mistake}")
}
