// Which route an article gives, and what its author is told.
import server/scenarios { CommandResult, run_command, write_file }
import ./tool { advice, first_map, quiet_task, show_with, with_quiet_task }

test "a version with no route is reported, unless the task skips it" with scenarios {
  with_quiet_task(() => {
    write_file("in/2.MAP", "version \"Two\"\nscreen \"Home\"")
    reported = run_command("show in quiet")
    expect reported.exit_code == 1 and reported.stdout.contains("There are no steps for **Two**.")
    expect reported.stderr
      == "helpmaps: quiet: no steps for \"Two\": no control sets `sounds` to `off`\n"

    write_file("in/desk.tasks", "{quiet_task}skip \"Two\"")
    expect run_command("show in quiet") == CommandResult { stdout: reported.stdout }
  })
}

test "the author is told of a change that the task didn't ask for" with scenarios {
  with_quiet_task(() => {
    write_file("in/1.map", "{first_map.trim()} when expert is on\nswitch \"Expert\" sets expert")
    noted = run_command("show in quiet")
    expect noted.exit_code == 0
    expect noted.stderr
      == "helpmaps: note: quiet: the steps for \"One\" also set `expert` to `on`\n"

    write_file("in/desk.tasks", "{quiet_task}leave expert off")
    restored = run_command("show in quiet")
    expect restored.stderr == "" and restored.stdout.ends_with("3. Turn off **Expert**.\n")
  })
}

test "a long task that has to change one other setting changes no second one" with scenarios {
  numbers = List.filled_by(14, n => n + 1)
  map = """
    version "Sheets 9"
    screen "Home"
      button "Advanced" sets advanced to on opens "Setup"
    screen "Setup"
      {numbers.map(n => "switch \"S{n}\" sets s{n}").join("\n")}
      button "Options" opens "Options"
      button "Unprotect" sets protection to off opens "Unprotected"
    screen "Options"
      switch "Macros" sets macros
      switch "Scripts" sets scripts
    screen "Unprotected"
      switch "Allow macros" sets macros
      switch "Allow scripts" sets scripts
    """

  task = """
    task setup "Set up a new computer"
      {numbers.map(n => "leave s{n} on").join("\n")}
      leave macros on
      leave scripts on
    """

  stdout = """
    # Set up a new computer

    These steps are for **Sheets 9**.

    Start on the **Home** screen. {advice}

    1. Click **Advanced**.
    {numbers.map(n => "{n + 1}. Turn on **S{n}**.").join("\n")}
    16. Click **Options**.
    17. Turn on **Macros**.
    18. Turn on **Scripts**.

    """

  stderr = "helpmaps: note: setup: the steps for \"Sheets 9\" also set `advanced` to `on`\n"
  expect show_with([map], task) == CommandResult { stdout, stderr }
}

test "a long task makes the first screen's settings before it leaves, though it lists others first"
    with scenarios {
  chains = List.filled_by(7, at => at + 1).map(n => """
    switch "A{n}" sets a{n}
    switch "B{n}" sets b{n} when a{n} is on
    switch "C{n}" sets c{n} when b{n} is on
    """)

  map = """
    version "Postbox 2024"
    screen "Home"
      button "Settings" opens "Settings"
      {chains[1..].join("\n")}
    screen "Settings"
      button "Back" opens "Home"
      button "Advanced" opens "Advanced"
    screen "Advanced"
      button "Back" opens "Settings"
      {chains[0]}
    """

  labels =
    List.filled_by(7, at => at + 1).flat_map(n => ["A", "B", "C"].map(letter => "{letter}{n}"))
  goals = labels.map(label => "leave {label.lower_ascii()} on").join("\n")
  stdout = """
    # Set up a new computer

    These steps are for **Postbox 2024**.

    Start on the **Home** screen. {advice}

    {List.filled_by(18, at => "{at + 1}. Turn on **{labels[at + 3]}**.").join("\n")}
    19. Click **Settings**.
    20. Click **Advanced**.
    21. Turn on **A1**.
    22. Turn on **B1**.
    23. Turn on **C1**.

    """

  expect show_with([map], "task setup \"Set up a new computer\"\n{goals}")
    == CommandResult { stdout }
}

test "someone who has the dark theme already isn't told to leave out the click that closes its menu"
    with scenarios {
  with_quiet_task(() => {
    write_file(
      "in/1.map",
      """
        {first_map}
        menu "View" opens "View menu"
        screen "View menu"
        button "Dark theme" sets theme to dark opens "Home"
        """,
    )

    write_file("in/desk.tasks", "task night \"Night\"\nleave theme dark\nleave sounds off")
    expect run_command("show in night").stdout.ends_with("""
      {advice}

      1. Open the **View** menu.
      2. Click **Dark theme**.
      3. Turn off **Sounds**.

      """)
  })
}

test "an administrator's article says so, and gives each version its first screen" with scenarios {
  desktop = """
    version "Desktop"
    screen "Inbox"
      button "Admin center" opens "Admin"
    screen "Admin" for admins
      switch "Audit log" sets audit
    """

  phone = "version \"Phone\"\nscreen \"Inbox\"\nswitch \"Sounds\" sets sounds"
  web = "version \"Web\"\nscreen \"Console\" for admins\nswitch \"Audit log\" sets audit"
  task = "task audit \"Turn on the audit log\" for admins\nleave audit on\nskip \"Phone\""
  stdout = """
    # Turn on the audit log

    You need to be an administrator to do this.

    These steps are for **Desktop** and **Web**.

    There are no steps for **Phone**. Ask the service desk for help.

    In **Desktop**, start on the **Inbox** screen. In **Web**, start on the **Console** screen. {advice}

    1. Follow the steps for your version.
       - In **Desktop**:
         1. Click **Admin center**.
       - In **Web**, skip this step.
    2. Turn on **Audit log**.

    """

  expect show_with([desktop, phone, web], task) == CommandResult { stdout }
}

test "staff get no steps if the first screen is an administrator's, whatever is assumed"
    with scenarios {
  map = """
    version "Web"
    assume audit is on
    screen "Console" for admins
      switch "Audit log" sets audit
    """

  expect show_with([map], "task audit \"Turn on the audit log\"\nleave audit on") == CommandResult {
    exit_code: 1,
    stdout: "# Turn on the audit log\n\nThere are no steps for **Web**. Ask the service desk for help.\n",
    stderr: "helpmaps: audit: no steps for \"Web\": every route passes through an administrator's screen\n",
  }
}
