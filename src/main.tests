// These tests run the real main on a simulated machine.
import tasks
import server/scenarios { CommandResult, check_all_or_nothing, read_file, run_command, write_file }

// What an article says after where to start, and what it says if any of its steps types.
const advice = "If a switch, checkbox or list is already as a step says, leave it and go on."
const typing_advice = "{advice} Before you type in a box, delete what's in it."

const first_map = "version \"One\"\nscreen \"Home\"\nswitch \"Sounds\" sets sounds\n"
const quiet_task = "task quiet \"Be quiet\"\nleave sounds off\n"

const quiet_article = """
  # Be quiet

  These steps are for **One**.

  Start on the **Home** screen. {advice}

  1. Turn off **Sounds**.

  """

// Runs a scene on a machine whose folder in/ has these maps, from 1.map on, and desk.tasks.
fn with_folder(maps: [Str], task_list: Str, scene: fn()) {
  names = List.filled_by(maps.size, at => "in/{at + 1}.map")
  var files: List<(Str, [u8])> = [("in/desk.tasks", task_list)]
  for at, map in maps { files.push((names[at], map)) }
  scenarios.run(main, autostart: false, files: files, scene)
}

fn with_quiet_task(scene: fn()) { with_folder([first_map], quiet_task, scene) }

// Shows the article for a folder that has just these maps and this task.
fn show_with(maps: [Str], task: Str) -> CommandResult {
  id = task.words().get(1) else panic("a task has an id")
  var shown: CommandResult? = none
  with_folder(maps, task, () => { shown = run_command("show in {id}") })
  shown else panic("the scene has run")
}

fn refusal(message: Str) -> CommandResult {
  CommandResult { exit_code: 2, stderr: "helpmaps: {message}\n" }
}

test "show prints an article, and ignores files of other kinds" with scenarios {
  with_quiet_task(() => {
    for name in ["notes.txt", "._1.map", "map"] { write_file("in/{name}", "not a map") }
    expect run_command("show in quiet") == CommandResult { stdout: quiet_article }
  })
}

test "a version with no route is reported, unless the task skips it" with scenarios {
  with_quiet_task(() => {
    write_file("in/2.MAP", "version \"Two\"\nscreen \"Home\"")
    reported = run_command("show in quiet")
    expect reported.exit_code == 1 and reported.stdout.contains("There are no steps for **Two**.")
    expect reported.stderr
      == "helpmaps: quiet: no steps for \"Two\": no control sets `sounds` to `off`\n"

    write_file("in/desk.tasks", "{quiet_task}skip \"Two\"")
    expect run_command("show in quiet") == CommandResult { stdout: reported.stdout }
  })
}

test "a mistake is reported with its file and line" with scenarios {
  with_quiet_task(() => {
    write_file("in/more.tasks", "\n{quiet_task}")
    expect run_command("show in quiet") == refusal("more.tasks:2: there's already a task `quiet`")
    write_file("in/2.map", first_map)
    expect run_command("show in quiet") == refusal(`2.map: another map is also for "One"`)
    write_file("in/1.map", "{first_map}button \"Go\" opens \"Away\"")
    expect run_command("show in quiet") == refusal(`1.map:4: there's no screen "Away"`)
  })
}

test "labels that look the same are the same, however they were typed or pasted" with scenarios {
  with_quiet_task(() => {
    pasted = each("Caf\u{e9}\u{a0}mode", "Cafe\u{301} mode", "Caf\u{e9} mo\u{200b}de")
    start = "screen \"Home\"\nswitch \"Caf\u{e9} mode\" sets sounds"
    write_file("in/1.map", "version \"One\"\n{start}")
    write_file("in/2.map", "version \"Two\"\nscreen \"Home\"\nswitch \"{pasted}\" sets sounds")
    expect run_command("show in quiet").stdout.ends_with("\n1. Turn off **Caf\u{e9} mode**.\n")

    write_file("in/2.map", "version \"Two\"\n{start}\nswitch \"{pasted}\" sets other")
    expect run_command("show in quiet") == refusal(
      "2.map:4: a reader couldn't tell this from the other \"Caf\u{e9} mode\" on the screen"
    )
  })
}

test "what's missing is named" with scenarios {
  with_quiet_task(() => {
    expect run_command("show in loud") == refusal("there's no task `loud`")
    expect run_command("show nowhere quiet") == refusal(`"nowhere": no such file or folder`)
    write_file("tasks-only/desk.tasks", quiet_task)
    expect run_command("show tasks-only quiet") == refusal("the folder has no .map file")
    write_file("in/desk.tasks", "")
    expect run_command("show in quiet")
      == refusal("the folder has no .tasks file with a task in it")
  })
}

test "when a vendor moves a control, only the articles that use it are written again"
    with scenarios {
  with_quiet_task(() => {
    write_file("in/1.map", "{first_map}switch \"Sync\" sets sync")
    write_file("in/more.tasks", "task sync \"Sync\"\nleave sync on")
    expect run_command("write in out/help")
      == CommandResult { stdout: "new quiet.md\nnew sync.md\n2 of 2 articles written\n" }

    write_file(
      "in/1.map",
      "{first_map}tab \"More\" opens \"More\"\nscreen \"More\"\nswitch \"Sync\" sets sync",
    )
    expect run_command("write in out/help")
      == CommandResult { stdout: "changed sync.md\n1 of 2 articles written\n" }
    expect read_file("out/help/quiet.md") == quiet_article
    expect read_file("out/help/sync.md") == run_command("show in sync").stdout
  })
}

test "a dry run, or a mistake in a file, saves nothing" with scenarios {
  with_quiet_task(() => {
    expect run_command("write in out --dry-run")
      == CommandResult { stdout: "new quiet.md\n1 of 1 article would be written\n" }

    write_file("in/more.tasks", "oops")
    expect run_command("write in out") == refusal("more.tasks:1: expected `task`, but found `oops`")
    expect read_file("out/quiet.md") is none
  })
}

test "steps that no longer work are replaced, and an article with no task is left alone"
    with scenarios {
  with_quiet_task(() => {
    write_file("out/quiet.md", quiet_article)
    write_file("out/old.md", "by hand")
    write_file("in/1.map", "version \"One\"\nscreen \"Home\"")
    written = run_command("write in out")
    expect written.exit_code == 1 and written.stderr.contains("old.md belongs to no task")
    expect read_file("out/old.md") == "by hand"
    expect read_file("out/quiet.md")
      == "# Be quiet\n\nThere are no steps for **One**. Ask the service desk for help.\n"
  })
}

test "an article that can't be saved ends the run with 3" with scenarios {
  with_quiet_task(() => {
    write_file("out/quiet.md/inside", "")
    expect run_command("write in out").exit_code == 3
  })
}

test "whatever fails, an article is the old one or the new one" with scenarios {
  with_quiet_task(() => {
    write_file("out/quiet.md", "old steps")
    check_all_or_nothing("write in out")
  })
}

test "a changed article is listed, by the run whose save fails or by the next" with scenarios {
  with_quiet_task(() => {
    write_file("out/quiet.md", "old steps")
    scenarios.set_disk_fault(:error_after(each(0..5)), optional: true)
    first = run_command("write in out")
    scenarios.set_disk_fault(:ok)
    second = run_command("write in out")
    expect (first.stdout + second.stdout).contains("changed quiet.md")
  })
}

test "several runs at once leave a whole article" with scenarios {
  with_quiet_task(() => {
    simulate(only: [], () => {
      expect tasks.map([1, 2, 3], _ => run_command("write in out").exit_code) == [0, 0, 0]
    })

    expect read_file("out/quiet.md") == quiet_article
  })
}

test "the author is told of a change that the task didn't ask for" with scenarios {
  with_quiet_task(() => {
    write_file("in/1.map", "{first_map.trim()} when expert is on\nswitch \"Expert\" sets expert")
    noted = run_command("show in quiet")
    expect noted.exit_code == 0
    expect noted.stderr
      == "helpmaps: note: quiet: the steps for \"One\" also set `expert` to `on`\n"

    write_file("in/desk.tasks", "{quiet_task}leave expert off")
    restored = run_command("show in quiet")
    expect restored.stderr == "" and restored.stdout.ends_with("3. Turn off **Expert**.\n")
  })
}

test "someone who has the dark theme already isn't told to leave out the click that closes its menu"
    with scenarios {
  with_quiet_task(() => {
    write_file(
      "in/1.map",
      """
        {first_map}
        menu "View" opens "View menu"
        screen "View menu"
        button "Dark theme" sets theme to dark opens "Home"
        """,
    )

    write_file("in/desk.tasks", "task night \"Night\"\nleave theme dark\nleave sounds off")
    expect run_command("show in night").stdout.ends_with("""
      {advice}

      1. Open the **View** menu.
      2. Click **Dark theme**.
      3. Turn off **Sounds**.

      """)
  })
}

const sync_wizard = """
  version "Postbox 2026"
  screen "Inbox"
    button "Set up sync" opens "Folders"
  screen "Folders" in "Sync wizard"
    checkbox "Sync calendar" sets calendar
    button "Next" opens "Schedule"
    button "Cancel" opens "Inbox"
  screen "Schedule" in "Sync wizard"
    checkbox "Only on Wi-Fi" sets wifi_only
    button "Back" opens "Folders"
    button "Finish" saves opens "Inbox"
  """

const sync_task = "task sync \"Sync your calendar\"\nleave calendar on\n"

test "a wizard's steps go on to Finish" with scenarios {
  intro = "This takes &lt; 5 minutes, and makes a `Calendar` folder. **First** read [the policy](policy.md)."
  stdout = """
    # Sync your calendar

    {intro}

    These steps are for **Postbox 2026**.

    Start on the **Inbox** screen. {advice}

    1. Click **Set up sync**.
    2. Select the **Sync calendar** checkbox.
    3. Click **Next**.
    4. Click **Finish**.

    """

  expect show_with([sync_wizard], "{sync_task}intro \"{intro}\"") == CommandResult { stdout }
}

test "staff get no steps for a wizard that only an administrator can finish" with scenarios {
  map = sync_wizard.replace(`"Schedule" in`, `"Schedule" for admins in`)
  expect show_with([map], sync_task) == CommandResult {
    exit_code: 1,
    stdout: "# Sync your calendar\n\nThere are no steps for **Postbox 2026**. Ask the service desk for help.\n",
    stderr: "helpmaps: sync: no steps for \"Postbox 2026\": every route passes through an administrator's screen\n",
  }
}

test "a dialog that nothing saves is refused at its first screen" with scenarios {
  map = sync_wizard.replace(`"Schedule" in "Sync wizard"`, `"Schedule" in "Sync Wizard"`)
  expect show_with([map], sync_task)
    == refusal("1.map:4: no control in the dialog \"Sync wizard\" `saves`")
}

test "tabs in one dialog are saved together, and other tabs one by one" with scenarios {
  apart = """
    version "Postbox 2024"
    screen "Inbox"
      button "Options" opens "General"
    screen "General"
      checkbox "Work offline" sets offline
      tab "Mail" opens "Mail"
      button "Apply" saves
    screen "Mail"
      checkbox "Keep attachments" sets attachments when offline is on
      tab "General" opens "General"
      button "OK" saves opens "Inbox"
    """

  together = """
    version "Postbox 2026"
    screen "Inbox"
      button "Options" opens "General"
    screen "General" in "Options"
      checkbox "Work offline" sets offline
      tab "Mail" opens "Mail"
      button "OK" saves opens "Inbox"
    screen "Mail" in "Options"
      checkbox "Keep attachments" sets attachments when offline is on
      tab "General" opens "General"
      button "OK" saves opens "Inbox"
    """

  task = "task offline \"Read attachments offline\"\nleave offline on\nleave attachments on"
  stdout = """
    # Read attachments offline

    These steps are for **Postbox 2024** and **Postbox 2026**.

    Start on the **Inbox** screen. {advice}

    1. Click **Options**.
    2. Select the **Work offline** checkbox.
    3. Follow the steps for your version.
       - In **Postbox 2024**:
         1. Click **Apply**.
       - In **Postbox 2026**, skip this step.
    4. Select the **Mail** tab.
    5. Select the **Keep attachments** checkbox.
    6. Click **OK**.

    """

  expect show_with([apart, together], task) == CommandResult { stdout }
}

test "one dialog is saved before another is opened" with scenarios {
  map = """
    version "Postbox 2026"
    screen "Inbox"
      button "Options" opens "General"
    screen "General" in "Options"
      tab "Mail" opens "Mail"
      button "Apply" saves
    screen "Mail" in "Options"
      switch "Previews" sets previews
      tab "General" opens "General"
      button "Sounds" opens "Sounds"
    screen "Sounds" in "Sound settings"
      switch "Play sounds" sets sounds
      button "Done" saves
    """

  task = "task quiet \"Keep mail quiet\"\nleave previews off\nleave sounds off"
  stdout = """
    # Keep mail quiet

    These steps are for **Postbox 2026**.

    Start on the **Inbox** screen. {advice}

    1. Click **Options**.
    2. Select the **Mail** tab.
    3. Turn off **Previews**.
    4. Select the **General** tab.
    5. Click **Apply**.
    6. Select the **Mail** tab.
    7. Click **Sounds**.
    8. Turn off **Play sounds**.
    9. Click **Done**.

    """

  expect show_with([map], task) == CommandResult { stdout }
}

test "a long task that has to change one other setting changes no second one" with scenarios {
  numbers = List.filled_by(14, n => n + 1)
  map = """
    version "Sheets 9"
    screen "Home"
      button "Advanced" sets advanced to on opens "Setup"
    screen "Setup"
      {numbers.map(n => "switch \"S{n}\" sets s{n}").join("\n")}
      button "Options" opens "Options"
      button "Unprotect" sets protection to off opens "Unprotected"
    screen "Options"
      switch "Macros" sets macros
      switch "Scripts" sets scripts
    screen "Unprotected"
      switch "Allow macros" sets macros
      switch "Allow scripts" sets scripts
    """

  task = """
    task setup "Set up a new computer"
      {numbers.map(n => "leave s{n} on").join("\n")}
      leave macros on
      leave scripts on
    """

  stdout = """
    # Set up a new computer

    These steps are for **Sheets 9**.

    Start on the **Home** screen. {advice}

    1. Click **Advanced**.
    {numbers.map(n => "{n + 1}. Turn on **S{n}**.").join("\n")}
    16. Click **Options**.
    17. Turn on **Macros**.
    18. Turn on **Scripts**.

    """

  stderr = "helpmaps: note: setup: the steps for \"Sheets 9\" also set `advanced` to `on`\n"
  expect show_with([map], task) == CommandResult { stdout, stderr }
}

test "an intro that could hide the steps is refused, and nothing is written" with scenarios {
  with_quiet_task(() => {
    (intros, line) =
      each((`intro "<!-- check this"`, 2), ("intro \"Run this first:\"\nintro \"```\"", 3))
    write_file("in/more.tasks", "task loud \"Be loud\"\n{intros}\nleave sounds on")
    refused = refusal(
      "more.tasks:{line}: an intro can't hold `<` (write `&lt;`), or three backticks or tildes in a row"
    )

    expect run_command("show in loud") == refused and run_command("write in out") == refused
    expect read_file("out/quiet.md") is none
  })
}

test "a box is emptied, unless a list or an assumption gives that value" with scenarios {
  with_box = """
    version "Web 1"
    screen "Home"
      box "Proxy" sets proxy asks "your proxy"
      checkbox "Detect settings" sets detect when proxy is empty
    """

  with_list = """
    version "Web 2"
    screen "Home"
      list "Proxy" sets proxy
        option "None" means empty
        option "Office" means office
      checkbox "Detect settings" sets detect when proxy is empty
    """

  assumed = """
    version "Web 3"
    assume proxy is empty
    assume detect is on
    screen "Home"
      box "Proxy" sets proxy
    """

  task = "task direct \"Stop using a proxy\"\nleave detect on\nleave proxy empty"
  stdout = """
    # Stop using a proxy

    These steps are for **Web 1** and **Web 2**.

    In **Web 3**, this is already so, and there's nothing to do.

    Start on the **Home** screen. {advice}

    1. Follow the steps for your version.
       - In **Web 1**:
         1. Delete any text in the **Proxy** box.
       - In **Web 2**:
         1. In the **Proxy** list, choose **None**.
    2. Select the **Detect settings** checkbox.

    """

  expect show_with([with_box, with_list, assumed], task) == CommandResult { stdout }
}

test "a box's setting can't be given to a button" with scenarios {
  map = """
    version "Phone 5"
    screen "Home"
      box "Server" sets server
      button "Use ours" sets server to ours
    """

  expect show_with([map], "task mail \"Set up mail\"\nask server \"your server's name\"")
    == refusal(
      "1.map:4: `server` has a box, so only a box can set it, and it's `filled` or `empty`"
    )
}

test "steps that type are made in the task's order, and shared where they agree" with scenarios {
  older = """
    version "Phone 5"
    screen "Home"
      button "Accounts" opens "Account"
    screen "Account"
      switch "Use TLS" sets tls
      box "Server" sets server
      box "Email" sets address asks "an address"
      button "Save" saves
    """

  newer = """
    version "Phone 6"
    screen "Home"
      button "Accounts" opens "Account"
    screen "Account"
      box "Host name" sets server
      switch "Use TLS" sets tls
      box "Email" sets address
      button "Save" saves
    """

  task = """
    task mail "Set up mail on your phone"
      ask address "your work address"
      leave tls on
      leave server "imap.example.org"
    """

  stdout = """
    # Set up mail on your phone

    These steps are for **Phone 5** and **Phone 6**.

    Start on the **Home** screen. {typing_advice}

    1. Click **Accounts**.
    2. In the **Email** box, type your work address.
    3. Turn on **Use TLS**.
    4. Follow the steps for your version.
       - In **Phone 5**:
         1. In the **Server** box, type `imap.example.org`.
       - In **Phone 6**:
         1. In the **Host name** box, type `imap.example.org`.
    5. Click **Save**.

    """

  expect show_with([older, newer], task) == CommandResult { stdout }
}

test "exact text is shown as code, and an `ask` line's words as plain text" with scenarios {
  map = """
    version "Files 3"
    screen "Home"
      box "Folder" sets folder
      box "Filter *" sets filter
      box "Command" sets command
      box "State" sets state
      box "User" sets user
    """

  task = """
    task share "Connect to the share"
      leave folder "\\\\files\\hr_team$\\"
      leave filter "**/*.tmp <!-- ""a & b"" #1"
      leave command "`id` or ``x"
      leave state "empty"
      ask user "your first_last name, without `HR\\`"
    """

  stdout = """
    # Connect to the share

    These steps are for **Files 3**.

    Start on the **Home** screen. {typing_advice}

    1. In the **Folder** box, type `\\\\files\\hr_team$\\`.
    2. In the **Filter \\*** box, type `**/*.tmp <!-- "a & b" #1`.
    3. In the **Command** box, type ``` `id` or ``x ```.
    4. In the **State** box, type `empty`.
    5. In the **User** box, type your first\\_last name, without \\`HR\\\\\\`.

    """

  expect show_with([map], task) == CommandResult { stdout }
}

test "exact text that isn't tidy is refused, even in another task" with scenarios {
  task = """
    task guest "Join the guest network"
      leave network "Guest Net"
    task wifi "Join the staff network"
      leave network "Staff  Net"
    """

  refused = refusal(
    "desk.tasks:4: exact text can't hold spare or unusual blanks, hidden characters or loose accents; retype it"
  )

  with_folder(["version \"Phone 5\"\nscreen \"Home\"\nbox \"Network\" sets network"], task, () => {
    expect run_command("show in guest") == refused and run_command("show in wifi") == refused
  })
}

test "a version that wants a password asks for it, and the author is told" with scenarios {
  wizard = """
    screen "Home"
      button "Forwarding" opens "Number"
    screen "Number" in "Forwarding"
      box "Forward to" sets number when forward is on
      switch "Forward calls" sets forward
      button "Next" opens "Confirm" when number is filled
    screen "Confirm" in "Forwarding"
    """

  older = "version \"Calls 1\"\n{wizard}\nbutton \"Finish\" saves opens \"Home\""
  newer = """
    version "Calls 2"
    {wizard}
      box "Password" sets password asks "your password"
      button "Finish" saves opens "Home" when password is filled
    """

  task = "task forward \"Forward your calls\"\nask number \"your mobile number\"\nleave forward on"
  stdout = """
    # Forward your calls

    These steps are for **Calls 1** and **Calls 2**.

    Start on the **Home** screen. {typing_advice}

    1. Click **Forwarding**.
    2. Turn on **Forward calls**.
    3. In the **Forward to** box, type your mobile number.
    4. Click **Next**.
    5. Follow the steps for your version.
       - In **Calls 1**, skip this step.
       - In **Calls 2**:
         1. In the **Password** box, type your password.
    6. Click **Finish**.

    """

  stderr = "helpmaps: note: forward: the steps for \"Calls 2\" also set `password` to `filled`\n"
  expect show_with([older, newer], task) == CommandResult { stdout, stderr }
}

test "a route goes round the boxes that its task doesn't list" with scenarios {
  map = """
    version "Chat 4"
    screen "Home"
      box "Status" sets status asks "any status"
      box "Topic" sets topic
      switch "Quiet" sets quiet when status is filled
      switch "Hush" sets quiet when topic is empty
      menu "More" opens "More"
    screen "More"
      button "Settings" opens "Settings"
    screen "Settings"
      switch "Do not disturb" sets quiet
    """

  stdout = """
    # Silence chat

    These steps are for **Chat 4**.

    Start on the **Home** screen. {advice}

    1. Open the **More** menu.
    2. Click **Settings**.
    3. Turn on **Do not disturb**.

    """

  expect show_with([map], "task quiet \"Silence chat\"\nleave quiet on") == CommandResult { stdout }
}

test "a version has no steps if a box is in the way, or it has none to type in" with scenarios {
  home = """
    screen "Home"
      box "Licence" sets licence-key
      box "Server" sets server
      button "Apply" saves when licence-key is filled
    """

  maps: List<Text> = [
    "version \"Vault 1\"\n{home}",
    "version \"Vault 2\"\nassume licence-key is filled\nassume server is filled\n{home}",
    "version \"Vault 3\"\nscreen \"Home\"\nlist \"Server\" sets server\noption \"vault2\" means vault2",
  ]

  stdout = """
    # Use the new server

    These steps are for **Vault 2**.

    There are no steps for **Vault 1** and **Vault 3**. Ask the service desk for help.

    Start on the **Home** screen. {typing_advice}

    1. In the **Server** box, type `vault2`.
    2. Click **Apply**.

    """

  stderr = """
    helpmaps: move: no steps for "Vault 1": the box for `licence-key` has to be filled, but it has no `asks` and the task doesn't list it
    helpmaps: move: no steps for "Vault 3": there's no box to type `server` in

    """

  task = "task move \"Use the new server\"\nleave server \"vault2\""
  expect show_with([maps[0], maps[1], maps[2]], task)
    == CommandResult { exit_code: 1, stdout, stderr }
}

test "a step says where its control is, if the map does" with scenarios {
  map = """
    version "Postbox 2024"
    screen "Inbox"
      button "New message"
        where "At the top left"
      button "Settings" opens "General"
        where "At the top right"
    screen "General"
      switch "Play sounds" sets sounds
      button "Save" saves
        # It's below the fold.

        where "At the foot of the page"
    """

  task = "task quiet \"Turn off sounds\"\nleave sounds off"
  stdout = """
    # Turn off sounds

    These steps are for **Postbox 2024**.

    Start on the **Inbox** screen. {advice}

    1. At the top right, click **Settings**.
    2. Turn off **Play sounds**.
    3. At the foot of the page, click **Save**.

    """

  expect show_with([map], task) == CommandResult { stdout }
}

test "menus, tabs, switches, checkboxes and lists can say where they are" with scenarios {
  map = """
    version "Postbox 2022"
    screen "Inbox"
      menu "Tools" opens "Options"
        where "Above your messages"
    screen "Options"
      tab "View" opens "View"
        where "On the left"
    screen "View"
      switch "Reading pane" sets pane
        where "Under Layout"
      checkbox "Hide previews" sets previews to off otherwise on when pane is on
        where "Just below"
      list "Theme" sets theme
        where "Further down"
        option "Light" means light
        option "Dark" means dark
    """

  task = """
    task reading "Read at night"
      leave pane on
      leave previews on
      leave theme dark
    """

  stdout = """
    # Read at night

    These steps are for **Postbox 2022**.

    Start on the **Inbox** screen. {advice}

    1. Above your messages, open the **Tools** menu.
    2. On the left, select the **View** tab.
    3. Under Layout, turn on **Reading pane**.
    4. Just below, clear the **Hide previews** checkbox.
    5. Further down, in the **Theme** list, choose **Dark**.

    """

  expect show_with([map], task) == CommandResult { stdout }
}

test "every kind of step in a box says where the box is" with scenarios {
  map = """
    version "Postbox 2026"
    screen "Account"
      box "Password" sets password asks "your password"
        where "At the top"
      box "Email" sets address when password is filled
        where "Beside your picture"
      box "Server" sets server when password is filled
        where "Under Incoming mail"
      box "Proxy" sets proxy when password is filled
        where "Under Network"
      button "Connect" saves
    """

  task = """
    task mail "Set up mail"
      ask address "your work address"
      leave server "imap.example.org"
      leave proxy empty
    """

  stdout = """
    # Set up mail

    These steps are for **Postbox 2026**.

    Start on the **Account** screen. {typing_advice}

    1. At the top, in the **Password** box, type your password.
    2. Beside your picture, in the **Email** box, type your work address.
    3. Under Incoming mail, in the **Server** box, type `imap.example.org`.
    4. Under Network, delete any text in the **Proxy** box.
    5. Click **Connect**.

    """

  stderr = "helpmaps: note: mail: the steps for \"Postbox 2026\" also set `password` to `filled`\n"
  expect show_with([map], task) == CommandResult { stdout, stderr }
}

test "a `where` text is tidied Markdown, and versions that agree on it share the step"
    with scenarios {
  desktop = """
    version "Desktop"
    screen "Inbox"
      menu "Tools" opens "Options"
    screen "Options"
      checkbox "Automatic replies" sets auto_reply
        where "Under **Away**"
      button "Save" saves
        where "Below the `Ctrl+S` tip  "
    """

  web = """
    version "Web"
    screen "Inbox"
      button "Settings" opens "Options"
        where "In the [toolbar](toolbar.md),   next to ![the bell](bell.png)"
    screen "Options"
      checkbox "Automatic replies" sets auto_reply
        where "Under **Away**"
      button "Save" saves
        where "Below the `Ctrl+S` tip"
    """

  task = "task away \"Say that you are away\"\nleave auto_reply on"
  stdout = """
    # Say that you are away

    These steps are for **Desktop** and **Web**.

    Start on the **Inbox** screen. {advice}

    1. Follow the steps for your version.
       - In **Desktop**:
         1. Open the **Tools** menu.
       - In **Web**:
         1. In the [toolbar](toolbar.md), next to ![the bell](bell.png), click **Settings**.
    2. Under **Away**, select the **Automatic replies** checkbox.
    3. Below the `Ctrl+S` tip, click **Save**.

    """

  expect show_with([desktop, web], task) == CommandResult { stdout }
}

const night_colors = `switch "Night colors" sets theme to dark otherwise light`

// These controls follow a header and a screen, so the first is on line 3.
fn show_dark_theme(controls: Str) -> CommandResult {
  map = "version \"Postbox 2024\"\nscreen \"General\"\n{controls}"
  show_with([map], "task dark \"Use the dark theme\"\nleave theme dark")
}

test "a `where` line can't follow a `screen` line, a list's options or another `where` line"
    with scenarios {
  (before, after, line) = each(
    ("button \"Settings\" opens \"More\"\nscreen \"More\"", night_colors, 5),
    ("list \"Theme\" sets theme\noption \"Light\" means light\noption \"Dark\" means dark", "", 6),
    ("{night_colors}\nwhere \"Under Colors\"", "", 5),
  )

  expect show_dark_theme("{before}\nwhere \"At the top right\"\n{after}")
    == refusal("1.map:{line}: `where` has to come directly after a control's line")
}

test "a `where` text can't hold what an intro can't" with scenarios {
  controls = """
    button "Help"
      where "At the top right"
    {night_colors}
      where "Next to the < arrow"
    """

  expect show_dark_theme(controls) == refusal(
    "1.map:6: a `where` line can't hold `<` (write `&lt;`), or three backticks or tildes in a row"
  )
}

test "a stray backtick in a `where` text doesn't spoil the exact text after it" with scenarios {
  map = """
    version "Files 3"
    screen "Home"
      box "Folder" sets folder
        where "**Under** the ` key"
      button "OK" saves
        where "**Under** the ` key"
    """

  shown = show_with([map], "task share \"Share\"\nleave folder \"*a* <!--\"")
  expect shown.exit_code == 0 and shown.stdout.ends_with("""
    1. **Under** the \\` key, in the **Folder** box, type `*a* <!--`.
    2. **Under** the ` key, click **OK**.

    """)
}

const tls_task = "task tls \"Encrypt your mail\"\nleave tls on"

const options_dialog = """
  version "Postbox 2022"
  screen "Inbox"
    button "Options" opens "Options"
  screen "Options" in "Options"
    button "Advanced" opens "Advanced"
    button "Cancel" opens "Inbox"
    button "OK" saves opens "Inbox"
  screen "Advanced" in "Options"
    checkbox "Use TLS" sets tls
  """

test "a change in a dialog inside another is confirmed with OK, and not Cancel" with scenarios {
  map = """
    {options_dialog}
      button "OK" opens "Options"
      button "Cancel" opens "Options"
    """

  stdout = """
    # Encrypt your mail

    These steps are for **Postbox 2022**.

    Start on the **Inbox** screen. {advice}

    1. Click **Options**.
    2. Click **Advanced**.
    3. Select the **Use TLS** checkbox.
    4. Click **OK**.
    5. Click **OK**.

    """

  expect show_with([map], tls_task) == CommandResult { stdout }
}

test "a control that discards is used only while nothing is unsaved" with scenarios {
  dead_end = "{options_dialog}\nbutton \"Abandon\" discards opens \"Options\""
  way_round = """
    version "Postbox 2024"
    screen "Inbox"
      button "Options" opens "Quick setup"
    screen "Quick setup" in "Options"
      checkbox "Use TLS" sets tls
      button "Abandon" discards opens "Options"
    screen "Options" in "Options"
      button "Advanced" opens "Advanced"
      button "OK" saves opens "Inbox"
    screen "Advanced" in "Options"
      checkbox "Use TLS" sets tls
      button "Abandon" discards opens "Options"
      button "Done" opens "Options"
    """

  stdout = """
    # Encrypt your mail

    These steps are for **Postbox 2024**.

    There are no steps for **Postbox 2022**. Ask the service desk for help.

    Start on the **Inbox** screen. {advice}

    1. Click **Options**.
    2. Click **Abandon**.
    3. Click **Advanced**.
    4. Select the **Use TLS** checkbox.
    5. Click **Done**.
    6. Click **OK**.

    """

  expect show_with([dead_end, way_round], tls_task) == CommandResult {
    exit_code: 1,
    stdout,
    stderr: "helpmaps: tls: no steps for \"Postbox 2022\": no order of steps makes and saves all of its settings (is a way back missing?)\n",
  }
}

const hash_mistake = "a name can't hold `#`, and a comment needs a blank before it"

test "a `#` in a map's value is refused" with scenarios {
  map = """
    version "Printer"
    screen "Paper"
      list "Tray" sets tray
        option "Tray 1" means tray#1
        option "Tray 2" means tray#2
    """

  expect show_with([map], "task tray \"Print on letterhead\"\nleave tray tray#2")
    == refusal("1.map:4: {hash_mistake}")
}

test "a `#` in a task's value is refused, though it starts comments elsewhere" with scenarios {
  map = """
    version "Editor"# after a quote
    #at the start
    screen "Code"
      list "Language" sets lang #after a blank
        option "C" means c
        option "C#" means csharp
    """

  expect show_with([map], "task lang \"Highlight C#\"\nleave lang c#")
    == refusal("desk.tasks:2: {hash_mistake}")
}

test "exact text with a joiner that can't be seen is refused" with scenarios {
  map = "version \"Postbox 2024\"\nscreen \"Account\"\nbox \"Server\" sets server"
  task = "task mail \"Set up mail\"\nleave server \"imap\u{200c}.example.org\""
  expect show_with([map], task) == refusal(
    "desk.tasks:2: exact text can't hold spare or unusual blanks, hidden characters or loose accents; retype it"
  )
}

test "exact text keeps the joiners that Persian and emoji need" with scenarios {
  map = """
    version "Postbox 2024"
    screen "Account"
      box "Folder" sets folder
      box "Status" sets status
    """

  folder = "\u{646}\u{627}\u{645}\u{647}\u{200c}\u{647}\u{627}"
  status = "On call \u{2764}\u{fe0f}\u{200d}\u{1f525}"
  task = "task sign \"Name the folder\"\nleave folder \"{folder}\"\nleave status \"{status}\""
  stdout = """
    # Name the folder

    These steps are for **Postbox 2024**.

    Start on the **Account** screen. {typing_advice}

    1. In the **Folder** box, type `{folder}`.
    2. In the **Status** box, type `{status}`.

    """

  expect show_with([map], task) == CommandResult { stdout }
}

test "two switches whose labels differ only in a hidden character are refused" with scenarios {
  map = """
    version "Postbox 2024"
    screen "General"
      switch "Sync" sets mail
      switch "Sync\u{2063}" sets calendar
    """

  expect show_with([map], "task sync \"Sync the calendar\"\nleave calendar on")
    == refusal("1.map:4: a reader couldn't tell this from the other \"Sync\u{2063}\" on the screen")
}

test "a `where` line doesn't change the route where two screens have the same controls"
    with scenarios {
  map = """
    version "Postbox 2024"
    screen "Inbox"
      button "Work offline" sets online to off opens "Inbox"
        where "At the top right"
      button "Settings" opens "Settings"
      switch "Sounds" sets sounds
    screen "Settings"
      button "Work offline" sets online to off opens "Inbox"
      switch "Sounds" sets sounds
      switch "Sync" sets sync
    """

  stdout = """
    # Get ready to fly

    These steps are for **Postbox 2024**.

    Start on the **Inbox** screen. {advice}

    1. At the top right, click **Work offline**.
    2. Click **Settings**.
    3. Turn off **Sync**.
    4. Turn off **Sounds**.

    """

  task = "task fly \"Get ready to fly\"\nleave online off\nleave sync off\nleave sounds off"
  expect show_with([map], task) == CommandResult { stdout }
}
