// Steps that say where their control is.
import server/scenarios { CommandResult }
import ./tool { advice, refusal, show_with, typing_advice }

test "a step says where its control is, if the map does" with scenarios {
  map = """
    version "Postbox 2024"
    screen "Inbox"
      button "New message"
        where "At the top left"
      button "Settings" opens "General"
        where "At the top right"
    screen "General"
      switch "Play sounds" sets sounds
      button "Save" saves
        # It's below the fold.

        where "At the foot of the page"
    """

  task = "task quiet \"Turn off sounds\"\nleave sounds off"
  stdout = """
    # Turn off sounds

    These steps are for **Postbox 2024**.

    Start on the **Inbox** screen. {advice}

    1. At the top right, click **Settings**.
    2. Turn off **Play sounds**.
    3. At the foot of the page, click **Save**.

    """

  expect show_with([map], task) == CommandResult { stdout }
}

test "menus, tabs, switches, checkboxes and lists can say where they are" with scenarios {
  map = """
    version "Postbox 2022"
    screen "Inbox"
      menu "Tools" opens "Options"
        where "Above your messages"
    screen "Options"
      tab "View" opens "View"
        where "On the left"
    screen "View"
      switch "Reading pane" sets pane
        where "Under Layout"
      checkbox "Hide previews" sets previews to off otherwise on when pane is on
        where "Just below"
      list "Theme" sets theme
        where "Further down"
        option "Light" means light
        option "Dark" means dark
    """

  task = """
    task reading "Read at night"
      leave pane on
      leave previews on
      leave theme dark
    """

  stdout = """
    # Read at night

    These steps are for **Postbox 2022**.

    Start on the **Inbox** screen. {advice}

    1. Above your messages, open the **Tools** menu.
    2. On the left, select the **View** tab.
    3. Under Layout, turn on **Reading pane**.
    4. Just below, clear the **Hide previews** checkbox.
    5. Further down, in the **Theme** list, choose **Dark**.

    """

  expect show_with([map], task) == CommandResult { stdout }
}

test "every kind of step in a box says where the box is" with scenarios {
  map = """
    version "Postbox 2026"
    screen "Account"
      box "Password" sets password asks "your password"
        where "At the top"
      box "Email" sets address when password is filled
        where "Beside your picture"
      box "Server" sets server when password is filled
        where "Under Incoming mail"
      box "Proxy" sets proxy when password is filled
        where "Under Network"
      button "Connect" saves
    """

  task = """
    task mail "Set up mail"
      ask address "your work address"
      leave server "imap.example.org"
      leave proxy empty
    """

  stdout = """
    # Set up mail

    These steps are for **Postbox 2026**.

    Start on the **Account** screen. {typing_advice}

    1. At the top, in the **Password** box, type your password.
    2. Beside your picture, in the **Email** box, type your work address.
    3. Under Incoming mail, in the **Server** box, type `imap.example.org`.
    4. Under Network, delete any text in the **Proxy** box.
    5. Click **Connect**.

    """

  stderr = "helpmaps: note: mail: the steps for \"Postbox 2026\" also set `password` to `filled`\n"
  expect show_with([map], task) == CommandResult { stdout, stderr }
}

test "a `where` text is tidied Markdown, and versions that agree on it share the step"
    with scenarios {
  desktop = """
    version "Desktop"
    screen "Inbox"
      menu "Tools" opens "Options"
    screen "Options"
      checkbox "Automatic replies" sets auto_reply
        where "Under **Away**"
      button "Save" saves
        where "Below the `Ctrl+S` tip  "
    """

  web = """
    version "Web"
    screen "Inbox"
      button "Settings" opens "Options"
        where "In the [toolbar](toolbar.md),   next to ![the bell](bell.png)"
    screen "Options"
      checkbox "Automatic replies" sets auto_reply
        where "Under **Away**"
      button "Save" saves
        where "Below the `Ctrl+S` tip"
    """

  task = "task away \"Say that you are away\"\nleave auto_reply on"
  stdout = """
    # Say that you are away

    These steps are for **Desktop** and **Web**.

    Start on the **Inbox** screen. {advice}

    1. Follow the steps for your version.
       - In **Desktop**:
         1. Open the **Tools** menu.
       - In **Web**:
         1. In the [toolbar](toolbar.md), next to ![the bell](bell.png), click **Settings**.
    2. Under **Away**, select the **Automatic replies** checkbox.
    3. Below the `Ctrl+S` tip, click **Save**.

    """

  expect show_with([desktop, web], task) == CommandResult { stdout }
}

test "a stray backtick in a `where` text doesn't spoil the exact text after it" with scenarios {
  map = """
    version "Files 3"
    screen "Home"
      box "Folder" sets folder
        where "**Under** the ` key"
      button "OK" saves
        where "**Under** the ` key"
    """

  shown = show_with([map], "task share \"Share\"\nleave folder \"*a* <!--\"")
  expect shown.exit_code == 0 and shown.stdout.ends_with("""
    1. **Under** the \\` key, in the **Folder** box, type `*a* <!--`.
    2. **Under** the ` key, click **OK**.

    """)
}

const fly_task = "task fly \"Get ready to fly\"\nleave online off\nleave sync off\nleave sounds off"

test "a `where` line doesn't change the route where two screens have the same controls"
    with scenarios {
  map = """
    version "Postbox 2024"
    screen "Inbox"
      button "Work offline" sets online to off opens "Inbox"
        where "At the top right"
      button "Settings" opens "Settings"
      switch "Sounds" sets sounds
    screen "Settings"
      button "Work offline" sets online to off opens "Inbox"
      switch "Sounds" sets sounds
      switch "Sync" sets sync
    """

  stdout = """
    # Get ready to fly

    These steps are for **Postbox 2024**.

    Start on the **Inbox** screen. {advice}

    1. At the top right, click **Work offline**.
    2. Click **Settings**.
    3. Turn off **Sync**.
    4. Turn off **Sounds**.

    """

  expect show_with([map], fly_task) == CommandResult { stdout }
}

test "a step that's moved to another screen says where its control is there" with scenarios {
  map = """
    version "Postbox 2024"
    screen "Inbox"
      button "Work offline" sets online to off opens "Inbox"
        where "At the top right"
      button "Settings" opens "Settings"
      switch "Sounds" sets sounds
        where "By the clock"
    screen "Settings"
      button "Work offline" sets online to off opens "Inbox"
        where "At the foot"
      switch "Sounds" sets sounds
        where "Under Alerts"
      switch "Sync" sets sync
    """

  stdout = """
    # Get ready to fly

    These steps are for **Postbox 2024**.

    Start on the **Inbox** screen. {advice}

    1. At the top right, click **Work offline**.
    2. Click **Settings**.
    3. Turn off **Sync**.
    4. Under Alerts, turn off **Sounds**.

    """

  expect show_with([map], fly_task) == CommandResult { stdout }
}

const night_colors = `switch "Night colors" sets theme to dark otherwise light`

// These controls follow a header and a screen, so the first is on line 3.
fn show_dark_theme(controls: Str) -> CommandResult {
  map = "version \"Postbox 2024\"\nscreen \"General\"\n{controls}"
  show_with([map], "task dark \"Use the dark theme\"\nleave theme dark")
}

test "a `where` line can't follow a `screen` line, a list's options or another `where` line"
    with scenarios {
  (before, after, line) = each(
    ("button \"Settings\" opens \"More\"\nscreen \"More\"", night_colors, 5),
    ("list \"Theme\" sets theme\noption \"Light\" means light\noption \"Dark\" means dark", "", 6),
    ("{night_colors}\nwhere \"Under Colors\"", "", 5),
  )

  expect show_dark_theme("{before}\nwhere \"At the top right\"\n{after}")
    == refusal("1.map:{line}: `where` has to come directly after a control's line")
}

test "a `where` text can't hold what an intro can't" with scenarios {
  controls = """
    button "Help"
      where "At the top right"
    {night_colors}
      where "Next to the < arrow"
    """

  expect show_dark_theme(controls) == refusal(
    "1.map:6: a `where` line can't hold `<` (write `&lt;`), or three backticks or tildes in a row"
  )
}
