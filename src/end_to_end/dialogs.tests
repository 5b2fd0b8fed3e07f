// Wizards, tabs and dialogs inside others, and the controls that save or discard their changes.
import server/scenarios { CommandResult }
import ./tool { advice, refusal, show_with }

const sync_wizard = """
  version "Postbox 2026"
  screen "Inbox"
    button "Set up sync" opens "Folders"
  screen "Folders" in "Sync wizard"
    checkbox "Sync calendar" sets calendar
    button "Next" opens "Schedule"
    button "Cancel" opens "Inbox"
  screen "Schedule" in "Sync wizard"
    checkbox "Only on Wi-Fi" sets wifi_only
    button "Back" opens "Folders"
    button "Finish" saves opens "Inbox"
  """

const sync_task = "task sync \"Sync your calendar\"\nleave calendar on\n"

test "a wizard's steps go on to Finish" with scenarios {
  intro = "This takes &lt; 5 minutes, and makes a `Calendar` folder. **First** read [the policy](policy.md)."
  stdout = """
    # Sync your calendar

    {intro}

    These steps are for **Postbox 2026**.

    Start on the **Inbox** screen. {advice}

    1. Click **Set up sync**.
    2. Select the **Sync calendar** checkbox.
    3. Click **Next**.
    4. Click **Finish**.

    """

  expect show_with([sync_wizard], "{sync_task}intro \"{intro}\"") == CommandResult { stdout }
}

test "staff get no steps for a wizard that only an administrator can finish" with scenarios {
  map = sync_wizard.replace(`"Schedule" in`, `"Schedule" for admins in`)
  expect show_with([map], sync_task) == CommandResult {
    exit_code: 1,
    stdout: "# Sync your calendar\n\nThere are no steps for **Postbox 2026**. Ask the service desk for help.\n",
    stderr: "helpmaps: sync: no steps for \"Postbox 2026\": every route passes through an administrator's screen\n",
  }
}

test "a dialog that nothing saves is refused at its first screen" with scenarios {
  map = sync_wizard.replace(`"Schedule" in "Sync wizard"`, `"Schedule" in "Sync Wizard"`)
  expect show_with([map], sync_task)
    == refusal("1.map:4: no control in the dialog \"Sync wizard\" `saves`")
}

test "tabs in one dialog are saved together, and other tabs one by one" with scenarios {
  apart = """
    version "Postbox 2024"
    screen "Inbox"
      button "Options" opens "General"
    screen "General"
      checkbox "Work offline" sets offline
      tab "Mail" opens "Mail"
      button "Apply" saves
    screen "Mail"
      checkbox "Keep attachments" sets attachments when offline is on
      tab "General" opens "General"
      button "OK" saves opens "Inbox"
    """

  together = """
    version "Postbox 2026"
    screen "Inbox"
      button "Options" opens "General"
    screen "General" in "Options"
      checkbox "Work offline" sets offline
      tab "Mail" opens "Mail"
      button "OK" saves opens "Inbox"
    screen "Mail" in "Options"
      checkbox "Keep attachments" sets attachments when offline is on
      tab "General" opens "General"
      button "OK" saves opens "Inbox"
    """

  task = "task offline \"Read attachments offline\"\nleave offline on\nleave attachments on"
  stdout = """
    # Read attachments offline

    These steps are for **Postbox 2024** and **Postbox 2026**.

    Start on the **Inbox** screen. {advice}

    1. Click **Options**.
    2. Select the **Work offline** checkbox.
    3. Follow the steps for your version.
       - In **Postbox 2024**:
         1. Click **Apply**.
       - In **Postbox 2026**, skip this step.
    4. Select the **Mail** tab.
    5. Select the **Keep attachments** checkbox.
    6. Click **OK**.

    """

  expect show_with([apart, together], task) == CommandResult { stdout }
}

test "one dialog is saved before another is opened" with scenarios {
  map = """
    version "Postbox 2026"
    screen "Inbox"
      button "Options" opens "General"
    screen "General" in "Options"
      tab "Mail" opens "Mail"
      button "Apply" saves
    screen "Mail" in "Options"
      switch "Previews" sets previews
      tab "General" opens "General"
      button "Sounds" opens "Sounds"
    screen "Sounds" in "Sound settings"
      switch "Play sounds" sets sounds
      button "Done" saves
    """

  task = "task quiet \"Keep mail quiet\"\nleave previews off\nleave sounds off"
  stdout = """
    # Keep mail quiet

    These steps are for **Postbox 2026**.

    Start on the **Inbox** screen. {advice}

    1. Click **Options**.
    2. Select the **Mail** tab.
    3. Turn off **Previews**.
    4. Select the **General** tab.
    5. Click **Apply**.
    6. Select the **Mail** tab.
    7. Click **Sounds**.
    8. Turn off **Play sounds**.
    9. Click **Done**.

    """

  expect show_with([map], task) == CommandResult { stdout }
}

const tls_task = "task tls \"Encrypt your mail\"\nleave tls on"

const options_dialog = """
  version "Postbox 2022"
  screen "Inbox"
    button "Options" opens "Options"
  screen "Options" in "Options"
    button "Advanced" opens "Advanced"
    button "Cancel" opens "Inbox"
    button "OK" saves opens "Inbox"
  screen "Advanced" in "Options"
    checkbox "Use TLS" sets tls
  """

test "a change in a dialog inside another is confirmed with OK, and not Cancel" with scenarios {
  map = """
    {options_dialog}
      button "OK" opens "Options"
      button "Cancel" opens "Options"
    """

  stdout = """
    # Encrypt your mail

    These steps are for **Postbox 2022**.

    Start on the **Inbox** screen. {advice}

    1. Click **Options**.
    2. Click **Advanced**.
    3. Select the **Use TLS** checkbox.
    4. Click **OK**.
    5. Click **OK**.

    """

  expect show_with([map], tls_task) == CommandResult { stdout }
}

test "a control that discards is used only while nothing is unsaved" with scenarios {
  dead_end = "{options_dialog}\nbutton \"Abandon\" discards opens \"Options\""
  way_round = """
    version "Postbox 2024"
    screen "Inbox"
      button "Options" opens "Quick setup"
    screen "Quick setup" in "Options"
      checkbox "Use TLS" sets tls
      button "Abandon" discards opens "Options"
    screen "Options" in "Options"
      button "Advanced" opens "Advanced"
      button "OK" saves opens "Inbox"
    screen "Advanced" in "Options"
      checkbox "Use TLS" sets tls
      button "Abandon" discards opens "Options"
      button "Done" opens "Options"
    """

  stdout = """
    # Encrypt your mail

    These steps are for **Postbox 2024**.

    There are no steps for **Postbox 2022**. Ask the service desk for help.

    Start on the **Inbox** screen. {advice}

    1. Click **Options**.
    2. Click **Abandon**.
    3. Click **Advanced**.
    4. Select the **Use TLS** checkbox.
    5. Click **Done**.
    6. Click **OK**.

    """

  expect show_with([dead_end, way_round], tls_task) == CommandResult {
    exit_code: 1,
    stdout,
    stderr: "helpmaps: tls: no steps for \"Postbox 2022\": no order of steps makes and saves all of its settings (is a way back missing?)\n",
  }
}
