// The text that an article tells its readers to type.
import server/scenarios { CommandResult, run_command }
import ./tool { refusal, show_with, typing_advice, with_folder }

test "exact text is shown as code, and an `ask` line's words as plain text" with scenarios {
  map = """
    version "Files 3"
    screen "Home"
      box "Folder" sets folder
      box "Filter *" sets filter
      box "Command" sets command
      box "State" sets state
      box "User" sets user
    """

  task = """
    task share "Connect to the share"
      leave folder "\\\\files\\hr_team$\\"
      leave filter "**/*.tmp <!-- ""a & b"" #1"
      leave command "`id` or ``x"
      leave state "empty"
      ask user "your first_last name, without `HR\\`"
    """

  stdout = """
    # Connect to the share

    These steps are for **Files 3**.

    Start on the **Home** screen. {typing_advice}

    1. In the **Folder** box, type `\\\\files\\hr_team$\\`.
    2. In the **Filter \\*** box, type `**/*.tmp <!-- "a & b" #1`.
    3. In the **Command** box, type ``` `id` or ``x ```.
    4. In the **State** box, type `empty`.
    5. In the **User** box, type your first\\_last name, without \\`HR\\\\\\`.

    """

  expect show_with([map], task) == CommandResult { stdout }
}

test "exact text keeps the joiners that Persian and emoji need" with scenarios {
  map = """
    version "Postbox 2024"
    screen "Account"
      box "Folder" sets folder
      box "Status" sets status
    """

  folder = "\u{646}\u{627}\u{645}\u{647}\u{200c}\u{647}\u{627}"
  status = "On call \u{2764}\u{fe0f}\u{200d}\u{1f525}"
  task = "task sign \"Name the folder\"\nleave folder \"{folder}\"\nleave status \"{status}\""
  stdout = """
    # Name the folder

    These steps are for **Postbox 2024**.

    Start on the **Account** screen. {typing_advice}

    1. In the **Folder** box, type `{folder}`.
    2. In the **Status** box, type `{status}`.

    """

  expect show_with([map], task) == CommandResult { stdout }
}

test "exact text that isn't tidy is refused, even in another task" with scenarios {
  task = """
    task guest "Join the guest network"
      leave network "Guest Net"
    task wifi "Join the staff network"
      leave network "Staff  Net"
    """

  refused = refusal(
    "desk.tasks:4: exact text can't hold spare or unusual blanks, hidden characters or loose accents; retype it"
  )

  with_folder(["version \"Phone 5\"\nscreen \"Home\"\nbox \"Network\" sets network"], task, () => {
    expect run_command("show in guest") == refused and run_command("show in wifi") == refused
  })
}

test "exact text with a joiner that can't be seen is refused" with scenarios {
  map = "version \"Postbox 2024\"\nscreen \"Account\"\nbox \"Server\" sets server"
  task = "task mail \"Set up mail\"\nleave server \"imap\u{200c}.example.org\""
  expect show_with([map], task) == refusal(
    "desk.tasks:2: exact text can't hold spare or unusual blanks, hidden characters or loose accents; retype it"
  )
}
