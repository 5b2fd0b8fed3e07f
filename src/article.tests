const task = Task { id: "t", title: "Use <b>" }

fn plan(version: Str, clicks: Str, start: Str = "Home") -> Plan {
  Plan { version, start, steps: clicks.words().map(label => Action { label, gesture: :click }) }
}

test "versions that agree get one list of steps" {
  for_admins = Task { ..task, audience: :admins, intro: ["Read *this* first."] }
  expect render(for_admins, [plan("1", "A B"), plan("2", "A B"), plan("3", "A B")]) == """
    # Use \\<b\\>

    Read *this* first.

    You need to be an administrator to do this.

    These steps are for **1**, **2** and **3**.

    Start on the **Home** screen. If a switch, checkbox or list is already as a step says, leave it and go on.

    1. Click **A**.
    2. Click **B**.

    """
}

test "an article branches where versions differ, and names those that it has no steps for" {
  plans = [
    plan("1", "A B C Z"),
    Plan { version: "2", start: "Home", steps: none },
    plan("3", "A Z", start: "Today"),
    plan("4", ""),
    plan("5", "A B C Z"),
  ]

  expect render(task, plans) == """
    # Use \\<b\\>

    These steps are for **1**, **3** and **5**.

    In **4**, this is already so, and there's nothing to do.

    There are no steps for **2**. Ask the service desk for help.

    In **1** and **5**, start on the **Home** screen. In **3**, start on the **Today** screen. If a switch, checkbox or list is already as a step says, leave it and go on.

    1. Click **A**.
    2. Follow the steps for your version.
       - In **1** and **5**:
         1. Click **B**.
         2. Click **C**.
       - In **3**, skip this step.
    3. Click **Z**.

    """
}

test "an article with no route at all only says so" {
  expect render(task, [Plan { version: "1", start: "Home", steps: none }])
    == "# Use \\<b\\>\n\nThere are no steps for **1**. Ask the service desk for help.\n"
}

test "a branch at step 10 is indented to stay inside that step" {
  text = render(task, [plan("1", "A A A A A A A A A B"), plan("2", "A A A A A A A A A C")])
  expect text.contains("10. Follow the steps for your version.\n    - In **1**:\n      1. Click")
}

test "if any version's steps type, readers are told to delete what's there first" {
  typing = Action { label: "Name", gesture: :type_in(:described("your *own* name")) }
  expect render(task, [plan("1", "A"), Plan { ..plan("2", ""), steps: [typing] }]).ends_with("""
    leave it and go on. Before you type in a box, delete what's in it.

    1. Follow the steps for your version.
       - In **1**:
         1. Click **A**.
       - In **2**:
         1. In the **Name** box, type your \\*own\\* name.

    """)
}
