// Which text boxes a route fills or empties.
import server/scenarios { CommandResult }
import ./tool { advice, refusal, show_with, typing_advice }

test "steps that type are made in the task's order, and shared where they agree" with scenarios {
  older = """
    version "Phone 5"
    screen "Home"
      button "Accounts" opens "Account"
    screen "Account"
      switch "Use TLS" sets tls
      box "Server" sets server
      box "Email" sets address asks "an address"
      button "Save" saves
    """

  newer = """
    version "Phone 6"
    screen "Home"
      button "Accounts" opens "Account"
    screen "Account"
      box "Host name" sets server
      switch "Use TLS" sets tls
      box "Email" sets address
      button "Save" saves
    """

  task = """
    task mail "Set up mail on your phone"
      ask address "your work address"
      leave tls on
      leave server "imap.example.org"
    """

  stdout = """
    # Set up mail on your phone

    These steps are for **Phone 5** and **Phone 6**.

    Start on the **Home** screen. {typing_advice}

    1. Click **Accounts**.
    2. In the **Email** box, type your work address.
    3. Turn on **Use TLS**.
    4. Follow the steps for your version.
       - In **Phone 5**:
         1. In the **Server** box, type `imap.example.org`.
       - In **Phone 6**:
         1. In the **Host name** box, type `imap.example.org`.
    5. Click **Save**.

    """

  expect show_with([older, newer], task) == CommandResult { stdout }
}

test "a box is emptied, unless a list or an assumption gives that value" with scenarios {
  with_box = """
    version "Web 1"
    screen "Home"
      box "Proxy" sets proxy asks "your proxy"
      checkbox "Detect settings" sets detect when proxy is empty
    """

  with_list = """
    version "Web 2"
    screen "Home"
      list "Proxy" sets proxy
        option "None" means empty
        option "Office" means office
      checkbox "Detect settings" sets detect when proxy is empty
    """

  assumed = """
    version "Web 3"
    assume proxy is empty
    assume detect is on
    screen "Home"
      box "Proxy" sets proxy
    """

  task = "task direct \"Stop using a proxy\"\nleave detect on\nleave proxy empty"
  stdout = """
    # Stop using a proxy

    These steps are for **Web 1** and **Web 2**.

    In **Web 3**, this is already so, and there's nothing to do.

    Start on the **Home** screen. {advice}

    1. Follow the steps for your version.
       - In **Web 1**:
         1. Delete any text in the **Proxy** box.
       - In **Web 2**:
         1. In the **Proxy** list, choose **None**.
    2. Select the **Detect settings** checkbox.

    """

  expect show_with([with_box, with_list, assumed], task) == CommandResult { stdout }
}

test "a version that wants a password asks for it, and the author is told" with scenarios {
  wizard = """
    screen "Home"
      button "Forwarding" opens "Number"
    screen "Number" in "Forwarding"
      box "Forward to" sets number when forward is on
      switch "Forward calls" sets forward
      button "Next" opens "Confirm" when number is filled
    screen "Confirm" in "Forwarding"
    """

  older = "version \"Calls 1\"\n{wizard}\nbutton \"Finish\" saves opens \"Home\""
  newer = """
    version "Calls 2"
    {wizard}
      box "Password" sets password asks "your password"
      button "Finish" saves opens "Home" when password is filled
    """

  task = "task forward \"Forward your calls\"\nask number \"your mobile number\"\nleave forward on"
  stdout = """
    # Forward your calls

    These steps are for **Calls 1** and **Calls 2**.

    Start on the **Home** screen. {typing_advice}

    1. Click **Forwarding**.
    2. Turn on **Forward calls**.
    3. In the **Forward to** box, type your mobile number.
    4. Click **Next**.
    5. Follow the steps for your version.
       - In **Calls 1**, skip this step.
       - In **Calls 2**:
         1. In the **Password** box, type your password.
    6. Click **Finish**.

    """

  stderr = "helpmaps: note: forward: the steps for \"Calls 2\" also set `password` to `filled`\n"
  expect show_with([older, newer], task) == CommandResult { stdout, stderr }
}

test "a route goes round the boxes that its task doesn't list" with scenarios {
  map = """
    version "Chat 4"
    screen "Home"
      box "Status" sets status asks "any status"
      box "Topic" sets topic
      switch "Quiet" sets quiet when status is filled
      switch "Hush" sets quiet when topic is empty
      menu "More" opens "More"
    screen "More"
      button "Settings" opens "Settings"
    screen "Settings"
      switch "Do not disturb" sets quiet
    """

  stdout = """
    # Silence chat

    These steps are for **Chat 4**.

    Start on the **Home** screen. {advice}

    1. Open the **More** menu.
    2. Click **Settings**.
    3. Turn on **Do not disturb**.

    """

  expect show_with([map], "task quiet \"Silence chat\"\nleave quiet on") == CommandResult { stdout }
}

test "a version has no steps if a box is in the way, or it has none to type in" with scenarios {
  home = """
    screen "Home"
      box "Licence" sets licence-key
      box "Server" sets server
      button "Apply" saves when licence-key is filled
    """

  maps: List<Text> = [
    "version \"Vault 1\"\n{home}",
    "version \"Vault 2\"\nassume licence-key is filled\nassume server is filled\n{home}",
    "version \"Vault 3\"\nscreen \"Home\"\nlist \"Server\" sets server\noption \"vault2\" means vault2",
  ]

  stdout = """
    # Use the new server

    These steps are for **Vault 2**.

    There are no steps for **Vault 1** and **Vault 3**. Ask the service desk for help.

    Start on the **Home** screen. {typing_advice}

    1. In the **Server** box, type `vault2`.
    2. Click **Apply**.

    """

  stderr = """
    helpmaps: move: no steps for "Vault 1": the box for `licence-key` has to be filled, but it has no `asks` and the task doesn't list it
    helpmaps: move: no steps for "Vault 3": there's no box to type `server` in

    """

  task = "task move \"Use the new server\"\nleave server \"vault2\""
  expect show_with([maps[0], maps[1], maps[2]], task)
    == CommandResult { exit_code: 1, stdout, stderr }
}

test "staff hear of a box that would stop even an administrator" with scenarios {
  map = """
    version "Vault 2"
    screen "Home"
      button "Console" opens "Console"
    screen "Console" for admins
      box "Filter" sets filter asks "any filter"
      switch "Trace" sets trace when filter is empty
    """

  expect show_with([map], "task trace \"Trace every request\"\nleave trace on") == CommandResult {
    exit_code: 1,
    stdout: "# Trace every request\n\nThere are no steps for **Vault 2**. Ask the service desk for help.\n",
    stderr: "helpmaps: trace: no steps for \"Vault 2\": the box for `filter` has to be emptied, but the task doesn't list it\n",
  }
}

test "a box's setting can't be given to a button" with scenarios {
  map = """
    version "Phone 5"
    screen "Home"
      box "Server" sets server
      button "Use ours" sets server to ours
    """

  expect show_with([map], "task mail \"Set up mail\"\nask server \"your server's name\"")
    == refusal(
      "1.map:4: `server` has a box, so only a box can set it, and it's `filled` or `empty`"
    )
}
