# helpmaps

Writes click-by-click help articles from maps of an application's screens. You describe each
version once, and list tasks by the settings that they must leave behind. It finds a short route
through each version, and writes one Markdown article for each task, which branches where the
versions differ. When a vendor moves a menu, mend the map and run it again.

    stet build                                # builds the command as tmp/main
    tmp/main show example out-of-office       # prints one article
    tmp/main write example tmp/articles       # saves them all, and lists those that changed
    tmp/main write example tmp/articles -n    # only lists those that would change

The steps of that first article are:

    1. Follow the steps for your version.
       - In **Postbox 2022**:
         1. Open the **Tools** menu.
         2. Click **Options**.
       - In **Postbox 2024** and **Postbox 2026**:
         1. Click **Settings**.
         2. Select the **Mail** tab.
    2. Select the **Send automatic replies** checkbox.
    3. Select the **Only to my contacts** checkbox.
    4. Follow the steps for your version.
       - In **Postbox 2022**:
         1. Click **OK**.
       - In **Postbox 2024** and **Postbox 2026**:
         1. Click **Save**.

It exits with 0 if all is well, 1 if some version has no steps for a task (it says why, and still
writes the articles), 2 for a mistake in the input (nothing is written), and 3 if it couldn't write.

## Maps
A folder holds one `.map` file for each version, and one or more `.tasks` files, all in UTF-8. See
example/. Indenting is optional, and `#` starts a comment. Labels go in double quotes, with `""` for
a quote inside one. Settings, values and task ids are names that you make up, from a-z, 0-9, `-` and
`_`. Give a setting the same name in every version, whatever its control is called there.

    version "Postbox 2024"
    assume tips is on                     # true at the start for every reader

    screen "Inbox"                        # readers start on the first screen
      button "Settings" opens "Settings"
      button "Admin center" opens "Admin center"

    screen "Settings"
      switch "Automatic replies" sets auto_reply              # to on or off
      checkbox "Only to my contacts" sets contacts_only when auto_reply is on
      checkbox "Hide previews" sets previews to off otherwise on
      list "Theme" sets theme
        option "Light" means light
        option "Dark" means dark
      button "Stop tips" sets tips to off when tips is on
      button "OK" saves opens "Inbox"

    screen "Admin center" for admins
      switch "Audit log" sets audit

- A `button`, `menu` or `tab` may have `sets`, `saves` and `opens`, in that order. Routes use only
  what's in the map, so include Back and Close buttons.
- Any control or option may end with `when a is on and b is dark`. It's visible only then.
- On a screen with a control that `saves`, a route saves its changes before it leaves or ends.
- Describe an open menu, a tab or a panel that closes by itself as a screen of its own.

## Tasks

    task out-of-office "Tell your contacts that you're away"   # saved as out-of-office.md
      intro "An opening paragraph, in Markdown."
      leave auto_reply on
      leave contacts_only on

    task audit-log "Turn on the audit log" for admins          # may use administrators' screens
      leave audit on
      skip "Postbox 2024"                                      # give no steps, and don't complain

If a route has to change some other setting to reveal a control, you get a note. To have it put
back, add a `leave` line for it, and an `assume` line to any version that lacks that setting.

## How far to trust it
All of this is about the application as the maps describe it.

**Checked on every route, by a check that's proved right.** Whatever a reader's settings were,
provided that they fit the map's `assume` lines:
- Each step's control is on the screen that they're looking at, and is visible.
- A route for ordinary staff never starts on, passes through or ends on an administrator's screen.
- The task's settings end up as listed, and no change is left unsaved.

A route that failed this check would stop the program before its article was written.

**Proved.** After merging, each version has just one passage in each part of an article, and its
passages add up to its own steps, word for word and in order. A dry run changes no file.

**Only tested.** Reading the files, wording the steps and laying them out as Markdown. That a route
is found when there is one, and is the best, which is compared with a model that tries everything
on small random maps. That versions which agree are merged. That a crash leaves each article whole.
