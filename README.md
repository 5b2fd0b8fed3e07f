# helpmaps

Writes click-by-click help articles from maps of an application's screens. You describe each
version once, and list tasks by the settings that they must leave behind. It finds a short route
through each version, and writes one Markdown article for each task, which branches where the
versions differ. When a vendor moves a menu, mend the map and run it again.

    stet build                                # builds the command as tmp/main
    tmp/main show example out-of-office       # prints one article
    tmp/main write example tmp/articles       # saves them all, and lists those that changed
    tmp/main write example tmp/articles -n    # only lists those that would change

The steps of that first article are:

    1. Follow the steps for your version.
       - In **Postbox 2022**:
         1. Above your messages, open the **Tools** menu.
         2. Click **Options**.
       - In **Postbox 2024** and **Postbox 2026**:
         1. Click **Settings**.
         2. Select the **Mail** tab.
    2. Select the **Send automatic replies** checkbox.
    3. Select the **Only to my contacts** checkbox.
    4. Follow the steps for your version.
       - In **Postbox 2022**:
         1. Click **OK**.
       - In **Postbox 2024** and **Postbox 2026**:
         1. Click **Save**.

It exits with 0 if all is well, 1 if some version has no steps for a task (it says why, and still
writes the articles), 2 for a mistake in the input (nothing is written), and 3 if it couldn't write.

## Maps
A folder holds one `.map` file for each version, and one or more `.tasks` files, all in UTF-8. See
example/. Indenting is optional. A `#` starts a comment at the start of a line, or after a blank or
a closing quote. Directly after a word, as in `tray#2`, it's a mistake. Labels go in double quotes,
with `""` for a quote inside one. Settings, values and task ids are names that you make up, from
a-z, 0-9, `-` and `_`. Give a setting the same name in every version, whatever its control is called
there.

    version "Postbox 2024"
    assume tips is on                     # true at the start for every reader

    screen "Inbox"                        # readers start on the first screen
      button "Settings" opens "Settings"
      button "Admin center" opens "Admin center"

    screen "Settings"
      switch "Automatic replies" sets auto_reply              # to on or off
      checkbox "Only to my contacts" sets contacts_only when auto_reply is on
      checkbox "Hide previews" sets previews to off otherwise on
      list "Theme" sets theme
        option "Light" means light
        option "Dark" means dark
      button "Stop tips" sets tips to off when tips is on
      button "OK" saves opens "Inbox"

    screen "Admin center" for admins
      switch "Audit log" sets audit

- A `button`, `menu` or `tab` may have `sets`, `saves` and `opens`, in that order. Routes use only
  what's in the map, so include Back and Close buttons.
- One that throws away unsaved changes says `discards`, where `saves` would go. With `sets` or
  `saves`, that's a mistake. A button labeled exactly `Cancel`, with neither, discards without
  saying so, and **no other label does.** A route uses such a control only while no change is
  unsaved.
- Any control or option may end with `when a is on and b is dark`. It's visible only then.
- On a screen with a control that `saves`, a route saves its changes before it leaves or ends. In
  a dialog it may wait longer, as below.
- Describe an open menu, a tab or a panel that closes by itself as a screen of its own.

Use `in` wherever one screen's button saves another's changes, as in a wizard, or tabs that share
one OK. **A wizard that's mapped without `in` loses its Finish:** the steps end at the last setting,
with no warning.

    screen "Folders" in "Sync wizard"                         # `in` goes after any `for admins`
      checkbox "Sync calendar" sets calendar
      button "Next" opens "Schedule"

    screen "Schedule" in "Sync wizard"
      button "Back" opens "Folders"
      button "Finish" saves opens "Inbox"

- The screens of a map that give the same name after `in` make one dialog. That name needn't be a
  screen's, and is never in an article.
- A control that `saves`, on any screen of a dialog, saves the changes on all of them. A dialog with
  no such control is a mistake.
- A route may move among a dialog's screens with changes unsaved, and they reveal controls as usual.
  It saves before it ends, before it opens any other screen, and before a control that discards.

For a dialog inside another, whose changes last only if the outer OK follows, put both `in` one
dialog, and **give `saves` to the outer OK alone.** If the inner one had it, the steps would end
there.

    screen "Options" in "Options"
      button "Advanced" opens "Advanced"
      button "Cancel" opens "Inbox"
      button "OK" saves opens "Inbox"

    screen "Advanced" in "Options"
      checkbox "Use TLS" sets tls
      button "OK" opens "Options"                             # keeps the change for the outer OK
      button "Cancel" opens "Options"
      button "Abandon" discards opens "Options"

## Tasks

    task out-of-office "Tell your contacts that you're away"   # saved as out-of-office.md
      intro "An opening paragraph, in Markdown."
      leave auto_reply on
      leave contacts_only on

    task audit-log "Turn on the audit log" for admins          # may use administrators' screens
      leave audit on
      skip "Postbox 2024"                                      # give no steps, and don't complain

An intro is copied into the article, so it may have links, bold text and short code. It can't hold a
`<`, three backticks in a row or three tildes in a row, since those could hide the steps. Write
`&lt;` for a less-than sign.

If a route has to change some other setting to reveal a control, you get a note. To have it put
back, add a `leave` line for it, and an `assume` line to any version that lacks that setting.

A route has the fewest changes to other settings, and then the fewest steps, **up to 12 settings and
48 switches in all, counting those that reveal controls.** That was measured on drawn trees of up to
100 screens with Back buttons, where each switch is beside the one that it reveals. With 300 screens
it's 10 settings and 40 switches, and where switches reveal controls on other screens it's 14
switches in all. Other maps can do worse.

| Screens | Settings | Switches in all | The map | Routes worse than the best |
|-|-|-|-|-|
| 25 or 100 | 12 | 48 | a tree | 0 of 100 each |
| 300 | 10 | 40 | a tree | 0 of 100 |
| 25 | 7 | 14 to 18 | with dialogs, shortcuts, second controls or switches on other screens | 0 of 100 each |
| 25 | 7 | 16 | with second controls, and on every screen a shortcut that changes a setting | 23 of 100 |
| 25 | 6 | 18 | with switches on other screens | 5 of 40 |
| 25 | 20 | 40 | a tree | 40 of 100 |
| 300 | 12 | 48 | a tree | 94 of 100 |

Once a task has more than about a dozen switches, it gets a greedy search, and then a second search
looks for a better route. Even if that gives up, the route needs each other setting that it changes:
no route does the task while changing only the rest of them, or fewer. That comes first, so it may
change one setting three times in place of two settings once each.

**The limit on sparing settings.** That takes one more search for each such setting. A search gives
up after 1,000 million units of work, which takes a few seconds and covers about 5 million partial
routes at most. If one does, the route in hand stands, with its note, and the remaining settings are
still tried. That can happen on a map that's built like a puzzle, or on one with hundreds of screens
whose Back buttons change settings or wait for boxes, where a task of 100 settings can take a
minute. So can one of 50, where some OK buttons wait for a password.

## Text boxes
See the task `mail-account` in example/.

    screen "Account"
      box "Server" sets server
      box "Password" sets password asks "your password"
      button "Connect" saves when password is filled

A box has to be visible, and its change saved, just as for a switch. To `when` and `assume`, its
setting is `filled` or `empty`, and typing anything makes it filled. It's a mistake to test or
assume any other value, or to have another kind of control in that map set it. A route types in just
one of the boxes that share a setting, so **give "Password" and "Confirm password" a setting each.**

| A task's line | Its step |
|-|-|
| `leave server "imap.example.org"` | ``In the **Server** box, type `imap.example.org`.`` |
| `ask mobile "your mobile number"` | `In the **Mobile** box, type your mobile number.` |
| `leave proxy empty` | `Delete any text in the **Proxy** box.` |

- **Exact text is published in the article, so it mustn't be a secret.** Use `ask` for a password.
- Exact text is shown as code, character for character, with `""` for a quote. It's never tidied as
  a label is, so two spaces in a row, one at either end or a hidden character is a mistake. That
  means any of Unicode's default ignorable characters, with one exception.
- Persian and emoji need U+200C, U+200D and U+FE0F, so each is kept directly after a character that
  isn't ASCII. **There it can still be hidden,** as after the `é` of `café`. Emoji that need any
  other, or need one after ASCII, are refused, such as Scotland's flag and the keycap digits.
- An `ask` line counts as a `leave` line, and its words are plain text.
- Only typing meets the first two lines, even if the box is assumed to be filled, so a version with
  no such box has no steps. `empty` is an ordinary value, which an `assume` line or a list can meet.
- A route gives a listed box only what the task says. It types in an unlisted box only if that has
  `asks`, which is a change to another setting, and it never empties one. If only that stops a
  route, you're told the setting of a box that's in the way.
- An article whose steps type tells readers to delete what's in a box first.

## Saying where a control is
If a control is hard to find, put a `where` line directly after it, as example/postbox-2022.map does.

    button "Settings" opens "General"
      where "At the top right"
    list "Theme" sets theme
      where "Under **Advanced**"          # before the options, and it goes with each of them
      option "Dark" means dark

Those steps become `At the top right, click **Settings**.` and
`Under **Advanced**, in the **Theme** list, choose **Dark**.`

- Any button, menu, tab, switch, checkbox, list or box may have one. Blank lines and comments may
  come between. After any other line, including an `option` or another `where`, it's a mistake.
- The text is Markdown, and is tidied and refused just as an intro is. So it may have bold text, a
  link, a picture or short code. Write `\+` or `\>` to begin with such a sign, and `\\` to end with
  a backslash.
- If it has a stray backtick or an unfinished link, and the rest of the step could close that, a
  backslash is added. Readers then see the mark itself, and the step is unharmed.
- It never changes the route, and can't tell apart two controls that would get the same words.
- Versions share a step only if they give its control the same text, or none.

## Traps for authors
Each of these can hurt a reader, and gives exit 0 with no note. So do a wizard without `in` and two
boxes that share a setting, as above.
- **Listing a protection can get it turned off.** A route may change a listed setting freely on the
  way. With `leave firewall on`, it may turn the firewall off to reveal a control and then on again,
  just to save a step, and a reader who stops partway has no firewall. If the map assumes that it's
  on, leave that line out, and turning it off counts as a change to another setting.
- **Leave out a button that changes several settings,** such as "Restore defaults". A map can give
  it only one `sets`, so it may be chosen over a harmless switch, and undo earlier steps.
- **Two lists on a screen may have the same label,** if their options differ, and their steps then
  name the same list. Give each a `where` line.
- **A `where` text that begins like a list or a heading reshapes its step.** Write `2\. Server` and
  `\# of copies`, or the first becomes a nested item, and the second a heading without its `#`.

## Known limits
Both of these are rare, and the steps still do the task.
- Two settings on a screen can stay out of the task's order, at no gain, where a control waits for a
  setting on another screen and several steps would have to move at once.
- Where a long task's route makes one setting several times, putting it in order can leave a step
  that changes nothing, and two settings out of order. Take `when b is off` on one switch and
  `when b is on` on another: the route may turn `b` on, and later turn it on again.

## How far to trust it
All of this is about the application as the maps describe it. The proofs start once the files have
been read.

**Checked on every route, by a check that's proved right.** For a reader who takes every step,
whatever their settings were, provided that they fit the map's `assume` lines:
- Each step's control is on the screen that they're looking at, and is visible.
- A route for ordinary staff never starts on, passes through or ends on an administrator's screen.
- The task's settings end up as listed, and whatever it gives to type is typed.
- A listed box gets only what the task says. An unlisted box is never emptied, and gets only the
  words that it `asks` for.
- A change in a dialog is saved by a control of that dialog, before the reader leaves it or the
  steps end. Any other change is saved if its own screen has a control that `saves`. Finding which
  screens have one is only tested.
- No control that discards is used while a change is unsaved. Finding which controls discard,
  including Cancel buttons, and refusing one that also `saves`, is only tested.

A route that failed this check would stop the program before its article was written.

**Proved of the article's text,** for a reader who knows only their version's name:
- They're told just one of three things: that the steps are for them, that there's nothing to do, or
  that there are no steps. It's the last only if the task skips their version or no route was found.
- Following the numbered list gives them their own version's checked route, word for word and in
  order. Just one passage in each branch names them, and the numbers and indents are right.
- A step has its control's label in bold, and any option's, just as the map gives them.
- A step that types ends with what to type and a full stop. Exact text is shown as code, character
  for character. The words of an `ask` or `asks` are shown as plain text.
- If a control has a `where` text, its step is that text, a comma, and the usual words with a small
  first letter. No other step has one. The text is copied as it is, except that backslashes may
  differ if it has a backtick or a square bracket.
- The sentences on where to start give each version just one screen. That this is the map's first
  screen, and that the sentences get into the article, is only tested.

A step's verb, such as "Turn on" rather than "Turn off", is only tested. These proofs also leave out
the title, the intro and the line for administrators. An intro or a `where` text is your own
Markdown, so it could contradict the steps, and it's only tested that it can't hide or garble them.
The proofs use our own account of Markdown, which no test compares with a real renderer.

**Also proved.**
- You get a note for every other setting that an article's steps leave changed, and a reason for
  each version that has no route and isn't skipped. If that reason is that no control makes a
  setting, or that there's no box to type in, it's true. Wording and printing these is only tested.
  They aren't in the article.
- `show` prints no article but the one asked for.
- A `write` that finishes has sent every task's article to be saved, unaltered. That it then gets
  into the right file is only tested.
- `write` lists an article that it finds new or changed before it saves it. Reading the old article
  to compare it is only tested.
- `show` and a dry run change no file.

**Only tested, against a model that tries everything.** It draws small maps with every kind of
control, with and without dialogs, controls that discard, boxes and `where` lines, and sets of
versions that are unrelated or near copies, and follows the articles' text.
- The files are read rightly, including which control a `where` line belongs to, and a step's verb,
  such as "Turn on", is the right one.
- Adding `where` lines changes neither a route nor the reason for having none. That includes maps
  whose screens share most of their controls.
- A route is found when there is one, and it's the best, within the limits under "Tasks". Tasks of
  that size are compared with a formula for the best route in a tree. A longer task's route still
  needs each other setting that it changes.
- A reader who leaves out a switch, checkbox or list that's already right still does the task.
- The other reasons for having no route are true, and a box that's named is in the way.
- Settings on one screen are made in the task's order. In a tree of screens whose controls wait only
  for their neighbors, that's compared with every order of the route's steps, and in other maps,
  with every move of one setting's step. It falls short in the two known limits above.

**Only tested, on a fixed sample.** A longer task may keep the greedy search's route, which may not
be the best. The tests of that search fail if these figures grow, but other maps can do worse: trees
like these have reached 1.38 times the best, and a task that puts back 30 other settings 1.62 times.

| Maps | Length of all routes | Worst route | Avoidable changes to other settings |
|-|-|-|-|
| 500 trees of 25 screens, with tasks of 12 settings | 1.09 times the best | 1.28 times | none, tested on other such trees |
| 1,000 small tangled maps, without dialogs or boxes | 1.03 times the best | 2.34 times | 4 in all |

Changes are counted in steps there, and against the best route, which may change different settings.

**Only tested, in other ways.** That a faulty map is refused, such as one in which two controls on a
screen would get the same words, or a dialog that nothing saves. That no intro, title, label or
`where` text can begin HTML or a code fence. That exact text gets from its file to the article
unchanged, or is refused, and that nothing earlier in its step leaves a span of code open. That no
code or link runs on from a `where` text into its step, by our own account of CommonMark. That
versions which agree are merged. The exit codes, and that a crash leaves each article whole.
