# helpmaps

When a vendor moves a menu, a service desk has dozens of help articles to fix. With helpmaps, you
describe the screens of each version of an application once, in a *map*, and list each *task* by the
settings that it must leave behind. The program finds a short route through each version, and writes
one click-by-click article in Markdown for each task, which branches where the versions differ.
After the next move, you mend the map and run it again.

## A first article
Make a folder named tmp/desk, and save this map in it as 2024.map.

```
version "Postbox 2024"
screen "Inbox"
  menu "Tools" opens "Options"
screen "Options"
  switch "Play sounds" sets sounds
  button "Save" saves
```

The next version has a button in place of that menu. Save its map as 2026.map.

```
version "Postbox 2026"
screen "Inbox"
  button "Settings" opens "Settings"
screen "Settings"
  switch "Play sounds" sets sounds
  button "Save" saves
```

Save this task beside them, as desk.tasks.

```
task quiet "Turn off sounds"
  leave sounds off
```

Build the program, and ask it for the task's article.

```
stet build
tmp/main show tmp/desk quiet
```

It prints this.

```
# Turn off sounds

These steps are for **Postbox 2024** and **Postbox 2026**.

Start on the **Inbox** screen. If a switch, checkbox or list is already as a step says, leave it and go on.

1. Follow the steps for your version.
   - In **Postbox 2024**:
     1. Open the **Tools** menu.
   - In **Postbox 2026**:
     1. Click **Settings**.
2. Turn off **Play sounds**.
3. Click **Save**.
```

To save every task's article, run `tmp/main write tmp/desk tmp/articles`. That lists the ones that
are new or changed, and with `-n` it only lists them. The folder example/ has a larger sample.

The program exits with 0 if all is well. It exits with 1 if some version has no steps for a task,
and then it says why and still writes the articles. It exits with 2 for a mistake in the input, when
it writes nothing, and with 3 if it couldn't write.

The next sections give the formats, and then the [traps for authors](#traps-for-authors). The last
two say [what is proved and what is only tested](#what-is-proved-and-what-is-only-tested), and give
the [limits of the search](#limits-of-the-search).

## Maps
A folder holds one `.map` file for each version, and one or more `.tasks` files, all in UTF-8.
Indenting is optional. A `#` starts a comment at the start of a line, or after a blank or a closing
quote. Directly after a word, as in `tray#2`, it's a mistake. Labels go in double quotes, with `""`
for a quote inside one. Settings, values and task ids are names that you make up, from a-z, 0-9, `-`
and `_`. Give a setting the same name in every version, whatever its control is called there.

    version "Postbox 2024"
    assume tips is on                     # true at the start for every reader

    screen "Inbox"                        # readers start on the first screen
      button "Settings" opens "Settings"
      button "Admin center" opens "Admin center"

    screen "Settings"
      switch "Automatic replies" sets auto_reply              # to on or off
      checkbox "Only to my contacts" sets contacts_only when auto_reply is on
      checkbox "Hide previews" sets previews to off otherwise on
      list "Theme" sets theme
        option "Light" means light
        option "Dark" means dark
      button "Stop tips" sets tips to off when tips is on
      button "OK" saves opens "Inbox"

    screen "Admin center" for admins
      switch "Audit log" sets audit

- A `button`, `menu` or `tab` may have `sets`, `saves` and `opens`, in that order. Routes use only
  what's in the map, so include Back and Close buttons.
- One that throws away unsaved changes says `discards`, where `saves` would go. With `sets` or
  `saves`, that's a mistake. A button labeled exactly `Cancel`, with neither, discards without
  saying so, and **no other label does.** A route uses such a control only while no change is
  unsaved.
- Any control or option may end with `when a is on and b is dark`. It's visible only then.
- On a screen with a control that `saves`, a route saves its changes before it leaves or ends. In
  a dialog it may wait longer, as below.
- Describe an open menu, a tab or a panel that closes by itself as a screen of its own.

Use `in` wherever one screen's button saves another's changes, as in a wizard, or tabs that share
one OK. **A wizard that's mapped without `in` loses its Finish:** the steps end at the last setting,
with no warning.

    screen "Folders" in "Sync wizard"                         # `in` goes after any `for admins`
      checkbox "Sync calendar" sets calendar
      button "Next" opens "Schedule"

    screen "Schedule" in "Sync wizard"
      button "Back" opens "Folders"
      button "Finish" saves opens "Inbox"

- The screens of a map that give the same name after `in` make one dialog. That name needn't be a
  screen's, and is never in an article.
- A control that `saves`, on any screen of a dialog, saves the changes on all of them. A dialog with
  no such control is a mistake.
- A route may move among a dialog's screens with changes unsaved, and they reveal controls as usual.
  It saves before it ends, before it opens any other screen, and before a control that discards.

For a dialog inside another, whose changes last only if the outer OK follows, put both `in` one
dialog, and **give `saves` to the outer OK alone.** If the inner one had it, the steps would end
there.

    screen "Options" in "Options"
      button "Advanced" opens "Advanced"
      button "Cancel" opens "Inbox"
      button "OK" saves opens "Inbox"

    screen "Advanced" in "Options"
      checkbox "Use TLS" sets tls
      button "OK" opens "Options"                             # keeps the change for the outer OK
      button "Cancel" opens "Options"
      button "Abandon" discards opens "Options"

## Tasks
A task gives the id and title of its article, and has a `leave` line for each setting that it must
leave behind.

    task out-of-office "Tell your contacts that you're away"   # saved as out-of-office.md
      intro "An opening paragraph, in Markdown."
      leave auto_reply on
      leave contacts_only on

    task audit-log "Turn on the audit log" for admins          # may use administrators' screens
      leave audit on
      skip "Postbox 2024"                                      # give no steps, and don't complain

An intro is copied into the article, so it may have links, bold text and short code. It can't hold a
`<`, three backticks in a row or three tildes in a row, since those could hide the steps. Write
`&lt;` for a less-than sign.

A route relies on no setting that it hasn't made itself, unless the map assumes it. If it has to
change some other setting to reveal a control, you get a note, which isn't in the article. The route
doesn't put that setting back, since it can't know what the reader had. To have it put back, add a
`leave` line for it, and an `assume` line to any version that lacks that setting.

## Text boxes
See the task `mail-account` in example/.

    screen "Account"
      box "Server" sets server
      box "Password" sets password asks "your password"
      button "Connect" saves when password is filled

A box has to be visible, and its change saved, just as for a switch. To `when` and `assume`, its
setting is `filled` or `empty`, and typing anything makes it filled. It's a mistake to test or
assume any other value, or to have another kind of control in that map set it. A route types in just
one of the boxes that share a setting, so **give "Password" and "Confirm password" a setting each.**

| A task's line | Its step |
|-|-|
| `leave server "imap.example.org"` | ``In the **Server** box, type `imap.example.org`.`` |
| `ask mobile "your mobile number"` | `In the **Mobile** box, type your mobile number.` |
| `leave proxy empty` | `Delete any text in the **Proxy** box.` |

- **Exact text is published in the article, so it mustn't be a secret.** Use `ask` for a password.
- Exact text is shown as code, character for character, with `""` for a quote. It's never tidied as
  a label is, so two spaces in a row, one at either end or a hidden character is a mistake. That
  means any of Unicode's default ignorable characters, with one exception.
- Persian and emoji need U+200C, U+200D and U+FE0F, so each is kept directly after a character that
  isn't ASCII. **There it can still be hidden,** as after the `é` of `café`. Emoji that need any
  other, or need one after ASCII, are refused, such as Scotland's flag and the keycap digits.
- An `ask` line counts as a `leave` line, and its words are plain text.
- Only typing meets the first two lines, even if the box is assumed to be filled, so a version with
  no such box has no steps. `empty` is an ordinary value, which an `assume` line or a list can meet.
- A route gives a listed box only what the task says. It types in an unlisted box only if that has
  `asks`, which is a change to another setting, and it never empties one. If only that stops a
  route, you're told the setting of a box that's in the way.
- An article whose steps type tells readers to delete what's in a box first.

## Saying where a control is
If a control is hard to find, put a `where` line directly after it, as example/postbox-2022.map
does.

    button "Settings" opens "General"
      where "At the top right"
    list "Theme" sets theme
      where "Under **Advanced**"          # before the options, and it goes with each of them
      option "Dark" means dark

Those steps become `At the top right, click **Settings**.` and
`Under **Advanced**, in the **Theme** list, choose **Dark**.`

- Any button, menu, tab, switch, checkbox, list or box may have one. Blank lines and comments may
  come between. After any other line, including an `option` or another `where`, it's a mistake.
- The text is Markdown, and is tidied and refused just as an intro is. So it may have bold text, a
  link, a picture or short code. Write `\+` or `\>` to begin with such a sign, and `\\` to end with
  a backslash.
- If it has a stray backtick or an unfinished link, and the rest of the step could close that, a
  backslash is added. Readers then see the mark itself, and the step is unharmed.
- It never changes the route, and can't tell apart two controls that would get the same words.
- Versions share a step only if they give its control the same text, or none.

## Traps for authors
Each of these can hurt a reader, and gives exit 0 with no note. So do a wizard without `in` and two
boxes that share a setting, as above.
- **Listing a protection can get it turned off.** A route may change a listed setting freely on the
  way. With `leave firewall on`, it may turn the firewall off to reveal a control and then on again,
  just to save a step, and a reader who stops partway has no firewall. If the map assumes that it's
  on, leave that line out, and turning it off counts as a change to another setting.
- **Leave out a button that changes several settings,** such as "Restore defaults". A map can give
  it only one `sets`, so it may be chosen over a harmless switch, and undo earlier steps.
- **Two lists on a screen may have the same label,** if their options differ, and their steps then
  name the same list. Give each a `where` line.
- **A `where` text that begins like a list or a heading reshapes its step.** Write `2\. Server` and
  `\# of copies`, or the first becomes a nested item, and the second a heading without its `#`.

## What is proved and what is only tested
All of this is about the application as the maps describe it. The proofs start once the files have
been read.

**Every route is checked, and the check is proved right.** A route that failed it would stop the
program before its article was written. For a reader who takes every step, and whose settings fit
the map's `assume` lines:
- Each step's control is visible, and ordinary staff are never on an administrator's screen.
- The task's settings end up as listed, and its texts are typed. A listed box gets nothing else. An
  unlisted box gets only what it `asks` for, and is never emptied.
- A change in a dialog, or on a screen with a control that `saves`, is saved before the reader
  leaves there, uses a control that discards or runs out of steps. Finding which screens save and
  which controls discard is only tested.

**These things are proved** of the article and the commands.
- A reader is told just one of three things: that the steps are for their version, that there's
  nothing to do, or that there are no steps. It's the last only if the task skips their version or
  no route was found.
- Following the numbered list gives them their version's checked route, word for word and in order.
- A step shows its labels, and what to type, just as they were read. It begins with its control's
  `where` text if there is one, though its backslashes may differ if it has a backtick or a square
  bracket.
- You get a note for each other setting that the steps leave changed, and a reason for each version
  that has no route and isn't skipped. A reason that says a control or a box is missing is true.
  Wording and printing these is only tested.
- `show` prints only the article asked for, and neither it nor a dry run changes a file. A `write`
  that finishes has sent every article to be saved, unaltered, and first listed each that it found
  new or changed. Reading the old file, and saving to the right one, is only tested.

The proofs use our own account of Markdown, which no test compares with a real renderer. They leave
out the title, the intro and the line for administrators. An intro or a `where` text is your own
Markdown, so it could contradict the steps.

**The rest is only tested.** Tests draw small maps with every kind of control, and follow the
articles in a model that tries everything. That checks these things.
- The files are read rightly, and an article has the right first screen and the right verbs, such as
  "Turn on" rather than "Turn off".
- A route is found when there is one. Within the limits below, it's the best, needs each other
  setting that it changes, and makes a screen's settings in the task's order.
- A reader who leaves out a switch, checkbox or list that's already right still does the task.
- The other reasons for having no route are true, and `where` lines change no route or reason.

Other tests check that faulty files are refused, that exact text arrives unchanged or is refused,
and that versions which agree are merged. They check that no intro, title, label or `where` text can
begin HTML or a code fence, and that no code or link runs on from a `where` text into its step. They
also check the exit codes, and that a crash leaves each article whole.

## Limits of the search
The best route has the fewest changes to other settings, and then the fewest steps. An exact search
finds it for a short task. Once a task has more than about a dozen switches, a greedy search finds a
route, and then a guided search looks for a better one.

**A task gets the best route up to 12 settings and 48 switches in all, counting those that reveal
controls.** That was measured on drawn trees of up to 100 screens with Back buttons, where each
switch is beside the one that it reveals, and the tests compare such trees with a formula. With 300
screens it's 10 settings and 40 switches, and where switches reveal controls on other screens it's
14 switches in all. Other maps can do worse.

| Screens | Settings | Switches in all | The map | Routes worse than the best |
|-|-|-|-|-|
| 25 or 100 | 12 | 48 | a tree | 0 of 100 each |
| 300 | 10 | 40 | a tree | 0 of 100 |
| 25 | 7 | 14 to 18 | with dialogs, shortcuts, second controls or switches on other screens | 0 of 100 each |
| 25 | 7 | 16 | with second controls, and on every screen a shortcut that changes a setting | 23 of 100 |
| 25 | 6 | 18 | with switches on other screens | 5 of 40 |
| 25 | 20 | 40 | a tree | 40 of 100 |
| 300 | 12 | 48 | a tree | 94 of 100 |

**A longer task may keep the greedy route.** The tests of that search use a fixed sample, and fail
if these figures grow. Other maps can do worse: trees like these have reached 1.38 times the best,
and a task that puts back 30 other settings 1.62 times.

| Maps | Length of all routes | Worst route | Avoidable changes to other settings |
|-|-|-|-|
| 500 trees of 25 screens, with tasks of 12 settings | 1.09 times the best | 1.28 times | none, tested on other such trees |
| 1,000 small tangled maps, without dialogs or boxes | 1.03 times the best | 2.34 times | 4 in all |

Changes are counted in steps there, and against the best route, which may change different settings.

**Sparing other settings has a limit too.** A long task's route needs each other setting that it
changes, which means that no route does the task while changing only the rest of them, or fewer.
That comes first, so it may change one setting three times in place of two settings once each.

Making sure of that takes one more greedy search for each such setting. A search gives up after
1,000 million units of work, which takes a few seconds and covers about 5 million partial routes at
most. If one does, the route in hand stands, with its note, and the remaining settings are still
tried. That can happen on a map that's built like a puzzle, or on one with hundreds of screens whose
Back buttons change settings or wait for boxes, where a task of 100 settings can take a minute. So
can one of 50, where some OK buttons wait for a password.

**Settings can be out of the task's order in two cases.** Both are rare, and the steps still do the
task.
- Two settings on a screen can stay out of the task's order, at no gain, where a control waits for a
  setting on another screen and several steps would have to move at once.
- Where a long task's route makes one setting several times, putting it in order can leave a step
  that changes nothing, and two settings out of order. Take `when b is off` on one switch and
  `when b is on` on another: the route may turn `b` on, and later turn it on again.
