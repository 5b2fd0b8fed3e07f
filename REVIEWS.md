# Reviews

## 2027-01-08, at c3e2a30

### Bugs, worst first
**1. Adding a `where` line can change the route.** Run `show` on this map and task:

    version "V"
    screen "Inbox"
      button "Work offline" sets online to off opens "Inbox"
        where "At the top right"
      button "Settings" opens "Settings"
      switch "Sounds" sets sounds
    screen "Settings"
      button "Work offline" sets online to off opens "Inbox"
      switch "Sounds" sets sounds
      switch "Sync" sets sync

    task t "Fly"
      leave online off
      leave sync off
      leave sounds off

- Right: **Work offline**, **Settings**, **Sync**, **Sounds**, which is the route without the `where`
  line. The ticket's "Must hold", rule 10 in NOTES.md and README.md all say that it never changes.
- It gave: **Settings**, **Sync**, **Work offline**, **Sounds**. That's another order, with the other
  screen's **Work offline** and **Sounds**, and no step says "At the top right". Both routes do the
  task. It happened in 14 of 400,000 drawn tasks, on maps that repeat controls on several screens.

**2. Exact text with a hidden character is published.** With `box "B" sets b`, give the task
`leave b "imap.example.org"`, with U+200C (a zero-width non-joiner) after `imap`.

- Right: exit 2, with the file and line, as for U+200B. README.md says that "a hidden character is a
  mistake". A reader who copies the text gets a wrong server name that looks right.
- It gave: exit 0 and no warning, with the character in the article's code. So do U+200D, U+2061,
  U+2063, U+206A, U+034F, U+180E, U+FE0F, U+3164 and U+E0041. (Persian and emoji need some of these,
  but between ASCII characters none of them shows.)
- Likewise, one screen may have `switch "X"` and a second switch whose label is `X` and one of those
  characters, though no reader could tell their steps apart.

### For the owner to decide
These aren't counted as bugs, but each could hurt a reader or an author. All were seen.

- **A dialog inside another loses its change, with no warning.** Say that Options opens Advanced,
  whose OK lasts only if Options' OK follows. If both OKs have `saves`, the steps end at Advanced's
  OK. If both screens are `in` one dialog and only the outer OK saves, a map can't say that Cancel
  discards. With `button "OK" opens "Options"` and `button "Cancel" opens "Options"`, the article says
  "Select the **Use TLS** checkbox. Click **Cancel**. Click **OK**." Should a map be able to say so,
  or README.md tell authors to leave such a Cancel out?
- **Two traps that README.md names still give exit 0 and no warning.** A wizard without `in` stops
  before Finish. "Password" and "Confirm password" with one setting get just one step, for "Confirm
  password". Should the author get a note?
- **A `where` text that begins like a list or a heading reshapes its step.** `where "2. Server"`, for a
  form's numbered section, becomes a nested item 2. `where "# of copies"` makes the step a heading,
  and loses the `#`. README.md names only `+` and `>`. Should these be escaped for the author?
- **The search's limit comes a little sooner than README.md suggests.** Of 800 drawn trees, two with
  300 screens and about 50 settings took 60 and 71 s. Their Back buttons were plain, but a tenth of
  the screens had an OK that waits for a password. Without those boxes they took 0.1 s. On one such
  tree, with no boxes or shortcuts but long chains of `when`, the search gave up on a task of 9
  settings that has a route of 244 steps. It said so.
- **If the first screen is `for admins`,** staff are told that there are no steps even where the `assume`
  lines already meet the task. NOTES.md says that they're told there's nothing to do.

### Tried, with nothing else found
- 400,000 tasks on 20,000 small drawn maps, with dialogs, boxes, assumptions and administrators'
  screens, each with and without `where`. A separate search followed the articles' text. Every route
  worked and cost the least, every "no steps" was true, and each `where` text was on the right step.
- 72 large forms, wizards, tabs, chains and dead ends, of up to 200 settings: 2.1 s at worst. The 800
  trees above had no panic, and a separate search confirmed the 13 refusals that I checked.
- 6,000 steps with stray marks in the `where` text, the label and the exact text, through rustdoc's
  Markdown renderer. The label and the exact text always came out whole.
- A byte-order mark, CR LF, UTF-16, an example map cut short at every byte, a pipe for a map, linked
  folders and articles, writing into the maps' folder, a full standard output, and six runs at once.

## 2027-01-08, a second review, at 355d360
The code hasn't changed since the review above, so its findings stand.

### One minor bug
**A task of five to eight settings, on a small map, can get a longer route than README.md promises.**
Run `show` on this map, with a task of seven lines, from `leave c1 on` to `leave c7 on`:

    version "V"
    screen "Home"
      button "Settings" opens "Settings"
      switch "A2" sets a2
      switch "B2" sets b2 when a2 is on
      switch "C2" sets c2 when b2 is on
      # Repeat those three switches for 3, 4, 5, 6 and 7.
    screen "Settings"
      button "Back" opens "Home"
      button "Advanced" opens "Advanced"
    screen "Advanced"
      button "Back" opens "Settings"
      switch "A1" sets a1
      switch "B1" sets b1 when a1 is on
      switch "C1" sets c1 when b1 is on

- Right: 23 steps, with Home's switches first. README.md promises the fewest steps unless a task has
  "more than about a dozen settings, or fewer on a map with hundreds of screens". This one lists
  seven, on three screens.
- It gave: 25 steps, which go to Advanced first and click **Back** twice. They do the task.
- It's common where switches reveal the task's controls. On drawn trees of 25 screens, with seven
  settings behind one switch each, 22 of 24 routes were too long, at worst 41 steps for 30. It also
  happened with eight such settings on 6 screens, and with five behind three switches each on 12.

### For the owner to decide
These aren't counted as bugs, since they break no stated rule. All were seen, with exit 0 and no note.

- **Listing a protection in a task can be what gets it turned off.** Say that **Sharing** shows on the
  first screen `when firewall is off`, and always on a screen three clicks away, and that the map has
  `assume firewall is on`. For `leave sharing on`, the route takes the three clicks. Add
  `leave firewall on`, and it's "Turn off **Firewall**. Turn on **Sharing**. Turn on **Firewall**."
  That saves one step, and a reader who stops partway has no firewall. Should a step against the
  task's own line be avoided, or noted, as a change to another setting is?
- **A `#` inside a value starts a comment, so the article can name the wrong option.** With
  `option "Tray 1" means tray#1` and `option "Tray 2" means tray#2`, `leave tray tray#2` gives
  "choose **Tray 1**". Likewise `c#` gets **C**, and a `when` after such a value is lost, so a step can
  name a hidden option. Other stray signs in a name are refused. Should a `#` that touches one be?
- **A button that resets many settings can be chosen over a harmless switch.** A map can give a button
  only one `sets`. With `switch "Sounds" sets a` and `button "Restore defaults" sets a to off`, a task
  got "Turn on **Sync**. Click **Restore defaults**." In the real application, that would undo the
  first step. Should README.md tell authors to leave such buttons out?
- **Two lists on a screen may have the same label,** if their options differ. The steps then say "In
  the **Mode** list" for both, though two such boxes are refused.

### Tried, with nothing else found
- 5,000 articles for two to seven versions that were near copies, with names such as `A and B`, `1.`
  and `<b>`, through rustdoc's Markdown renderer. In the HTML's nested lists, each version read just
  the route that it gets by itself, and versions with equal routes always shared their passages.
- 12,000 long tasks, of 16 to 18 settings, on small tangled maps with dialogs, boxes and
  administrators' screens, against a separate search. All 4,313 routes worked and needed each other
  setting that they changed, and every "no steps" was true. 119 had a step that could simply be left
  out, such as a second Save, which README.md allows. Shuffling 3,000 maps' lines changed no article.
- 62 shaped tasks of up to 100 settings: a lock to put back, an account picker, one-way wizards and
  forks with no way back. Every route was the shortest, and none took over 0.1 s.
- Whole folders, with 200 screens and 1,000 switches in each map. 10 versions took 13 s for 500 tasks
  of three settings, and 71 s for 100 tasks of eight. 1,000 versions with 5 tasks took 16 s and
  0.9 GB, and 2 versions with 20,000 tasks took 36 s.
- Empty and odd arguments, task ids that are very long or begin with `-`, file names that aren't
  UTF-8, an article's permissions, curly quotes, and unusual line breaks inside a comment.
