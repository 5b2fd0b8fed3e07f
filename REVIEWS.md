# Reviews

## 2027-01-08, at c3e2a30

### Bugs, worst first
**1. Adding a `where` line can change the route.** Run `show` on this map and task:

    version "V"
    screen "Inbox"
      button "Work offline" sets online to off opens "Inbox"
        where "At the top right"
      button "Settings" opens "Settings"
      switch "Sounds" sets sounds
    screen "Settings"
      button "Work offline" sets online to off opens "Inbox"
      switch "Sounds" sets sounds
      switch "Sync" sets sync

    task t "Fly"
      leave online off
      leave sync off
      leave sounds off

- Right: **Work offline**, **Settings**, **Sync**, **Sounds**, which is the route without the `where`
  line. The ticket's "Must hold", rule 10 in NOTES.md and README.md all say that it never changes.
- It gave: **Settings**, **Sync**, **Work offline**, **Sounds**. That's another order, with the other
  screen's **Work offline** and **Sounds**, and no step says "At the top right". Both routes do the
  task. It happened in 14 of 400,000 drawn tasks, on maps that repeat controls on several screens.

**2. Exact text with a hidden character is published.** With `box "B" sets b`, give the task
`leave b "imap.example.org"`, with U+200C (a zero-width non-joiner) after `imap`.

- Right: exit 2, with the file and line, as for U+200B. README.md says that "a hidden character is a
  mistake". A reader who copies the text gets a wrong server name that looks right.
- It gave: exit 0 and no warning, with the character in the article's code. So do U+200D, U+2061,
  U+2063, U+206A, U+034F, U+180E, U+FE0F, U+3164 and U+E0041. (Persian and emoji need some of these,
  but between ASCII characters none of them shows.)
- Likewise, one screen may have `switch "X"` and a second switch whose label is `X` and one of those
  characters, though no reader could tell their steps apart.

### For the owner to decide
These aren't counted as bugs, but each could hurt a reader or an author. All were seen.

- **A dialog inside another loses its change, with no warning.** Say that Options opens Advanced,
  whose OK lasts only if Options' OK follows. If both OKs have `saves`, the steps end at Advanced's
  OK. If both screens are `in` one dialog and only the outer OK saves, a map can't say that Cancel
  discards. With `button "OK" opens "Options"` and `button "Cancel" opens "Options"`, the article says
  "Select the **Use TLS** checkbox. Click **Cancel**. Click **OK**." Should a map be able to say so,
  or README.md tell authors to leave such a Cancel out?
- **Two traps that README.md names still give exit 0 and no warning.** A wizard without `in` stops
  before Finish. "Password" and "Confirm password" with one setting get just one step, for "Confirm
  password". Should the author get a note?
- **A `where` text that begins like a list or a heading reshapes its step.** `where "2. Server"`, for a
  form's numbered section, becomes a nested item 2. `where "# of copies"` makes the step a heading,
  and loses the `#`. README.md names only `+` and `>`. Should these be escaped for the author?
- **The search's limit comes a little sooner than README.md suggests.** Of 800 drawn trees, two with
  300 screens and about 50 settings took 60 and 71 s. Their Back buttons were plain, but a tenth of
  the screens had an OK that waits for a password. Without those boxes they took 0.1 s. On one such
  tree, with no boxes or shortcuts but long chains of `when`, the search gave up on a task of 9
  settings that has a route of 244 steps. It said so.
- **If the first screen is `for admins`,** staff are told that there are no steps even where the `assume`
  lines already meet the task. NOTES.md says that they're told there's nothing to do.

### Tried, with nothing else found
- 400,000 tasks on 20,000 small drawn maps, with dialogs, boxes, assumptions and administrators'
  screens, each with and without `where`. A separate search followed the articles' text. Every route
  worked and cost the least, every "no steps" was true, and each `where` text was on the right step.
- 72 large forms, wizards, tabs, chains and dead ends, of up to 200 settings: 2.1 s at worst. The 800
  trees above had no panic, and a separate search confirmed the 13 refusals that I checked.
- 6,000 steps with stray marks in the `where` text, the label and the exact text, through rustdoc's
  Markdown renderer. The label and the exact text always came out whole.
- A byte-order mark, CR LF, UTF-16, an example map cut short at every byte, a pipe for a map, linked
  folders and articles, writing into the maps' folder, a full standard output, and six runs at once.
