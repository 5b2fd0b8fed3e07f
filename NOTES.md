# Notes

## Open questions
- **What do a reader's settings look like before they start?** The spec doesn't say, and people
  change their settings. So a route relies on no setting that it hasn't made itself, unless the
  version's map says that it holds for everyone.
- **What if a task can't be done in one version?** The article is still written, and says that it
  has no steps for that version. The command says why, and exits with 1. Keeping the old article
  would leave steps on show that no longer work.
- **May a route change a setting that its task doesn't list?** It has to, when that setting reveals
  a control. It avoids such changes, even at the cost of more clicks, and tells the author of those
  that remain. It doesn't undo them, since it can't know what the reader had before.
- **How short is a short route?** It has the fewest changes to other settings, and then the fewest
  steps. If a task has too many settings for that search (roughly a dozen, or fewer on a map with
  hundreds of screens), the route goes from one setting to a near one. It changes no other setting
  if it needn't change any, but otherwise may not be the best on either count. On a map that's built
  like a puzzle, that search can give up too, and says so.
- **Should an intro be checked?** It's the author's own Markdown, and isn't. An unclosed `<!--`
  hides all the steps, and three backticks turn them into code. The alternative is to allow only
  plain text.
- **Should readers be told of changes to other settings?** Only the author is. The article gives
  such a step like any other, and doesn't say that it's only there to reveal a control.

## Rules that must always hold
1. Every step names a control that I can see at that point, in my version.
2. If I'm ordinary staff, an article never takes me through an administrator's screen.
3. When I've followed the steps, my settings are as the task lists them, and they're saved, even if
   the button that saves them is on another screen of the dialog.
4. Versions share a passage only when its steps are identical, word for word. Reading the passages
   for my version gives me my version's route, with nothing added, lost or moved.
5. If a task can be done in my version, I get a short route. If I get none, the article says so,
   and its author is told why.

## Other rules
- Versions are listed in the order of their files' names. Hidden files and subfolders' files are
  ignored, and an extension's case doesn't matter. A link that leads out of the folder is refused,
  and so is a subfolder whose name ends in .map or .tasks.
- Settings on one screen are made in the order that the task lists them, where that costs no steps
  and no changes to other settings. A route's steps are moved for that, but it isn't given other
  controls, and its trips to other screens stay in their order.
- A step counts as a change to a setting unless every reader has that value already.
- A step outside a branch is shared by every version that has steps. Branches don't nest, so inside
  one, versions share a passage only if they agree on all of it.
- One shared step between two branches is repeated inside a single branch instead.
- If a version's `assume` lines already meet a task, the article says that there's nothing to do.
- Only the first mistake in the files is reported, with its file and line.
- A map is refused if two controls on a screen would get the same words, if a `when` tests a value
  that nothing in the map sets or assumes, or if a switch's setting has a third value.
- Inside quotes, runs of blanks of any kind become one space, soft hyphens and zero-width spaces are
  dropped, and an accent is the same however it's encoded. Control characters, including marks that
  change the direction of text, are refused.
- `write` never removes a file. It notes each .md file in the output folder that belongs to no task.
- Each article is saved whole, after it's listed. If either fails, the run stops, and later articles
  stay as they were. So the last one listed by a failed run may not be saved until the next.
