# Notes

## Rules that must always hold
Comments in src/ cite these by number.

1. Every step names a control that I can see at that point, in my version.
2. If I'm ordinary staff, an article never takes me through an administrator's screen.
3. When I've followed the steps, my settings are as the task lists them, and they're saved, even if
   the button that saves them is on another screen of the dialog. I'm never told to use a control
   that discards while a change of mine is unsaved.
4. Versions share a passage only when its steps are identical, word for word. Reading the passages
   for my version gives me my version's route, with nothing added, lost or moved.
5. If a task can be done in my version, I get a short route. If I get none, the article says so,
   and its author is told why.
6. A long task changes no setting of mine that it could do without, within the limit that README.md
   gives. That comes before the number of steps.
7. What an article tells me to type is the task's text, character for character, and that text can't
   hide or alter any other part of the article.
8. I'm never told to type in a box that neither the task nor the map gives words for, or to empty
   one that the task doesn't list. A box that it lists gets only what it says.
9. Every step on a control that has a `where` line says where it is, and no other step does. Adding
   such a line never changes which controls my route uses, or their order.

## Other rules
### Reading the files
- Versions are listed in the order of their files' names. Hidden files and subfolders' files are
  ignored, and an extension's case doesn't matter. A link that leads out of the folder is refused,
  and so is a subfolder whose name ends in .map or .tasks.
- Only the first mistake in the files is reported, with its file and line. A list that sets a box's
  setting is reported at its `list` line.
- A map is refused if a `when` tests a value that nothing in the map sets or assumes, or if a
  switch's setting has a third value.
- Two boxes on a screen count as getting the same words if they have the same label. So do controls
  and options that differ only in default ignorable characters.
- Inside quotes, runs of blanks of any kind become one space, soft hyphens and zero-width spaces are
  dropped, and an accent is the same however it's encoded. Control characters, including marks that
  change the direction of text, are refused. An intro is checked after this tidying. Exact text is
  refused if this would change it, or if it's `""`.

### Choosing a route
- A step counts as a change to a setting unless every reader has that value already, even if a later
  step puts it back.
- The greedy search's route gives way only to one with fewer changes to other settings, or as many
  and fewer steps. If it gives up before it has any route, the version has no steps, and the author
  is told that there may be a route.
- A route's steps are moved into the task's order only where that costs no steps and no changes to
  other settings. It isn't given other controls, and its trips to other screens stay in their order.
- If a version's `assume` lines already meet a task, the article says that there's nothing to do.
  But where the first screen is for administrators, staff get no steps, whatever is assumed.
- `leave SETTING filled`, without quotes, lists a box but gives nothing to type. So an `assume` line
  can meet it, and otherwise the version has no steps, even if the box has `asks`.
- If an unlisted box stops a route, the author hears of that box, even if an administrator could go
  round it. Where there are several, the one that's named is one that the route can't do without.
  Finding it takes more searches. If one gives up, the author gets the usual reason or the last box
  that was suspected.

### Writing the articles
- A step outside a branch is shared by every version that has steps, but one shared step between two
  branches is repeated inside a single branch instead. Branches don't nest, so inside one, versions
  share a passage only if they agree on all of it.
- `write` never removes a file. It notes each .md file in the output folder that belongs to no task.
- If listing or saving an article fails, the run stops, and later articles stay as they were. So the
  last one listed by a failed run may not be saved until the next.
