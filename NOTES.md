# Notes

## Open questions
- **What do a reader's settings look like before they start?** The spec doesn't say, and people
  change their settings. So a route relies on no setting that it hasn't made itself, unless the
  version's map says that it holds for everyone.
- **What if a task can't be done in one version?** The article is still written, and says that it
  has no steps for that version. The command says why, and exits with 1. Keeping the old article
  would leave steps on show that no longer work.
- **May a route change a setting that its task doesn't list?** It has to, when that setting reveals
  a control. It makes as few such changes as it can, even at the cost of more clicks, and doesn't
  undo them, since it can't know what the reader had before.

## Rules that must always hold
1. Every step names a control that I can see at that point, in my version.
2. If I'm ordinary staff, an article never takes me through an administrator's screen.
3. When I've followed the steps, my settings are as the task lists them, and they're saved.
4. Versions share a passage only when its steps are identical, word for word. Reading the passages
   for my version gives me my version's route, with nothing added, lost or moved.
5. If a task can be done in my version, I get a short route. If I get none, the article and its
   author are both told.
