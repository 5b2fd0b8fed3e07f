// The helpmaps command. This is the only module that reads or writes anything.
import cli
import io
import system
import ./library { Draft, Library, LoadError, SourceFile }

// Writes click-by-click help articles from a folder of .map and .tasks files.
data Options { command: Command }

type Command =
  | write(folder: cli.File, out: cli.File, Write)  // save each task's article as OUT/TASK.md
  | show(folder: cli.File, task: Text)             // print one task's article

data Write {
  dry_run: Bool,  // list the articles that would change, but save nothing
}

Options is cli.Cli { command as "COMMAND" }
Write is cli.Cli { dry_run as "-n --dry-run" }

table Outcome  | exit_code: u8 {
  complete     | 0
  has_gaps     | 1
  bad_input    | 2
  write_failed | 3
}

fn read_library(folder: Path) -> Library {
  var files = List<SourceFile>()
  for name in io.list_names(folder) {
    kind = library.kind_of(name) else continue
    files.push(SourceFile { name, kind, text: io.read_text("{folder}/{name}") })
  }

  library.load(files)
}

fn show(sources: Library, id: Str) -> Outcome {
  // What's printed is the draft for the task that was asked for.
  claim before io.write_stdout(text) {
    last Library.draft(_, task) returned draft
      and sources.tasks.has(task)
      and task.id == id
      and text == draft.markdown
  }

  task = sources.tasks.first_where(task => task.id == id)
    else return stop(:bad_input, "there's no task `{id}`")

  draft = sources.draft(task)
  io.write_stdout(draft.markdown)
  report(draft)
  if draft.gaps.is_empty() { :complete } else { :has_gaps }
}

// Lists the articles that are new or changed, so that staff know which to publish again.
fn write(sources: Library, out: Path, is_dry_run: Bool) -> Outcome {
  claim if is_dry_run { io.update never called and io.make_folders never called }
  claim never uses files except [files.read, save_article, io.make_folders]

  // Each task's draft is saved, as it is, under that task's id.
  claim before save_article(_, id, markdown) {
    last Library.draft(_, task) returned draft
      and sources.tasks.has(task)
      and task.id == id
      and markdown == draft.markdown
  }

  // No article changes until its name has been printed, since a later run wouldn't list it.
  claim before save_article(_, id, markdown) {
    last read_if_present returned existing
      and (existing == markdown.bytes
        or (last io.write_stdout(line) returned _ and line.ends_with(" {file_name(id)}\n")))
  }

  claim if succeeds and not is_dry_run {
    every task in sources.tasks { save_article(id: task.id) returned _ }
  }

  if not is_dry_run { io.make_folders(out) }

  var outcome = Outcome.complete, file_names = Set<Text>(), changed_count = 0
  for task in sources.tasks {
    draft = sources.draft(task)
    name = file_name(task.id)
    file_names.add(name)
    existing = read_if_present("{out}/{name}")
    if existing != draft.markdown.bytes {
      io.write_stdout("{if existing is none { "new" } else { "changed" }} {name}\n")
      changed_count += 1
    }

    if not is_dry_run { save_article(out, task.id, draft.markdown) }
    report(draft)
    if not draft.gaps.is_empty() { outcome = :has_gaps }
  }

  for name in io.list_names(out) catch io.Error { reason: :missing, .. } { [] } {
    if name.ends_with(".md") and not file_names.has(name) {
      tell("note: {name} belongs to no task, so it may be out of date")
    }
  }

  total = sources.tasks.size.with_noun("article", "articles")
  io.write_stdout(
    "{changed_count} of {total} {if is_dry_run { "would be written" } else { "written" }}\n"
  )
  outcome
}

fn file_name(id: Str) -> Text { "{id}.md" }

// An article that hasn't changed isn't replaced, but is synced, in case an earlier run failed to.
fn save_article(out: Path, id: Str, markdown: Str) {
  claim never uses files except [io.update]

  io.update("{out}/{file_name(id)}", _ => copy markdown.bytes)
}

fn read_if_present(path: Path) -> List<u8>? {
  io.read(path) catch io.Error { reason: :missing, .. } { return none }
}

fn report(draft: Draft) {
  for gap in draft.gaps { tell(gap) }
  for note in draft.notes { tell("note: {note}") }
}

fn tell(message: Str) { Log.line("helpmaps: {system.unquoted_line(message)}") }

fn stop(outcome: Outcome, message: Str) -> Outcome {
  tell(message)
  outcome
}

fn run(command: Command) -> Outcome {
  // Only `write` changes a file, and not in a dry run.
  claim never uses files except [files.read, save_article, io.make_folders]
  claim if not (command is :write(_, _, options) and not options.dry_run) {
    save_article never called and io.make_folders never called
  }

  folder = match command {
    :write(source, _, _) | :show(source, _) => source
  }

  sources = read_library(folder.path()) catch e {
    return match e {
      LoadError(error) => stop(:bad_input, error.message)
      io.Error(error) => stop(:bad_input, "{error}")
    }
  }

  match command {
    :write(_, out, options) => write(sources, out.path(), options.dry_run)
    :show(_, id) => show(sources, id)
  } catch e {
    stop(:write_failed, "{e}")
  }
}

fn main() -> u8 {
  options = cli.read<Options>("helpmaps") catch e { return cli.report(e) }
  run(options.command).exit_code
}
