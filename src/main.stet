// The helpmaps command. This is the only module that reads or writes anything.
import cli
import io
import system
import ./library { Draft, Library, LoadError, SourceFile }

// Writes click-by-click help articles from a folder of .map and .tasks files.
data Options { command: Command }

type Command =
  | show(folder: cli.File, task: Text)  // print one task's article

Options is cli.Cli { command as "COMMAND" }

table Outcome  | exit_code: u8 {
  complete     | 0
  has_gaps     | 1
  bad_input    | 2
  write_failed | 3
}

fn read_library(folder: Path) -> Library {
  var files = List<SourceFile>()
  for name in io.list_names(folder) {
    kind = library.kind_of(name) else continue
    files.push(SourceFile { name, kind, text: io.read_text("{folder}/{name}") })
  }

  library.load(files)
}

fn show(sources: Library, id: Str) -> Outcome {
  task = sources.tasks.first_where(task => task.id == id)
    else return stop(:bad_input, "there's no task `{id}`")

  draft = sources.draft(task)
  io.write_stdout(draft.markdown) catch e { return stop(:write_failed, "{e}") }
  report(draft)
  if draft.gaps.is_empty() { :complete } else { :has_gaps }
}

fn report(draft: Draft) {
  for gap in draft.gaps { tell(gap) }
}

fn tell(message: Str) { Log.line("helpmaps: {system.unquoted_line(message)}") }

fn stop(outcome: Outcome, message: Str) -> Outcome {
  tell(message)
  outcome
}

fn run(command: Command) -> Outcome {
  :show(folder, id) = command
  sources = read_library(folder.path()) catch e {
    return match e {
      LoadError(error) => stop(:bad_input, error.message)
      io.Error(error) => stop(:bad_input, "{error}")
    }
  }

  show(sources, id)
}

fn main() -> u8 {
  options = cli.read<Options>("helpmaps") catch e { return cli.report(e) }
  run(options.command).exit_code
}
