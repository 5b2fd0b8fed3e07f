// All the maps and tasks that a service desk keeps in one folder.
import ./article { Plan }
import ./layout
import ./map_file
import ./no_route { NoRoute }
import ./planner
import ./reader
import ./route { Settings }
import ./screens { Action, Fact, Version }
import ./side_effects
import ./source { Mistake }
import ./task_list { Task }

pub type Library { versions: List<Version>, pub readonly tasks: List<Task> }
  // A version's name is all that a reader has to go by.
  claim layout.are_distinct(@versions.map(version => version.name))

pub type FileKind = map | tasks

pub data SourceFile { name: Text, kind: FileKind, text: Text }

pub data LoadError { message: Text }

// Returns none for a file that's no part of the library, such as an editor's hidden copy.
pub fn kind_of(file_name: Str) -> FileKind? {
  if file_name.starts_with(".") { return none }
  (_, extension) = file_name.cut_last('.')
  FileKind.from_name((try extension).lower_ascii())
}

// Versions and tasks keep the order of the files.
pub fn load(files: [SourceFile]) -> Library {
  var versions = List<Version>(), names = List<Text>(), tasks = List<Task>()
  for file in files {
    invariant names == versions.map(version => version.name) and layout.are_distinct(names)

    if file.kind is not :map { continue }
    version = map_file.parse(file.text) catch mistake { fail error_in(file, mistake) }
    if names.has(version.name) {
      fail LoadError { message: "{file.name}: another map is also for \"{version.name}\"" }
    }

    names.push(version.name)
    versions.push(version)
  }

  if versions.is_empty() { fail LoadError { message: "the folder has no .map file" } }

  for file in files {
    if file.kind is not :tasks { continue }
    task_list.parse_into(edit tasks, file.text, names) catch mistake {
      fail error_in(file, mistake)
    }
  }

  if tasks.is_empty() {
    fail LoadError { message: "the folder has no .tasks file with a task in it" }
  }

  Library { versions, tasks }
}

fn error_in(file: SourceFile, mistake: Mistake) -> LoadError {
  LoadError { message: "{file.name}:{mistake.line}: {mistake.message}" }
}

// An article, and what its author should know about it.
pub data Draft {
  markdown: Text,
  gaps: List<Text>,   // Why a version has no steps, unless the task skips it.
  notes: List<Text>,  // What the steps change besides the task's settings.
}

// Rules 1 to 3 and 8, whatever a reader's settings were.
spec fn works_for_everyone(version: Version, task: Task, steps: [Action]) -> Bool {
  every before: Settings {
    if route.fits_assumptions(version, before) { route.does_task(version, task, before, steps) }
  }
}

pub fn Library.draft(self, task: Task) -> Draft {
  spec lines = reader.lines_of(result.markdown.bytes[article.opening(task).size..])
  claim result.markdown.starts_with(article.opening(task))

  // Nobody is misled. Going by the article's text and their version's name, a reader either does
  // the task, or is told that there are no steps.
  claim every version in @versions {
    article.says_no_steps(lines, version.name) or any steps: List<Action> {
      article.gives_route(lines, version.name, steps) and works_for_everyone(version, task, steps)
    }
  }

  // A route that's found is the one that's given, and the author hears what else it changes.
  claim every version in @versions {
    if not task.skipped.has(version.name) and planner.find_route(version, task) returns steps {
      article.gives_route(lines, version.name, steps)
        and every change in side_effects.left_by(version, task, steps) {
          result.notes.has(note_for(task, version, change))
        }
    }
  }

  // Rule 5. If there's none, the article says so, and its author is told why.
  claim every version in @versions {
    if task.skipped.has(version.name) {
      article.says_no_steps(lines, version.name)
    } else if planner.find_route(version, task) fails reason {
      article.says_no_steps(lines, version.name) and result.gaps.has(gap_for(task, version, reason))
    }
  }

  // The author is told of a gap only if there is one.
  claim result.gaps.is_empty() or any version in @versions {
    not task.skipped.has(version.name) and article.says_no_steps(lines, version.name)
  }

  var plans = List<Plan>(), gaps = List<Text>(), notes = List<Text>()
  for at, version in @versions {
    invariant plans.size == at and every i in 0..at { plans[i].version == @versions[i].name }
    invariant every i in 0..at {
      if plans[i].steps is some(steps) { works_for_everyone(@versions[i], task, steps) }
    }

    invariant gaps.is_empty() or any i in 0..at {
      not task.skipped.has(@versions[i].name) and plans[i].steps is none
    }

    invariant every i, done in @versions[..at] {
      if task.skipped.has(done.name) {
        plans[i].steps is none
      } else if planner.find_route(done, task) returns steps {
        plans[i].steps == steps and every change in side_effects.left_by(done, task, steps) {
          notes.has(note_for(task, done, change))
        }
      } else if planner.find_route(done, task) fails reason {
        plans[i].steps is none and gaps.has(gap_for(task, done, reason))
      }
    }

    var plan = Plan { version: version.name, start: version.start, steps: none }
    if not task.skipped.has(version.name) {
      plan.steps = planner.find_route(version, task) catch reason {
        gaps.push(gap_for(task, version, reason))
        none
      }
    }

    if plan.steps is some(steps) {
      changes = side_effects.left_by(version, task, steps)
      notes.append(changes.map(change => note_for(task, version, change)))
    }

    plans.push(plan)
  }

  Draft { markdown: article.render(task, plans), gaps, notes }
}

fn gap_for(task: Task, version: Version, why: NoRoute) -> Text {
  "{task.id}: no steps for \"{version.name}\": {why.reason()}"
}

fn note_for(task: Task, version: Version, change: Fact) -> Text {
  "{task.id}: the steps for \"{version.name}\" also set `{change.setting}` to `{change.value}`"
}
