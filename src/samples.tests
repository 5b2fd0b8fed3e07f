// Helpers that several modules' tests share.
import ./map_file
import ./model { App, Job, Position }
import ./model_files
import ./screens { Action, Fact, Version }
import ./task_list { Task }
import ./wording

// Reads a map that has no `version` line.
pub fn version_of(screens: Str) -> Version { map_file.parse("version \"1\"\n{screens}") }

// Makes a task from goals such as "theme dark, sounds off". A goal such as "name?" is asked for.
pub fn task_of(goals: Str, audience: task_list.Audience = :staff) -> Task {
  var tasks = List<Task>()
  lines = goals.split(',')
    .map(goal => {
      if goal.strip_suffix("?") is some(name) {
        "ask {name} \"your {name}\""
      } else {
        "leave {goal}"
      }
    })
    .join("\n")

  task_list.parse_into(edit tasks, "task t \"T\"\n{lines}", [])
  Task { ..tasks[0], audience }
}

// A map's lines for switches from S0 on, and the goals of turning them all on.
pub fn checklist(count: Size, when_clause: Str = "") -> (Text, Text) {
  switches = List.filled_by(count, n => "switch \"S{n}\" sets s{n} {when_clause}")
  (switches.join("\n"), List.filled_by(count, n => "s{n} on").join(","))
}

pub fn words_of(steps: [Action]) -> List<Text> { steps.map(step => wording.step(step)) }

pub fn labels_of(steps: [Action]) -> Text { steps.map(step => step.label).join(" ") }

// What the program reads from the files for a model's application and job.
pub fn parsed(app: App, job: Job) -> (Version, Task) {
  var tasks = List<Task>()
  task_list.parse_into(edit tasks, model_files.task_text(job), [])
  (map_file.parse(model_files.map_text(app, "1")), tasks[0])
}

pub fn fact_of(position: Position) -> Fact {
  Fact { setting: "s{position.setting}", value: position.value.name }
}

// Default_Ignorable_Code_Point, from Unicode's DerivedCoreProperties.txt.
const ignorable_ranges: List<(Int, Int)> = [
  (0xad, 0xad),
  (0x34f, 0x34f),
  (0x61c, 0x61c),
  (0x115f, 0x1160),
  (0x17b4, 0x17b5),
  (0x180b, 0x180f),
  (0x200b, 0x200f),
  (0x202a, 0x202e),
  (0x2060, 0x206f),
  (0x3164, 0x3164),
  (0xfe00, 0xfe0f),
  (0xfeff, 0xfeff),
  (0xffa0, 0xffa0),
  (0xfff0, 0xfff8),
  (0x1bca0, 0x1bca3),
  (0x1d173, 0x1d17a),
  (0xe0000, 0xe0fff),
]

pub fn ignorable_characters() -> List<Char> {
  ignorable_ranges.flat_map(((first, last)) => {
    List.filled_by(last - first + 1, at => Char.of(u32(first + at)) else panic("it's a character"))
  })
}
