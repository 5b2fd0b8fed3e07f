// Runs the real main on a simulated machine. Each other file in this folder tests one subject that
// way, and main.tests has the commands themselves.
import server/scenarios { CommandResult, run_command }
import /src/main

// What an article says after where to start, and what it says if any of its steps types.
pub const advice = "If a switch, checkbox or list is already as a step says, leave it and go on."
pub const typing_advice = "{advice} Before you type in a box, delete what's in it."

pub const first_map = "version \"One\"\nscreen \"Home\"\nswitch \"Sounds\" sets sounds\n"
pub const quiet_task = "task quiet \"Be quiet\"\nleave sounds off\n"

pub const quiet_article = """
  # Be quiet

  These steps are for **One**.

  Start on the **Home** screen. {advice}

  1. Turn off **Sounds**.

  """

// Runs a scene on a machine whose folder in/ has these maps, from 1.map on, and desk.tasks.
pub fn with_folder(maps: [Str], task_list: Str, scene: fn()) {
  names = List.filled_by(maps.size, at => "in/{at + 1}.map")
  var files: List<(Str, [u8])> = [("in/desk.tasks", task_list)]
  for at, map in maps { files.push((names[at], map)) }
  scenarios.run(main.main, autostart: false, files: files, scene)
}

pub fn with_quiet_task(scene: fn()) { with_folder([first_map], quiet_task, scene) }

// Shows the article for a folder that has just these maps and this task.
pub fn show_with(maps: [Str], task: Str) -> CommandResult {
  id = task.words().get(1) else panic("a task has an id")
  var shown: CommandResult? = none
  with_folder(maps, task, () => { shown = run_command("show in {id}") })
  shown else panic("the scene has run")
}

pub fn refusal(message: Str) -> CommandResult {
  CommandResult { exit_code: 2, stderr: "helpmaps: {message}\n" }
}
