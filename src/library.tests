import random
import ./mazes
import ./model
import ./model_files

// The steps that someone with this version follows, going by nothing but the article's text.
fn read_as(version: Str, markdown: Str) -> List<Text>? {
  var steps = List<Text>(), is_covered = false, is_my_branch = false
  for line in markdown.lines() {
    names_me = line.contains("**{version}**")
    if line.starts_with("There are no steps for") and names_me { return none }
    if line.ends_with("nothing to do.") and names_me { return [] }
    if line.starts_with("These steps are for") { is_covered = names_me }
    if line.trim().starts_with("- In ") { is_my_branch = names_me }

    (number, some(words)) = line.trim().cut_text(". ") else continue
    if number.to_int() is none or words == "Follow the steps for your version." { continue }
    if is_my_branch or not line.starts_with(" ") { steps.push(words) }
  }

  expect is_covered
  steps
}

test "following the article's text does the task in each version that allows it" (seed: u64) {
  var rng = random.new(seed), apps = List<model.App>(), files = List<SourceFile>()
  job = mazes.random_job(edit rng)
  for version in 0..6 {
    app = mazes.random_app(edit rng)
    text = model_files.map_text(app, "V{version}")
    files.push(SourceFile { name: "{version}.map", kind: :map, text })
    apps.push(app)
  }

  files.push(SourceFile { name: "desk.tasks", kind: :tasks, text: model_files.task_text(job) })
  sources = load(files)
  draft = sources.draft(sources.tasks[0])
  for version, app in apps {
    if read_as("V{version}", draft.markdown) is some(steps) {
      cost = app.follow(job, steps)
      expect cost is not none and cost == app.least_cost(job)
    } else {
      expect app.least_cost(job) is none
    }
  }

  expect draft.gaps.size == apps.count(app => app.least_cost(job) is none)
}
