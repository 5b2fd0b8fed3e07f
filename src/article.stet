// Writes one task's article, in Markdown.
import ./emphasis
import ./layout
import ./reader { Coverage, is_paragraph, kind_of, lines_of, start_for, takes, told }
import ./screens { Action }
import ./task_list { Task }
import ./wording { bold, escape, list_of, sentence }

// How the task is done in one version.
pub data Plan { version: Text, start: Text, steps: List<Action>? }

// Whether someone with this version is told to take just these steps, word for word.
pub spec fn gives_route(lines: [List<u8>], version: Str, steps: [Action]) -> Bool {
  if steps.is_empty() {
    told(lines, version) == [:already_so]
  } else {
    told(lines, version) == [:has_steps] and takes(lines, version, words_of(steps))
  }
}

pub spec fn says_no_steps(lines: [List<u8>], version: Str) -> Bool {
  told(lines, version) == [:no_steps]
}

pub spec fn conveys(lines: [List<u8>], plan: Plan) -> Bool {
  match plan.steps {
    some(steps) => gives_route(lines, plan.version, steps)
    none => says_no_steps(lines, plan.version)
  }
}

pub spec fn has_distinct_names(plans: [Plan]) -> Bool {
  layout.are_distinct(plans.map(plan => plan.version))
}

pub fn render(task: Task, plans: [Plan]) -> Text {
  proved require has_distinct_names(plans)
  claim result.starts_with(opening(task))
  claim every plan in plans { conveys(lines_of(result.bytes[opening(task).size..]), plan) }

  lines = instructions(plans)
  prove if not lines.is_empty() { lines_of(lines.join("\n") + "\n") == lines }

  "{opening(task)}{lines.join("\n")}\n"
}

// The title and the intro, which are the author's words and the same for every version.
pub fn opening(task: Task) -> Text {
  var blocks: List<Text> = ["# {escape(task.title)}"]
  blocks.extend(task.intro)
  if task.audience is :admins { blocks.push("You need to be an administrator to do this.") }
  "{blocks.join("\n\n")}\n"
}

// The lines that follow the opening. Each block has an empty one before it.
fn instructions(plans: [Plan]) -> List<Text> {
  proved require has_distinct_names(plans)
  claim every plan in plans { conveys(result, plan) }
  claim every line in result { not line.has('\n') }

  var lines = List<Text>()
  add_statement(edit lines, plans, :has_steps)
  add_statement(edit lines, plans, :already_so)
  add_statement(edit lines, plans, :no_steps)

  with_steps = plans_with(plans, :has_steps)
  if with_steps.is_empty() { return lines }

  add_paragraph(edit lines, how_to_start(with_steps))
  lines.push("")
  names = with_steps.map(plan => plan.version)
  list = layout.numbered_steps(names, with_steps.map(plan => words_of(plan.steps else [])))
  prove every plan in plans { conveys(lines + list, plan) } by {
    reader.paragraphs_then_list(lines, list, plan.version)
  }

  lines + list
}

fn Plan.coverage(self) -> Coverage {
  match @steps {
    none => :no_steps
    some([]) => :already_so
    some(_) => :has_steps
  }
}

fn plans_with(plans: [Plan], coverage: Coverage) -> List<Plan> {
  proved require has_distinct_names(plans)
  claim has_distinct_names(result)
  claim every plan: Plan {
    result.has(plan) == (plans.has(plan) and plan.coverage() == coverage)
  }

  plans.filter(plan => plan.coverage() == coverage)
}

fn words_of(steps: [Action]) -> List<Text> {
  claim result.size == steps.size and every at, step in steps { result[at] == wording.step(step) }
  claim every words in result { layout.is_one_step(words) }

  steps.map(step => wording.step(step))
}

spec fn are_paragraphs(lines: [Text]) -> Bool {
  every line in lines { is_paragraph(line) and not line.has('\n') }
}

fn add_statement(edit lines: List<Text>, plans: [Plan], coverage: Coverage) {
  proved require has_distinct_names(plans) and are_paragraphs(lines)
  claim are_paragraphs(lines) and every plan in plans {
    told(lines, plan.version)
      == told(old lines, plan.version) + if plan.coverage() == coverage { [coverage] } else { [] }
  }

  names = plans_with(plans, coverage).map(plan => plan.version)
  prove every plan in plans { names.has(plan.version) == (plan.coverage() == coverage) }
  if not names.is_empty() { add_paragraph(edit lines, statement(coverage, names)) }
}

fn add_paragraph(edit lines: List<Text>, paragraph: Str) {
  lines.push("")
  lines.push(paragraph)
}

fn statement(coverage: Coverage, names: [Text]) -> Text {
  claim kind_of(result) == :statement(coverage, names) by { reader.unindented(result) }
  claim not result.has('\n')

  versions = list_of(names)
  match coverage {
    :has_steps => sentence("These steps are for ", versions, ".")
    :already_so => sentence("In ", versions, ", this is already so, and there's nothing to do.")
    :no_steps => sentence("There are no steps for ", versions, ". Ask the service desk for help.")
  }
}

fn how_to_start(plans: [Plan]) -> Text {
  proved require has_distinct_names(plans)
  claim kind_of(result) is :prose by { reader.unindented(result) }
  claim not result.has('\n')

  var text = ""
  for words in where_to_start(plans) {
    invariant not text.has('\n') and (text.is_empty() or text[0] is 'S' | 'I')

    text.add("{words} ")
  }

  // A button that makes a setting may also save or open a screen, so it's never left out.
  text.add("If a switch, checkbox or list is already as a step says, leave it and go on.")
  if plans.any(plan => plan.steps is some(steps) and steps.any(step => step.types())) {
    text.add(" Before you type in a box, delete what's in it.")
  }

  text
}

// One sentence for each screen that a version starts on.
fn where_to_start(plans: [Plan]) -> List<Text> {
  proved require has_distinct_names(plans)

  // Everyone is sent to their own version's first screen, and to no other.
  claim every plan in plans {
    (any words in result { start_for(words, plan.version) == plan.start })
      and every words in result {
        (start_for(words, plan.version) else plan.start) == plan.start
      }
  }

  claim every words in result { is_start_sentence(words) }

  var starts = List<Text>()
  for at, plan in plans {
    invariant every i in 0..at { starts.has(plans[i].start) }
    invariant every start in starts { plans.any(other => other.start == start) }

    starts.push_unique(plan.start)
  }

  if starts is [only] { return [start_sentence([], only)] }
  starts.map(start => start_sentence(names_starting_on(plans, start), start))
}

fn names_starting_on(plans: [Plan], screen: Str) -> List<Text> {
  proved require has_distinct_names(plans)
  claim every plan in plans { result.has(plan.version) == (plan.start == screen) }

  plans.filter(plan => plan.start == screen).map(plan => plan.version)
}

spec fn is_start_sentence(words: Str) -> Bool {
  not words.has('\n') and words.size > 0 and words[0] is 'S' | 'I'
}

// With no names, it's for everyone.
fn start_sentence(names: [Text], screen: Str) -> Text {
  claim is_start_sentence(result) and every name: Text {
    start_for(result, name) == if names.is_empty() or names.has(name) { screen } else { none }
  }

  who = if names.is_empty() { "Start" } else { sentence("In ", list_of(names), ", start") }
  place = sentence(" on the ", bold(screen), " screen.")
  proof emphasis.without_stars("Start")
  proof emphasis.joined(who, place)
  who + place
}
