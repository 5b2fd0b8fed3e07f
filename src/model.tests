// A slow and obvious model of an application and its readers, which shares no code with the
// program. It follows every possible reader at once, going forward from the first screen.

pub type Value = on | off | auto | filled | empty

pub data Position { setting: Int, value: Value }

pub data Effect {
  sets: Position? = none,
  saves: Bool = false,
  discards: Bool = false,
  opens: Int? = none,
}

pub data ListOption { sets: Position, shown_when: List<Position> = [] }

// A switch or a checkbox holds the position that turning it on gives.
pub type Kind =
  | button(Effect)
  | menu(Effect)
  | tab(Effect)
  | switch(Position)
  | checkbox(Position)
  | list(List<ListOption>)
  | box(setting: Int, has_asks: Bool)

// A `hint` is the text of its `where` line.
pub data Control { label: Text, kind: Kind, shown_when: List<Position> = [], hint: Text? = none }

pub data Page {
  name: Text,
  is_for_admins: Bool = false,
  dialog: Int? = none,
  controls: List<Control> = [],
}

pub data App {
  pages: List<Page>,
  values: List<List<Value>>,  // Those that each setting can have.
  assumed: List<Position> = [],
}

// Whose words say what to type: a `leave` line's, an `ask` line's or a box's own.
pub type Typing = exact | asked | prompted

pub data Job {
  goals: List<Position>,
  typed: Map<Int, Typing> = Map(),  // The goals that only typing meets. Their value is `filled`.
  excused: List<Position> = [],  // Changes to unlisted boxes that are allowed, against the rules.
  is_for_admins: Bool = false,
  spared: List<Int> = [],  // The settings that no step may change, for any reader.
}

// Something that a reader can do, and the words that an article would give for it.
data Step {
  words: Text,
  shown_when: List<Position>,
  effect: Effect,
  is_in_box: Bool = false,
  types: Typing? = none,
}

// Everyone who follows the same steps is on the same page, but their settings may differ. There's a
// reader for each way of picking one of every setting's `values`.
data Readers { page: Int, values: List<List<Value>>, have_unsaved: Bool, to_type: List<Int> }

fn Position.opposite(self) -> Position {
  Position { ..self, value: if @value is :on { :off } else { :on } }
}

fn Control.steps(self) -> List<Step> {
  match @kind {
    :button(effect) => {
      is_cancel = @label == "Cancel" and effect.sets is none and not effect.saves
      [@step("Click **{@label}**.", Effect { ..effect, discards: effect.discards or is_cancel })]
    }
    :menu(effect) => [@step("Open the **{@label}** menu.", effect)]
    :tab(effect) => [@step("Select the **{@label}** tab.", effect)]
    :switch(on) => [
      @step("Turn on **{@label}**.", Effect { sets: on }),
      @step("Turn off **{@label}**.", Effect { sets: on.opposite() }),
    ]
    :checkbox(on) => [
      @step("Select the **{@label}** checkbox.", Effect { sets: on }),
      @step("Clear the **{@label}** checkbox.", Effect { sets: on.opposite() }),
    ]
    :list(options) => options.map(option => Step {
      words: @hinted("In the **{@label}** list, choose **Mode {option.sets.value.name}**."),
      shown_when: @shown_when + option.shown_when,
      effect: Effect { sets: option.sets },
    })
    :box(setting, has_asks) => {
      var steps: List<Step> = [
        @box_step("Delete any text in the **{@label}** box.", setting, none),
        @box_step("In the **{@label}** box, type `text_{setting}`.", setting, :exact),
        @box_step("In the **{@label}** box, type your\\_{setting}.", setting, :asked),
      ]

      if has_asks {
        steps.push(@box_step("In the **{@label}** box, type any\\_{@label}.", setting, :prompted))
      }

      steps
    }
  }
}

fn Control.box_step(self, words: Str, setting: Int, types: Typing?) -> Step {
  sets = Position { setting, value: if types is none { :empty } else { :filled } }
  Step { ..@step(words, Effect { sets }), is_in_box: true, types }
}

fn Job.allows(self, step: Step) -> Bool {
  if not step.is_in_box { return true }

  change = step.effect.sets else panic("a box has a setting")
  if not @lists(change.setting) { return step.types == :prompted or @excused.has(change) }
  @goals.has(change) and step.types == @typed.get(change.setting)
}

fn Control.step(self, words: Str, effect: Effect) -> Step {
  Step { words: @hinted(words), shown_when: @shown_when, effect }
}

fn Control.hinted(self, words: Str) -> Text {
  hint = @hint else return words
  (verb, some(rest)) = words.cut(' ') else panic("a step has several words")
  "{hint}, {verb.lower_ascii()} {rest}"
}

pub fn Control.can_set(self, position: Position) -> Bool {
  @steps().any(step => step.effect.sets == position)
}

fn Page.steps(self) -> List<Step> { @controls.flat_map(control => control.steps()) }

pub fn Page.can_save(self) -> Bool {
  @controls.any(control => {
    control.kind is :button(effect) | :menu(effect) | :tab(effect) and effect.saves
  })
}

pub fn Page.needs_saving(self) -> Bool { @dialog is not none or @can_save() }

// The positions that some control or option depends on.
pub fn App.conditions(self) -> List<Position> {
  Set.of(@pages.flat_map(page => page.steps()).flat_map(step => step.shown_when)).keys()
}

fn Readers.all_have(self, positions: [Position]) -> Bool {
  positions.all(position => @values[position.setting] == [position.value])
}

fn App.start(self, job: Job) -> Readers? {
  if @pages[0].is_for_admins and not job.is_for_admins { return none }

  var values = @values
  for position in @assumed { values[position.setting] = [position.value] }
  Readers { page: 0, values, have_unsaved: false, to_type: job.typed.keys() }
}

// Returns none if any reader can't see the control, would lose a change, or may not go on.
fn App.press(self, job: Job, before: Readers, step: Step) -> Readers? {
  if not before.all_have(step.shown_when) or not job.allows(step) { return none }
  if step.effect.discards and before.have_unsaved { return none }

  var after = before
  if step.effect.sets is some(change) {
    if job.spared.has(change.setting) and not before.all_have([change]) { return none }
    after.values[change.setting] = [change.value]
    if step.types is not none { after.to_type.retain(setting => setting != change.setting) }
    if @pages[before.page].needs_saving() { after.have_unsaved = true }
  }

  if step.effect.saves { after.have_unsaved = false }
  if step.effect.opens is some(page) {
    is_same_dialog = @pages[before.page].dialog is some(dialog) and @pages[page].dialog == dialog
    if after.have_unsaved and not is_same_dialog { return none }
    if @pages[page].is_for_admins and not job.is_for_admins { return none }
    after.page = page
  }

  after
}

fn Job.is_done(self, readers: Readers) -> Bool {
  readers.all_have(@goals) and readers.to_type.is_empty() and not readers.have_unsaved
}

pub fn Job.lists(self, setting: Int) -> Bool { @goals.any(goal => goal.setting == setting) }

// How many changes a route makes to other settings, and how many steps it has.
pub type Cost = (Int, Int)

// A step changes a setting if some reader has a different value after it.
fn Job.cost_with(self, cost: Cost, before: Readers, after: Readers) -> Cost {
  var changes = cost.0
  for setting, values in before.values {
    if not @lists(setting) and after.values[setting] != values { changes += 1 }
  }

  (changes, cost.1 + 1)
}

pub data Change { step: Size, page: Int, position: Position }

pub data Walk {
  cost: Cost = (0, 0),
  steps: List<(Int, Text)> = [],  // Each step's page and words.
  changes: List<Change> = [],     // Those that made a difference to some reader.
  idle_steps: Int = 0,            // Those that only set what every reader had already.
}

// Follows the words of some steps. Returns none unless they do the job for every reader.
pub fn App.walk(self, job: Job, route: [Text]) -> Walk? {
  var readers = try @start(job), walk = Walk {}
  for number, words in route {
    step = try @pages[readers.page].steps().first_where(step => step.words == words)
    walk.steps.push((readers.page, words))
    if step.effect.sets is some(position)
        and (not readers.all_have([position]) or readers.to_type.has(position.setting)) {
      walk.changes.push(Change { step: number, page: readers.page, position })
    } else if step.effect.opens is none and not step.effect.saves {
      walk.idle_steps += 1
    }

    next = try @press(job, readers, step)
    walk.cost = job.cost_with(walk.cost, readers, next)
    readers = next
  }

  if job.is_done(readers) { walk } else { none }
}

pub fn App.follow(self, job: Job, route: [Text]) -> Cost? { @walk(job, route)?.cost }

// Whether the steps do the job for readers who leave out those that `is_optional` allows, whenever
// the setting is already as the step would make it.
pub fn App.works_with_omissions(
  self,
  job: Job,
  route: [Text],
  is_optional: fn(Str) -> Bool,
) -> Bool {
  var readers = @start(job) else return false
  for words in route {
    step = @pages[readers.page].steps().first_where(step => step.words == words) else return false
    is_already_so = step.effect.sets is some(position) and readers.all_have([position])
    if is_already_so and is_optional(words) { continue }
    readers = @press(job, readers, step) else return false
  }

  job.is_done(readers)
}

// The application once for each reader, with all of that reader's settings assumed.
pub fn App.for_each_reader(self) -> List<App> {
  var starts: List<List<Position>> = [@assumed]
  for setting, values in @values {
    if @assumed.any(position => position.setting == setting) { continue }
    starts = starts.flat_map(start => values.map(value => start + [Position { setting, value }]))
  }

  starts.map(assumed => App { ..self, assumed })
}

// Every order in which the job's readers can take some steps.
pub fn App.orders_of(self, job: Job, route: [Text]) -> List<List<Text>> {
  @orders_from(job, @start(job) else return [], route)
}

fn App.orders_from(self, job: Job, readers: Readers, route: [Text]) -> List<List<Text>> {
  if route.is_empty() { return [[]] }

  var orders = List<List<Text>>()
  for step in @pages[readers.page].steps() {
    at = route.find(step.words) else continue
    next = @press(job, readers, step) else continue
    for rest in @orders_from(job, next, route[..at] + route[at + 1..]) {
      orders.push([step.words] + rest)
    }
  }

  orders
}

// Tries everything, and returns the least cost of each state that readers can be brought to.
fn App.explore(self, job: Job) -> Map<Readers, Cost> {
  steps_by_page = @pages.map(page => page.steps())
  var costs = Map<Readers, Cost>(), waiting = Deque<(Readers, Cost)>()
  if @start(job) is some(readers) { waiting.push_back((readers, (0, 0))) }
  while waiting.pop_front() is some((readers, cost)) {
    if costs.get(readers) is some(known) and known <= cost { continue }
    costs[readers] = cost
    for step in steps_by_page[readers.page] {
      next = @press(job, readers, step) else continue
      waiting.push_back((next, job.cost_with(cost, readers, next)))
    }
  }

  costs
}

pub fn App.least_cost(self, job: Job) -> Cost? {
  @explore(job).filter_map((readers, cost) => if job.is_done(readers) { cost } else { none }).min()
}

// The unlisted settings that a route changes, but that another route does without while changing no
// new one.
pub fn App.needless_changes(self, job: Job, route: [Text]) -> List<Int> {
  walk = @walk(job, route) else panic("the route doesn't do the job")
  unlisted = List.filled_by(@values.size, setting => setting).filter(at => not job.lists(at))
  changed = unlisted.filter(at => walk.changes.any(change => change.position.setting == at))
  changed.filter(setting => {
    spared = unlisted.filter(other => other == setting or not changed.has(other))
    @least_cost(Job { ..job, spared }) is not none
  })
}

pub fn App.has_control_for(self, goal: Position) -> Bool {
  @pages.any(page => page.controls.any(control => control.can_set(goal)))
}

pub fn App.has_box_for(self, setting: Int) -> Bool {
  @pages.any(page => page.controls.any(control => control.kind is :box(its, _) and its == setting))
}

// The changes to unlisted boxes that a route would be able to make if the rules didn't forbid them.
pub fn App.forbidden_changes(self, job: Job) -> List<Position> {
  var changes = Set<Position>()
  for control in @pages.flat_map(page => page.controls) {
    if control.kind is :box(setting, has_asks) and not job.lists(setting) {
      changes.add(Position { setting, value: :empty })
      if not has_asks { changes.add(Position { setting, value: :filled }) }
    }
  }

  changes.keys()
}

// Those that turn the job from impossible to possible, by themselves or on top of some of the
// others.
pub fn App.changes_in_the_way(self, job: Job) -> List<Position> {
  forbidden = @forbidden_changes(job)
  var choices: List<List<Position>> = [[]]
  for change in forbidden {
    choices = choices.flat_map(choice => [choice, choice + [change]])
  }

  enough = choices.filter(excused => @least_cost(Job { ..job, excused }) is not none)
  forbidden.filter(change => {
    enough.any(choice => not enough.has(choice.filter(other => other != change)))
  })
}

// Whether any steps bring all of the job's readers to where they can see such a control.
pub fn App.can_reach_control_for(self, job: Job, goal: Position) -> Bool {
  @explore(job).any((readers, _) => {
    @pages[readers.page].steps().any(step => {
      step.effect.sets == goal and readers.all_have(step.shown_when)
    })
  })
}
