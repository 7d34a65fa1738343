// Records for the command's tests, as JSON. They're changed by their structure, and a change that
// finds nothing to change panics. The members' names are spelled out here, and not encoded from the
// library's types, so that the tests notice if one of them changes.
import json { Tree }

const withdrawal_file: Str = embed "../examples/withdrawal.json"
const settled_file: Str = embed "../examples/settled.json"
const trial_file: Str = embed "../examples/trial.json"

pub type Input { tree: Tree }

fn tree_of(text: Str) -> Tree { Tree.read_json(text) else panic("that isn't JSON") }

pub fn Input.text(self) -> Text { @tree.json() }

pub fn example() -> Input { Input { tree: tree_of(withdrawal_file) } }

pub fn settled_example() -> Input { Input { tree: tree_of(settled_file) } }

pub fn trial_example() -> Input { Input { tree: tree_of(trial_file) } }

// The example, with only its full-term course.
pub fn writing_only() -> Input {
  example().with_courses([course("Writing", "08-31", "12-11", 1800, "semester")])
}

// Module A runs from August 31 to October 16, and module B on these dates. There's no departure.
pub fn modules_a_and_b(b_first: Str, b_last: Str) -> Input {
  scale = `{"measured_over": "course", "steps": [{"through_percent": 10, "refund_percent": 100}]}`
  empty = Input { tree: tree_of(`{"enrollment": {"scales": {}}}`) }
  courses = [course("A", "08-31", "10-16", 750, "s"), course("B", b_first, b_last, 750, "s")]
  empty.with_member("enrollment.scales.s", scale).with_courses(courses)
}

// Sets a member of an object that's already there. The path is like "enrollment.courses.0.name".
pub fn Input.with_member(take self, path: Str, value: Str) -> Input {
  steps = path.split('.').list()
  name = steps[steps.size - 1]
  was_put =
    @tree.edit_at(steps[..steps.size - 1], (edit parent) => parent.put(name, tree_of(value)))
  if was_put != true { panic("there's no object to put {path} in") }
  self
}

pub fn Input.without_member(take self, path: Str) -> Input {
  _ = @tree.remove_at(path.split('.').list()) else panic("there's no {path}")
  self
}

// The one way to set the departure's dates. It leaves out the members that would be empty.
pub fn Input.with_departure(
  take self,
  as_of: Str,
  attended: Str? = none,
  notices: [Str] = [],
  confirmed: [(Str, Str)] = [],
) -> Input {
  var departure = json.object().text("as_of", date(as_of))
  if attended is some(day) { departure = departure.text("last_attendance", date(day)) }
  if notices.size > 0 {
    departure = departure.texts("notices", notices.map(day => date(day)))
  }

  if confirmed.size > 0 {
    departure = departure.raw_list("confirmations", confirmed.map(((name, on)) => {
      json.object().text("course", name).text("on", date(on)).finish()
    }))
  }

  @with_member("departure", departure.finish())
}

pub fn Input.with_courses(take self, courses: [Text]) -> Input {
  @with_member("enrollment.courses", json.raw_list(courses))
}

pub fn Input.with_another_course(take self, added: Str) -> Input {
  if not @tree.push_at(["enrollment", "courses"], tree_of(added)) { panic("there are no courses") }
  self
}

pub fn Input.with_trial(take self, name: Str, days: Str) -> Input {
  courses = @tree.get("enrollment")?.list_at("courses") else panic("there are no courses")
  at = courses.find_where(listed => listed.get("name")?.as_text() == name)
    else panic("there's no course named {name}")
  @with_member("enrollment.courses.{at}.trial_days", days)
}

pub fn Input.with_breaks(take self, breaks: [(Str, Str)]) -> Input {
  @with_member("enrollment.breaks", spans(breaks))
}

pub fn Input.with_leaves(take self, leaves: [(Str, Str)]) -> Input {
  @with_member("enrollment.leaves", spans(leaves))
}

pub fn Input.with_account(take self, account: Str) -> Input { @with_member("account", account) }

pub fn course(name: Str, first: Str, last: Str, tuition: Int, scale: Str) -> Text {
  json.object()
    .text("name", name)
    .raw("dates", span(first, last))
    .int("tuition", tuition)
    .text("scale", scale)
    .finish()
}

fn spans(pairs: [(Str, Str)]) -> Text {
  json.raw_list(pairs.map(((first, last)) => span(first, last)))
}

fn span(first: Str, last: Str) -> Text {
  json.object().text("first", date(first)).text("last", date(last)).finish()
}

// A date that's written without its year, as "09-01", is in 2026.
fn date(written: Str) -> Text {
  if written.count("-") == 1 { "2026-{written}" } else { written }
}

pub fn example_on_leave() -> Input { example().with_departure("09-15", "09-11") }

pub fn example_between_modules() -> Input {
  example().with_departure("09-30", "09-23", ["09-25"], [("Statistics II", "09-25")])
}

// The example's student when they're on leave, between modules and finished.
pub fn not_withdrawn() -> List<Input> {
  [example_on_leave(), example_between_modules(), example().with_departure("12-14", "12-11")]
}
