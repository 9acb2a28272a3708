// Lays a plan out for people to read.
import unicode
import ./budget { Share, Shortage }
import ./card { Card }
import ./fallback
import ./names
import ./planner { Plan, Reason, Unmet }
import ./queue { Queue }
import ./schedule { Schedule }

// A wider name pushes its own row out of line, so that it can't make every other row as long.
const max_name_width = 80

const schedule_columns: List<Text> = [
  "target", "latency", "holdoff", "batch", "vectors", "interrupts/s",
]

const unmet_heading: List<Text> = ["Unmet", "target", "best", "best alone", "why"]

fn micros(time_us: Int) -> Text { "{time_us.with_commas()} us" }

fn schedule_row(queue: Queue, schedule: Schedule) -> List<Text> {
  [
    queue.name,
    micros(queue.target_us),
    micros(schedule.latency_us),
    micros(schedule.setting.holdoff_us),
    schedule.setting.batch.with_commas(),
    schedule.share.vectors.with_commas(),
    schedule.share.rate.with_commas(),
  ]
}

fn describe_need(shortage: Shortage, need: Share) -> Text {
  vectors = need.vectors.with_noun("vector", "vectors")
  rate = "{need.rate.with_commas()} interrupts/s"
  match shortage {
    :vectors => vectors
    :rate => rate
    :both => "{vectors} and {rate}"
  }
}

fn describe_reason(reason: Reason) -> Text {
  match reason {
    :too_tight => "no setting is that fast"
    :short(shortage, need) => "needs {describe_need(shortage, need)}"
  }
}

fn latency_or_none(best: Schedule?) -> Text {
  if best is some(schedule) { micros(schedule.latency_us) } else { "none" }
}

fn unmet_row(queue: Queue, unmet: Unmet) -> List<Text> {
  [
    queue.name,
    micros(queue.target_us),
    latency_or_none(unmet.best),
    latency_or_none(unmet.best_alone),
    describe_reason(unmet.reason),
  ]
}

fn usage(what: Str, supply: Int, left: Int) -> Text {
  reserved = supply - left
  "{what}: {reserved.with_commas()} of {supply.with_commas()} reserved, {left.with_commas()} left\n"
}

fn totals(supply: Share, left: Share) -> Text {
  usage("Vectors", supply.vectors, left.vectors) + usage("Interrupts/s", supply.rate, left.rate)
}

// `plan` has to be the plan for these queues.
pub fn render(queues: [Queue], plan: Plan) -> Text {
  require queues.size == plan.outcomes.size

  var planned = List<List<Text>>(), unmet = List<List<Text>>()
  for at, queue in queues {
    match plan.outcomes[at] {
      :planned(schedule) => planned.push(schedule_row(queue, schedule))
      :unmet(details) => unmet.push(unmet_row(queue, details))
    }
  }

  schedule_section("Planned", planned)
    + section(unmet_heading, unmet, [:right, :right, :right, :left])
    + "Queues: {planned.size.with_commas()} planned, {unmet.size.with_commas()} unmet\n"
    + totals(plan.supply, plan.left)
}

// `plan` has to be the plan for these queues.
pub fn render_fallback(queues: [Queue], plan: fallback.Plan) -> Text {
  require queues.size == plan.schedules.size

  var planned = List<List<Text>>(), late = List<List<Text>>()
  for at, queue in queues {
    row = schedule_row(queue, plan.schedules[at])
    if fallback.is_late(queue, plan.schedules[at]) { late.push(row) } else { planned.push(row) }
  }

  schedule_section("Planned", planned)
    + schedule_section("Late", late)
    + "Queues: {planned.size.with_commas()} planned, {late.size.with_commas()} late\n"
    + totals(plan.supply, plan.left)
    + describe_stretches(plan)
}

fn describe_stretches(plan: fallback.Plan) -> Text {
  if plan.stretches.is_empty() { return "" }
  lines = plan.stretches.map(stretch => {
    "Priority {stretch.priority.with_commas()}: stretched to {stretch.percent.with_commas()}%\n"
  })

  lines.join("") + "Ceiling for no stretch: {plan.unstretched_rate.with_commas()}\n"
}

pub fn describe_minimum(minimum: fallback.Minimum) -> Text {
  vectors = minimum.vectors.with_noun("vector", "vectors")
  "the list needs at least {vectors} and {minimum.rate.with_commas()} interrupts/s"
}

// Returns a warning if the queue's figures aren't for the number of vectors that it asked for.
pub fn vectors_warning(card: Card, queue: Queue) -> Text? {
  asked = try queue.asked_vectors
  vectors = queue.load(card).vectors
  if vectors == asked { return none }
  "{names.printed(queue.name)} can't keep up on {asked.with_noun("vector", "vectors")},"
    + " so its figures are for {vectors.with_commas()}"
}

fn schedule_section(title: Text, take rows: List<List<Text>>) -> Text {
  section([title] + schedule_columns, rows, [:right, :right, :right, :right, :right, :right])
}

// Returns a table and a blank line, or nothing if there are no rows. Each row begins with a name,
// and `alignments` is for the cells after it.
fn section(heading: List<Text>, take rows: List<List<Text>>, alignments: [unicode.Align]) -> Text {
  if rows.is_empty() { return "" }
  all_rows = [heading] + rows
  labels = all_rows.map(row => names.printed(row[0]))
  var width = 0
  for label in labels {
    width = max(width, min(unicode.display_width(label), max_name_width))
  }

  cells = unicode.format_table(all_rows.map(row => copy row[1..]), alignments)
  var output = ""
  for at, line in cells.lines() { output.add("{unicode.pad_end(labels[at], width)}  {line}\n") }
  output + "\n"
}
