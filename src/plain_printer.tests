// Says what the command should print for a plan, with single spaces and no commas. It calls none of
// the program's functions, so that a slip in one of them can't change both.
import ./budget { Share }
import ./card { Card }
import ./fallback
import ./model
import ./planner { Plan, Reason, Unmet }
import ./queue { Queue }
import ./schedule { Schedule }

// Returns the command's real output in that same form.
pub fn plain_lines(output: Str) -> List<Text> {
  printed = output.replace(",", "")
  printed.lines().map(line => line.words().list().join(" "))
}

fn vector_words(count: Int) -> Text {
  if count == 1 { "1 vector" } else { "{count} vectors" }
}

fn best_words(best: Schedule?) -> Text {
  if best is some(schedule) { "{schedule.latency_us} us" } else { "none" }
}

fn why_words(reason: Reason) -> Text {
  :short(shortage, need) = reason else return "no setting is that fast"
  match shortage {
    :vectors => "needs {vector_words(need.vectors)}"
    :rate => "needs {need.rate} interrupts/s"
    :both => "needs {vector_words(need.vectors)} and {need.rate} interrupts/s"
  }
}

// The rows of a plan, and the totals of what they show as reserved.
type Tables {
  planned: List<Text> = [],
  late: List<Text> = [],
  unmet: List<Text> = [],
  vectors: Int = 0,
  rate: Int = 0,
}

fn Tables.add_schedule(edit self, queue: Queue, schedule: Schedule) {
  Schedule { setting, latency_us, share } = schedule
  row = "{queue.name} {queue.target_us} us {latency_us} us {setting.holdoff_us} us"
    + " {setting.batch} {share.vectors} {share.rate}"
  if latency_us <= queue.target_us { @planned.push(row) } else { @late.push(row) }
  @vectors += share.vectors
  @rate += share.rate
}

fn Tables.add_unmet(edit self, queue: Queue, unmet: Unmet) {
  latencies = "{best_words(unmet.best)} {best_words(unmet.best_alone)}"
  @unmet.push("{queue.name} {queue.target_us} us {latencies} {why_words(unmet.reason)}")
}

fn table_lines(heading: Text, rows: List<Text>) -> List<Text> {
  if rows.is_empty() { [] } else { [heading] + rows + [""] }
}

// `missed` is the count of the queues that aren't planned, as in "2 late".
fn Tables.lines(self, missed: Str, supply: Share, left: Share) -> List<Text> {
  schedule_heading = "target latency holdoff batch vectors interrupts/s"
  table_lines("Planned {schedule_heading}", @planned)
    + table_lines("Late {schedule_heading}", @late)
    + table_lines("Unmet target best best alone why", @unmet)
    + [
      "Queues: {@planned.size} planned {missed}",
      "Vectors: {@vectors} of {supply.vectors} reserved {left.vectors} left",
      "Interrupts/s: {@rate} of {supply.rate} reserved {left.rate} left",
    ]
}

pub fn expected_lines(queues: [Queue], plan: Plan) -> List<Text> {
  var tables = Tables {}
  for at, queue in queues {
    match plan.outcomes[at] {
      :planned(schedule) => tables.add_schedule(queue, schedule)
      :unmet(unmet) => tables.add_unmet(queue, unmet)
    }
  }

  tables.lines("{tables.unmet.size} unmet", plan.supply, plan.left)
}

pub fn expected_fallback_lines(queues: [Queue], plan: fallback.Plan) -> List<Text> {
  var tables = Tables {}
  for at, queue in queues { tables.add_schedule(queue, plan.schedules[at]) }

  var lines = tables.lines("{tables.late.size} late", plan.supply, plan.left)
  for stretch in plan.stretches {
    lines.push("Priority {stretch.priority}: stretched to {stretch.percent}%")
  }

  if plan.stretches.size > 0 {
    lines.push("Ceiling for no stretch: {plan.unstretched_rate}")
  }

  lines
}

pub fn expected_warnings(card: Card, queues: [Queue]) -> Text {
  var warnings = ""
  for queue in queues {
    vectors = model.vectors_of(card, queue)
    if queue.asked_vectors is some(asked) and asked < vectors {
      warnings.add("moderate: {queue.name} can't keep up on {vector_words(asked)},")
      warnings.add(" so its figures are for {vectors}\n")
    }
  }

  warnings
}
