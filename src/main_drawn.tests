// Runs the command on drawn cards and lists, and compares all that it prints with what the slow
// planner and the plain printer give.
import server/scenarios
import ./budget { Share }
import ./card { Card }
import ./generators { FallbackCase, Inputs, ReservingCase }
import ./main { run_in_any_order, run_tool }
import ./model
import ./plain_printer { expected_fallback_lines, expected_lines, expected_warnings, plain_lines }
import ./queue { Queue }
import ./samples { SmallCard }

with scenarios

fn options_for(card: Card, supply: Share) -> Text {
  "--vectors {supply.vectors} --ceiling {supply.rate} --min-holdoff-us {card.min_holdoff_us}"
    + " --max-holdoff-us {card.max_holdoff_us} --max-batch {card.max_batch}"
    + " --vector-packet-rate {card.vector_packet_rate} --interrupt-us {card.interrupt_us}"
    + " --packet-ns {card.packet_ns}"
}

// The column of priorities is left out if they're all 0, and that of vectors if it would be empty.
fn list_of(queues: [Queue]) -> Text {
  has_priorities = queues.any(queue => queue.priority > 0)
  has_vectors = queues.any(queue => queue.asked_vectors is not none)
  var list = "name,packet_rate,target_us" + if has_vectors { ",vectors" } else { "" }
  list.add(if has_priorities { ",priority\n" } else { "\n" })
  for queue in queues {
    list.add("{queue.name},{queue.packet_rate},{queue.target_us}")
    if has_vectors { list.add(",") }
    if queue.asked_vectors is some(asked) { list.add_int(asked) }
    list.add(if has_priorities { ",{queue.priority}\n" } else { "\n" })
  }

  list
}

test "in every run, any list prints what planning one queue at a time gives" (
  small: SmallCard,
  drawn: ReservingCase,
) {
  Inputs { card, supply, queues } = drawn.inputs(small)
  plan = model.plan_in_order(card, supply, queues)
  input = list_of(queues)
  arguments = options_for(card, supply) + each("", " --in-order")
  result = run_in_any_order(arguments, input)
  expect plain_lines(result.stdout) == expected_lines(queues, plan)
  expect result.exit_code == if plan.outcomes.any(outcome => outcome is :unmet(_)) { 1 } else { 0 }
  expect result.stderr == expected_warnings(card, queues)
}

test "with --fallback, any list prints what the plain planner gives" (
  small: SmallCard,
  drawn: FallbackCase,
) {
  Inputs { card, supply, queues } = drawn.inputs(small)
  arguments = options_for(card, supply) + each(" --fallback", " --fallback --in-order")
  result = run_tool(arguments, list_of(queues))
  if model.plan_with_fallback(card, supply, queues) is some(plan) {
    lines = expected_fallback_lines(queues, plan)
    expect plain_lines(result.stdout) == lines and result.stderr == expected_warnings(card, queues)
    expect result.exit_code == if lines.any(line => line.starts_with("Late ")) { 1 } else { 0 }
  } else {
    expect result.exit_code == 4 and result.stdout == ""
  }
}
