// The command: reads the options and the queues, plans them, and prints the plan.
import cli
import io
import system
import ./budget { Budget, Ledger, Share }
import ./card { Amount, Batch, Card, PacketTime, Positive }
import ./fallback
import ./planner
import ./queue { Queue }
import ./queue_file
import ./report

// Any other caller would be outside the atomic block, and could race.
claim never uses Budget.hold except [budget.reserve]

const exit_all_planned = 0
const exit_some_missed = 1  // A queue is unmet or late.
const exit_bad_input = 2
const exit_output_lost = 3
const exit_no_plan = 4

// Plans a holdoff time and a batch threshold for each receive queue. FILE, or else standard input,
// is CSV with the columns name, packet_rate (packets a second) and target_us. It may also have a
// priority column, where an empty cell means 0. Higher priorities reserve first.
//
// A vectors column says how many vectors a queue is spread over, from 1 to 4,294,967,295. The queue
// reserves them all, even if it's idle, and is never cut down to fit. If its cell is empty, it's
// spread over the fewest that keep up with its packets. So is a queue that asks for fewer than
// that, with a warning.
//
// With --fallback, each queue is first allowed its vectors and its lowest interrupt rate, and if
// those don't all fit, the exit code is 4. Then each priority's targets, highest first, are
// stretched by the least percentage that fits. Queues that miss their own targets are listed as
// late.
data Options {
  file: cli.FileOrDash?,
  vectors: Amount,  // the card's supply of interrupt vectors
  ceiling: Amount,  // the most interrupts a second that the host allows
  in_order: Bool,  // within a priority, earlier queues win (the default)
  first_come: Bool,  // within a priority, the queues race, so two runs may differ
  fallback: Bool,  // give every queue a setting, even if it's then late
  min_holdoff_us: Amount = 2,  // the card's shortest holdoff
  max_holdoff_us: Amount = 1000,  // the card's longest holdoff
  max_batch: Batch = 256,  // the card's largest batch threshold
  vector_packet_rate: Positive = 1_000_000,  // the packets a second that one vector can carry
  interrupt_us: Amount = 5,  // the longest time from raising an interrupt to handling it
  packet_ns: PacketTime = 250,  // the time to handle each packet
}
  where min_holdoff_us <= max_holdoff_us, "--min-holdoff-us is above --max-holdoff-us",
    not (in_order and first_come), "--in-order and --first-come can't both be given",
    not (fallback and first_come), "--fallback and --first-come can't both be given"

Options is cli.Cli { file as "FILE" }

fn Options.card(self) -> Card {
  Card {
    min_holdoff_us: @min_holdoff_us,
    max_holdoff_us: @max_holdoff_us,
    max_batch: @max_batch,
    vector_packet_rate: @vector_packet_rate,
    interrupt_us: @interrupt_us,
    packet_ns: @packet_ns,
  }
}

fn read_queues(file: cli.FileOrDash?) -> List<Queue> {
  var reader = io.reader_or_stdin(file?.path())
  queue_file.parse(reader.read_all())
}

fn report_error(exit_code: u8, message: Str) -> u8 {
  io.report(exit_code, "moderate: {system.unquoted_line(message)}")
}

fn warn_of_too_few_vectors(card: Card, queues: [Queue]) {
  for queue in queues {
    warning = report.vectors_warning(card, queue) else continue
    Log.line("moderate: {system.unquoted_line(warning)}")
  }
}

fn print_plan(text: Str, is_all_planned: Bool) -> u8 {
  io.with_stdout(add => add(text)) catch e {
    return report_error(exit_output_lost, "the output is incomplete: {e}")
  }

  if is_all_planned { exit_all_planned } else { exit_some_missed }
}

fn run_fallback(card: Card, queues: [Queue], supply: Share) -> u8 {
  plan = fallback.plan(card, queues, supply) catch minimum {
    return report_error(exit_no_plan, report.describe_minimum(minimum))
  }

  print_plan(report.render_fallback(queues, plan), not plan.has_late(queues))
}

fn main() -> u8 {
  options = cli.read<Options>("moderate") catch e { return cli.report(e) }
  queues = read_queues(options.file) catch e { return report_error(exit_bad_input, "{e}") }
  warn_of_too_few_vectors(options.card(), queues)

  supply = Share { vectors: options.vectors, rate: options.ceiling }
  if options.fallback { return run_fallback(options.card(), queues, supply) }

  order: planner.Order = if options.first_come { :first_come } else { :in_order }
  plan = with Budget = Ledger.new(supply) { planner.plan(options.card(), queues, order) }
  print_plan(report.render(queues, plan), plan.outcomes.all(outcome => outcome is :planned(_)))
}
