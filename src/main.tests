// These tests run the real main on a simulated machine. This file has the ways to run it, and tests
// its input, output and help. The files main_*.tests have the rest, by subject.
import server/scenarios { CommandResult, run_command, start_command }

with scenarios

pub const web = "name,packet_rate,target_us\nweb,800000,50\n"

// Plays a scene on a new machine, which has the file web.csv.
pub fn with_tool(scene: fn()) {
  scenarios.run(main, autostart: false, files: [("web.csv", web)], scene)
}

pub fn run_tool(arguments: Str, input: [u8] = []) -> CommandResult {
  var result = CommandResult {}
  with_tool(() => { result = run_command(arguments, input: input) })
  result
}

// The test that calls this is repeated, with the tool's cores taking their steps in many orders.
pub fn run_in_any_order(arguments: Str, input: [u8]) -> CommandResult {
  var result = CommandResult {}
  with_tool(() => {
    result = simulate(only: [], () => run_command(arguments, input: input))
  })

  result
}

const web_planned = """
  Planned  target  latency  holdoff  batch  vectors  interrupts/s
  web       50 us    50 us    31 us     56        1        45,969

  Queues: 1 planned, 0 unmet
  Vectors: 1 of 4 reserved, 3 left
  Interrupts/s: 45,969 of 50,000 reserved, 4,031 left

  """

test "the queues come from a file or from standard input" {
  planned = CommandResult { stdout: web_planned }
  expect run_tool("web.csv --vectors 4 --ceiling 50000") == planned
  expect run_tool("--vectors 4 --ceiling 50000", web) == planned
  expect run_tool("- --vectors 4 --ceiling 50000", web) == planned
}

test "a file may have a byte-order mark, CR LF, a blank line, a note and no last line end" {
  contents = "\u{feff}target_us,note,name,packet_rate\r\n50,front end,web,800000\r\n\r\n"
    + "200,, storage ,2400000\r\n100,\"rack 19, top\",dns,200000"
  stdout = """
    Planned  target  latency  holdoff  batch  vectors  interrupts/s
    web       50 us    50 us    31 us     56        1        45,969
    storage  200 us   200 us   135 us    240        3        32,131
    dns      100 us   100 us    78 us     68        1        15,574

    Queues: 3 planned, 0 unmet
    Vectors: 5 of 8 reserved, 3 left
    Interrupts/s: 93,674 of 200,000 reserved, 106,326 left

    """
  with_tool(() => {
    scenarios.write_file("queues.csv", contents)
    expect run_command("queues.csv --vectors 8 --ceiling 200000") == CommandResult { stdout }
  })
}

test "a header with no rows is an empty plan" {
  input = "name,packet_rate,target_us\n"
  stdout = """
    Queues: 0 planned, 0 unmet
    Vectors: 0 of 8 reserved, 8 left
    Interrupts/s: 0 of 200,000 reserved, 200,000 left

    """
  expect run_tool("--vectors 8 --ceiling 200000", input) == CommandResult { stdout }
}

test "names with wide letters or accents are lined up by their width on the screen" {
  input = """
    name,packet_rate,target_us
    受信東京-1,800000,50
    cafe\u{301},100,500

    """
  stdout = """
    Planned     target  latency  holdoff  batch  vectors  interrupts/s
    受信東京-1   50 us    50 us    31 us     56        1        45,969
    cafe\u{301}        500 us     6 us     2 us      1        1           100

    Queues: 2 planned, 0 unmet
    Vectors: 2 of 2 reserved, 0 left
    Interrupts/s: 46,069 of 50,000 reserved, 3,931 left

    """
  expect run_tool("--vectors 2 --ceiling 50000", input) == CommandResult { stdout }
}

pub const example_queues: [u8] = embed "../examples/queues.csv"
const example_plan: [u8] = embed "../examples/plan.txt"

test "the README's example prints the same plan in either order" {
  with_tool(() => {
    scenarios.write_file("queues.csv", example_queues)
    order = each("", " --in-order", " --first-come")
    result = run_command("queues.csv --vectors 8 --ceiling 200000" + order)
    expect result == CommandResult { exit_code: 1, stdout: example_plan.utf8_lossy() }
  })
}

test "a reader that goes away ends the tool with 141" {
  with_tool(() => {
    process = start_command("web.csv --vectors 4 --ceiling 50000")
    process.close_output()
    expect process.wait_for_exit(1m) == 141
  })
}

test "--help explains priorities and --fallback" {
  help = run_tool("--help").stdout
  expect help.contains("Higher priorities reserve first") and help.contains("With --fallback")
}

test "--help explains the vectors column" {
  expect run_tool("--help").stdout.contains("A vectors column")
}
