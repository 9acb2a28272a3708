// These tests run the real main on a simulated machine.
import sim
import server/scenarios { CommandResult, run_command, start_command }
import ./model { Contest, Squeeze }
import ./plain_printer { expected_fallback_lines, expected_lines, expected_warnings, plain_lines }
import ./samples { SmallCard }

const web = "name,packet_rate,target_us\nweb,800000,50\n"

const web_planned = """
  Planned  target  latency  holdoff  batch  vectors  interrupts/s
  web       50 us    50 us    31 us     56        1        45,969

  Queues: 1 planned, 0 unmet
  Vectors: 1 of 4 reserved, 3 left
  Interrupts/s: 45,969 of 50,000 reserved, 4,031 left

  """

with scenarios

// Plays a scene on a new machine, which has the file web.csv.
fn with_tool(scene: fn()) {
  scenarios.run(main, autostart: false, files: [("web.csv", web)], scene)
}

fn run_tool(arguments: Str, input: [u8] = []) -> CommandResult {
  var result = CommandResult {}
  with_tool(() => { result = run_command(arguments, input: input) })
  result
}

// The test that calls this is repeated, with the tool's cores taking their steps in many orders.
fn run_in_any_order(arguments: Str, input: [u8]) -> CommandResult {
  var result = CommandResult {}
  with_tool(() => {
    result = simulate(only: [], () => run_command(arguments, input: input))
  })

  result
}

test "the queues come from a file or from standard input" {
  planned = CommandResult { stdout: web_planned }
  expect run_tool("web.csv --vectors 4 --ceiling 50000") == planned
  expect run_tool("--vectors 4 --ceiling 50000", web) == planned
  expect run_tool("- --vectors 4 --ceiling 50000", web) == planned
}

test "an unmet queue is reported, and the exit code is 1" {
  stdout = """
    Unmet  target   best  best alone  why
    web     50 us  51 us       51 us  needs 45,969 interrupts/s

    Queues: 0 planned, 1 unmet
    Vectors: 0 of 4 reserved, 4 left
    Interrupts/s: 0 of 45,968 reserved, 45,968 left

    """
  expect run_tool("web.csv --vectors 4 --ceiling 45968") == CommandResult { exit_code: 1, stdout }
}

const example_queues: [u8] = embed "../examples/queues.csv"
const example_plan: [u8] = embed "../examples/plan.txt"

test "the README's example prints the same plan in either order" {
  with_tool(() => {
    scenarios.write_file("queues.csv", example_queues)
    order = each("", " --in-order", " --first-come")
    result = run_command("queues.csv --vectors 8 --ceiling 200000" + order)
    expect result == CommandResult { exit_code: 1, stdout: example_plan.utf8_lossy() }
  })
}

const tight_queues: [u8] = embed "../examples/tight.csv"
const tight_plan: [u8] = embed "../examples/tight_plan.txt"

test "64 queues under a tight ceiling have just one plan" {
  with_tool(() => {
    scenarios.write_file("tight.csv", tight_queues)
    expect run_command("tight.csv --vectors 128 --ceiling 700000")
      == CommandResult { exit_code: 1, stdout: tight_plan.utf8_lossy() }
  })
}

test "the last queue is the one left without a vector, in every run" {
  input = """
    name,packet_rate,target_us
    full,333333,200
    over,333334,200
    three,999999,200
    four,1000000,200
    idle,0,200

    """
  stdout = """
    Planned  target  latency  holdoff  batch  vectors  interrupts/s
    full     200 us   200 us    99 us     32        1        20,203
    over     200 us   200 us   114 us     27        2        29,240
    three    200 us   200 us    99 us     32        3        60,607
    four     200 us   200 us   105 us     30        4        70,160

    Unmet  target  best  best alone  why
    idle   200 us  none        8 us  needs 1 vector

    Queues: 4 planned, 1 unmet
    Vectors: 10 of 10 reserved, 0 left
    Interrupts/s: 180,210 of 1,000,000 reserved, 819,790 left

    """
  expect run_in_any_order("--vectors 10 --ceiling 1000000 --packet-ns 3000", input)
    == CommandResult { exit_code: 1, stdout }
}

test "with --first-come, the queues race, so a later one can win" {
  result = run_in_any_order("--vectors 1 --ceiling 200000 --first-come", web + "later,800000,50\n")
  expect result.exit_code == 1 and result.stdout.contains("Queues: 1 planned, 1 unmet\n")
  sim.need_for_release(
    "a run of --first-come in which the later queue wins",
    "--first-come doesn't seem to start a race",
    unless: result.stdout.lines()[1].starts_with("later "),
  )
}

test "--first-come plans a list with quoted cells, whose packets take no time" {
  input = "name,packet_rate,target_us,note\n"
    + `"web, front",800000,50,"rack 19"""`
    + "\nstorage,2400000,200,disks\n"
  stdout = """
    Planned     target  latency  holdoff  batch  vectors  interrupts/s
    web, front   50 us    50 us    45 us    256        1        25,262
    storage     200 us   200 us   195 us    256        3        24,700

    Queues: 2 planned, 0 unmet
    Vectors: 4 of 8 reserved, 4 left
    Interrupts/s: 49,962 of 200,000 reserved, 150,038 left

    """
  expect run_tool("--vectors 8 --ceiling 200000 --first-come --packet-ns 0", input)
    == CommandResult { stdout }
}

test "each option of the card reaches the plan" {
  card = "--min-holdoff-us 7 --max-holdoff-us 20 --max-batch 10 --vector-packet-rate 400000"
    + " --interrupt-us 3 --packet-ns 500"
  output = run_tool("--vectors 4 --ceiling 200000 {card}", web + "idle,0,50\n").stdout
  expect output.lines()[1].words().list().join(" ") == "web 50 us 28 us 20 us 10 2 170,000"
  expect output.lines()[2].words().list().join(" ") == "idle 50 us 4 us 7 us 1 1 0"
}

test "a queue is unmet if its one vector couldn't keep up" {
  stdout = """
    Unmet  target  best  best alone  why
    web     50 us  none        none  needs 2 vectors

    Queues: 0 planned, 1 unmet
    Vectors: 0 of 1 reserved, 1 left
    Interrupts/s: 0 of 200,000 reserved, 200,000 left

    """
  expect run_tool("web.csv --vectors 1 --ceiling 200000 --packet-ns 2000")
    == CommandResult { exit_code: 1, stdout }
}

test "a queue is planned on as many vectors as it takes to keep up" {
  stdout = """
    Planned  target  latency  holdoff  batch  vectors  interrupts/s
    web       50 us    50 us    23 us     11        2       151,780

    Queues: 1 planned, 0 unmet
    Vectors: 2 of 8 reserved, 6 left
    Interrupts/s: 151,780 of 200,000 reserved, 48,220 left

    """
  expect run_tool("web.csv --vectors 8 --ceiling 200000 --packet-ns 2000 --in-order")
    == CommandResult { stdout }
}

test "higher priorities reserve first, and the tables stay in file order" {
  input = """
    name,packet_rate,target_us,priority
    web,800000,50,1
    storage,2400000,200,
    backup,300000,1000,0
    control,100,500,
    trading,500000,10,5
    sensor,20000,5,0

    """
  stdout = """
    Planned    target   latency  holdoff  batch  vectors  interrupts/s
    web         50 us     50 us    31 us     56        1        45,969
    backup   1,000 us  1,000 us   931 us    256        1         2,243
    control    500 us      6 us     2 us      1        1           100
    trading     10 us     10 us     4 us      4        1       312,500

    Unmet    target    best  best alone  why
    storage  200 us    none       22 us  needs 32,131 interrupts/s
    sensor     5 us  126 us        6 us  no setting is that fast

    Queues: 4 planned, 2 unmet
    Vectors: 4 of 8 reserved, 4 left
    Interrupts/s: 360,812 of 370,000 reserved, 9,188 left

    """
  expect run_tool("--vectors 8 --ceiling 370000" + each("", " --first-come"), input)
    == CommandResult { exit_code: 1, stdout }
}

test "with --fallback, targets are stretched until every queue fits" {
  stdout = """
    Planned    target   latency  holdoff  batch  vectors  interrupts/s
    backup   1,000 us  1,000 us   931 us    256        1         2,243
    control    500 us      6 us     2 us      1        1           100

    Late     target  latency  holdoff  batch  vectors  interrupts/s
    web       50 us    90 us    59 us    104        1        24,480
    storage  200 us   360 us   291 us    256        3        19,645
    trading   10 us    18 us    10 us     12        1       133,334
    sensor     5 us     6 us     2 us      1        1        20,000

    Queues: 2 planned, 4 late
    Vectors: 8 of 8 reserved, 0 left
    Interrupts/s: 199,802 of 200,000 reserved, 198 left
    Priority 0: stretched to 180%
    Ceiling for no stretch: 412,943

    """
  expect run_tool("--vectors 8 --ceiling 200000 --fallback", example_queues)
    == CommandResult { exit_code: 1, stdout }
}

test "only the priority that doesn't fit is stretched, and its leftovers are used" {
  input = """
    name,packet_rate,target_us,priority
    backup,300000,1000,
    web,800000,50,1
    dns,200000,100,1
    video,900000,20,1
    trading,500000,10,2

    """
  stdout = """
    Planned    target   latency  holdoff  batch  vectors  interrupts/s
    backup   1,000 us  1,000 us   931 us    256        1         2,243
    dns        100 us    100 us    78 us     68        1        15,574
    trading     10 us     10 us     4 us      4        1       312,500

    Late   target  latency  holdoff  batch  vectors  interrupts/s
    web     50 us    60 us    38 us     68        1        37,694
    video   20 us    24 us    13 us     24        1       111,219

    Queues: 3 planned, 2 late
    Vectors: 5 of 5 reserved, 0 left
    Interrupts/s: 479,230 of 480,000 reserved, 770 left
    Priority 1: stretched to 120%
    Ceiling for no stretch: 516,286

    """
  expect run_tool("--vectors 5 --ceiling 480000 --fallback", input)
    == CommandResult { exit_code: 1, stdout }
}

test "a target that no setting meets is late, with no stretch" {
  stdout = """
    Planned    target   latency  holdoff  batch  vectors  interrupts/s
    web         50 us     50 us    31 us     56        1        45,969
    storage    200 us    200 us   135 us    240        3        32,131
    backup   1,000 us  1,000 us   931 us    256        1         2,243
    control    500 us      6 us     2 us      1        1           100
    trading     10 us     10 us     4 us      4        1       312,500

    Late    target  latency  holdoff  batch  vectors  interrupts/s
    sensor    5 us     6 us     2 us      1        1        20,000

    Queues: 5 planned, 1 late
    Vectors: 8 of 9 reserved, 1 left
    Interrupts/s: 412,943 of 500,000 reserved, 87,057 left

    """
  expect run_tool("--vectors 9 --ceiling 500000 --fallback", example_queues)
    == CommandResult { exit_code: 1, stdout }
}

test "with --fallback and no late queue, the exit code is 0" {
  input = """
    name,packet_rate,target_us
    web,800000,50
    storage,2400000,200
    backup,300000,1000
    control,100,500

    """
  stdout = """
    Planned    target   latency  holdoff  batch  vectors  interrupts/s
    web         50 us     50 us    31 us     56        1        45,969
    storage    200 us    200 us   135 us    240        3        32,131
    backup   1,000 us  1,000 us   931 us    256        1         2,243
    control    500 us      6 us     2 us      1        1           100

    Queues: 4 planned, 0 late
    Vectors: 6 of 6 reserved, 0 left
    Interrupts/s: 80,443 of 80,443 reserved, 0 left

    """
  expect run_tool("--vectors 6 --ceiling 80443 --fallback", input) == CommandResult { stdout }
}

const web_and_tap = web + "tap,1500000,0\n"

test "a ceiling that just covers the floors gives a plan" {
  stdout = """
    Late  target   latency   holdoff  batch  vectors  interrupts/s
    web    50 us  1,069 us  1,000 us    256        1         4,122
    tap     0 us  1,069 us  1,000 us    256        2         7,852

    Queues: 0 planned, 2 late
    Vectors: 3 of 3 reserved, 0 left
    Interrupts/s: 11,974 of 11,974 reserved, 0 left
    Priority 0: stretched to 17,817%
    Ceiling for no stretch: 1,545,969

    """
  expect run_tool("--vectors 3 --ceiling 11974 --fallback", web_and_tap)
    == CommandResult { exit_code: 1, stdout }
}

test "if the floors don't fit, there's no plan, and the exit code is 4" {
  budgets = each("--vectors 3 --ceiling 11973", "--vectors 2 --ceiling 11974")
  expect run_tool("{budgets} --fallback", web_and_tap) == CommandResult {
    exit_code: 4,
    stderr: "moderate: the list needs at least 3 vectors and 11,974 interrupts/s\n",
  }

  expect run_tool("web.csv --vectors 0 --ceiling 9000 --fallback") == CommandResult {
    exit_code: 4,
    stderr: "moderate: the list needs at least 1 vector and 4,122 interrupts/s\n",
  }
}

test "--help explains priorities and --fallback" {
  help = run_tool("--help").stdout
  expect help.contains("Higher priorities reserve first") and help.contains("With --fallback")
}

test "a queue reserves the vectors that it asks for, even if it's idle" {
  input = """
    name,packet_rate,target_us,vectors
    web,800000,50,4
    storage,2400000,200,
    backup,300000,1000,1
    idle,0,500,2

    """
  stdout = """
    Planned    target   latency  holdoff  batch  vectors  interrupts/s
    web         50 us     50 us    37 us     32        4       129,731
    storage    200 us    200 us   135 us    240        3        32,131
    backup   1,000 us  1,000 us   931 us    256        1         2,243
    idle       500 us      6 us     2 us      1        2             0

    Queues: 4 planned, 0 unmet
    Vectors: 10 of 10 reserved, 0 left
    Interrupts/s: 164,105 of 200,000 reserved, 35,895 left

    """
  expect run_tool("--vectors 10 --ceiling 200000", input) == CommandResult { stdout }
}

test "a queue that asks for more vectors than are left is unmet" {
  input = """
    name,packet_rate,target_us,vectors
    web,800000,50,4
    storage,2400000,200,6
    backup,300000,1000,
    bulk,900000,400,4294967295

    """
  stdout = """
    Planned    target   latency  holdoff  batch  vectors  interrupts/s
    web         50 us     50 us    37 us     32        4       129,731
    backup   1,000 us  1,000 us   931 us    256        1         2,243

    Unmet    target  best  best alone  why
    storage  200 us  none       57 us  needs 6 vectors
    bulk     400 us  none        none  needs 4,294,967,295 vectors and 900,000 interrupts/s

    Queues: 2 planned, 2 unmet
    Vectors: 5 of 8 reserved, 3 left
    Interrupts/s: 131,974 of 200,000 reserved, 68,026 left

    """
  expect run_tool("--vectors 8 --ceiling 200000", input) == CommandResult { exit_code: 1, stdout }
}

test "an unmet queue's best latencies and its need are on its own vectors" {
  input = """
    vectors,name,priority,packet_rate,target_us
    4,web,,800000,50
     2 ,trading,2,500000,20
    ,backup,,300000,1000

    """
  stdout = """
    Planned    target   latency  holdoff  batch  vectors  interrupts/s
    trading     20 us     20 us    12 us     12        2       194,445
    backup   1,000 us  1,000 us   931 us    256        1         2,243

    Unmet  target   best  best alone  why
    web     50 us  62 us       24 us  needs 129,731 interrupts/s

    Queues: 2 planned, 1 unmet
    Vectors: 3 of 16 reserved, 13 left
    Interrupts/s: 196,688 of 300,000 reserved, 103,312 left

    """
  expect run_tool("--vectors 16 --ceiling 300000", input) == CommandResult { exit_code: 1, stdout }
}

const spread_queues = """
  name,packet_rate,target_us,vectors
  web,800000,50,4
  storage,2400000,200,8
  control,100,500,

  """

test "with --fallback, queues are stretched on their own vectors" {
  stdout = """
    Planned  target  latency  holdoff  batch  vectors  interrupts/s
    control  500 us     6 us     2 us      1        1           100

    Late     target  latency  holdoff  batch  vectors  interrupts/s
    web       50 us    65 us    49 us     44        4        97,960
    storage  200 us   260 us   201 us    216        8        50,728

    Queues: 1 planned, 2 late
    Vectors: 13 of 13 reserved, 0 left
    Interrupts/s: 148,788 of 150,000 reserved, 1,212 left
    Priority 0: stretched to 130%
    Ceiling for no stretch: 196,094

    """
  expect run_tool("--vectors 13 --ceiling 150000 --fallback", spread_queues)
    == CommandResult { exit_code: 1, stdout }
}

test "with --fallback, there's no plan if the vectors that are asked for don't fit" {
  expect run_tool("--vectors 12 --ceiling 150000 --fallback", spread_queues) == CommandResult {
    exit_code: 4,
    stderr: "moderate: the list needs at least 13 vectors and 24,554 interrupts/s\n",
  }
}

test "a queue that asks for too few vectors gets enough, with a warning" {
  input = "name,packet_rate,target_us,vectors\nstorage,2400000,200,1\nexact,2400000,200,3\n"
  stdout = """
    Planned  target  latency  holdoff  batch  vectors  interrupts/s
    storage  200 us   200 us   135 us    240        3        32,131
    exact    200 us   200 us   135 us    240        3        32,131

    Queues: 2 planned, 0 unmet
    Vectors: 6 of 6 reserved, 0 left
    Interrupts/s: 64,262 of 200,000 reserved, 135,738 left

    """
  stderr = "moderate: storage can't keep up on 1 vector, so its figures are for 3\n"
  expect run_tool("--vectors 6 --ceiling 200000" + each("", " --first-come"), input)
    == CommandResult { stdout, stderr }
  expect run_tool("--vectors 5 --ceiling 200000 --fallback", input) == CommandResult {
    exit_code: 4,
    stderr: stderr + "moderate: the list needs at least 6 vectors and 24,728 interrupts/s\n",
  }
}

test "a column of empty vectors cells changes nothing" {
  with_column =
    example_queues.utf8_lossy().replace("\n", ",\n").replace("target_us,", "target_us,vectors")
  arguments = "--vectors 8 --ceiling 200000" + each("", " --first-come", " --fallback")
  expect run_tool(arguments, with_column) == run_tool(arguments, example_queues)
}

test "--help explains the vectors column" {
  expect run_tool("--help").stdout.contains("A vectors column")
}

test "a heading is read despite a capital or a no-break space" {
  input = "name,packet_rate,target_us,{each("Vectors", "vectors\u{a0}")}\nweb,800000,50,4\n"
  stdout = """
    Unmet  target   best  best alone  why
    web     50 us  64 us       64 us  needs 129,731 interrupts/s

    Queues: 0 planned, 1 unmet
    Vectors: 0 of 8 reserved, 8 left
    Interrupts/s: 0 of 100,000 reserved, 100,000 left

    """
  expect run_tool("--vectors 8 --ceiling 100000", input) == CommandResult { exit_code: 1, stdout }
}

test "all five headings are read that way, and one that's only alike is ignored" {
  input = """
    Name,Packet_Rate,TARGET_US,Prio\u{200b}rity,vectors\u{a0},Vector
    web,800000,50,0,4,1
    trading,500000,20,9,2,1

    """
  stdout = """
    Planned  target  latency  holdoff  batch  vectors  interrupts/s
    trading   20 us    20 us    12 us     12        2       194,445

    Unmet  target  best  best alone  why
    web     50 us  none       24 us  needs 4 vectors and 129,731 interrupts/s

    Queues: 1 planned, 1 unmet
    Vectors: 2 of 4 reserved, 2 left
    Interrupts/s: 194,445 of 300,000 reserved, 105,555 left

    """
  expect run_tool("--vectors 4 --ceiling 300000", input) == CommandResult { exit_code: 1, stdout }
}

test "two headings for one column refuse the list" {
  input = "name,packet_rate,target_us,vectors,Vectors\nweb,800000,50,4,2\n"
  stderr = "moderate: the header row has more than one column named vectors\n"
  expect run_tool("--vectors 8 --ceiling 200000", input) == CommandResult { exit_code: 2, stderr }
}

test "a batch of 1 meets a target that's below the shortest holdoff" {
  input = """
    name,packet_rate,target_us
    control,100,20
    sensor,20000,5
    trading,500000,55
    web,800000,56

    """
  stdout = """
    Planned  target  latency  holdoff  batch  vectors  interrupts/s
    control   20 us     6 us    50 us      1        1           100

    Unmet    target   best  best alone  why
    sensor     5 us   6 us        6 us  no setting is that fast
    trading   55 us  56 us       56 us  needs 500,000 interrupts/s
    web       56 us  57 us       57 us  needs 215,000 interrupts/s

    Queues: 1 planned, 3 unmet
    Vectors: 1 of 8 reserved, 7 left
    Interrupts/s: 100 of 200,000 reserved, 199,900 left

    """
  expect run_tool("--vectors 8 --ceiling 200000 --min-holdoff-us 50", input)
    == CommandResult { exit_code: 1, stdout }
}

test "the default card's lowest latency is 6 us, at a batch of 1" {
  input = """
    name,packet_rate,target_us
    trading,500000,6
    sensor,20000,7
    control,100,6

    """
  stdout = """
    Planned  target  latency  holdoff  batch  vectors  interrupts/s
    trading    6 us     6 us     2 us      1        1       500,000
    sensor     7 us     6 us     2 us      1        1        20,000

    Unmet    target  best  best alone  why
    control    6 us  none        6 us  needs 100 interrupts/s

    Queues: 2 planned, 1 unmet
    Vectors: 2 of 8 reserved, 6 left
    Interrupts/s: 520,000 of 520,000 reserved, 0 left

    """
  expect run_tool("--vectors 8 --ceiling 520000", input) == CommandResult { exit_code: 1, stdout }
}

test "with --fallback too, a batch of 1 isn't charged for the holdoff" {
  input = """
    name,packet_rate,target_us,priority
    control,100,20,1
    probe,100000,0,1
    web,800000,50,

    """
  stdout = """
    Planned  target  latency  holdoff  batch  vectors  interrupts/s
    control   20 us     6 us    50 us      1        1           100

    Late   target  latency  holdoff  batch  vectors  interrupts/s
    probe    0 us     6 us    50 us      1        1       100,000
    web     50 us    62 us    50 us     28        1        47,858

    Queues: 1 planned, 2 late
    Vectors: 3 of 8 reserved, 5 left
    Interrupts/s: 147,958 of 150,000 reserved, 2,042 left
    Priority 0: stretched to 124%
    Ceiling for no stretch: 900,100

    """
  expect run_tool("--vectors 8 --ceiling 150000 --min-holdoff-us 50 --fallback", input)
    == CommandResult { exit_code: 1, stdout }
}

test "a target that no setting meets is stretched from the card's lowest latency" {
  target = each(1, 5)
  input = """
    name,packet_rate,target_us
    web,800000,50
    probe,100000,{target}

    """
  stdout = """
    Late   target  latency  holdoff  batch  vectors  interrupts/s
    web     50 us   158 us   106 us    188        1        13,640
    probe    {target} us    19 us    13 us      4        1        82,693

    Queues: 0 planned, 2 late
    Vectors: 2 of 8 reserved, 6 left
    Interrupts/s: 96,333 of 100,000 reserved, 3,667 left
    Priority 0: stretched to 317%
    Ceiling for no stretch: 145,969

    """
  expect run_tool("--vectors 8 --ceiling 100000 --fallback", input)
    == CommandResult { exit_code: 1, stdout }
}

test "if the card's lowest latency is 0 too, a target of 0 is stretched from 1 us" {
  input = """
    name,packet_rate,target_us
    web,800000,50
    probe,100000,0

    """
  stdout = """
    Late   target  latency  holdoff  batch  vectors  interrupts/s
    web     50 us   550 us   550 us    256        1         4,937
    probe    0 us    11 us    11 us    253        1        90,946

    Queues: 0 planned, 2 late
    Vectors: 2 of 8 reserved, 6 left
    Interrupts/s: 95,883 of 100,000 reserved, 4,117 left
    Priority 0: stretched to 1,100%
    Ceiling for no stretch: 123,047

    """
  expect run_tool("--vectors 8 --ceiling 100000 --fallback --interrupt-us 0 --packet-ns 0", input)
    == CommandResult { exit_code: 1, stdout }
}

fn options_for(card: Card, supply: Share) -> Text {
  "--vectors {supply.vectors} --ceiling {supply.rate} --min-holdoff-us {card.min_holdoff_us}"
    + " --max-holdoff-us {card.max_holdoff_us} --max-batch {card.max_batch}"
    + " --vector-packet-rate {card.vector_packet_rate} --interrupt-us {card.interrupt_us}"
    + " --packet-ns {card.packet_ns}"
}

// The column of priorities is left out if they're all 0, and that of vectors if it would be empty.
fn list_of(queues: [Queue]) -> Text {
  has_priorities = queues.any(queue => queue.priority > 0)
  has_vectors = queues.any(queue => queue.asked_vectors is not none)
  var list = "name,packet_rate,target_us" + if has_vectors { ",vectors" } else { "" }
  list.add(if has_priorities { ",priority\n" } else { "\n" })
  for queue in queues {
    list.add("{queue.name},{queue.packet_rate},{queue.target_us}")
    if has_vectors { list.add(",") }
    if queue.asked_vectors is some(asked) { list.add_int(asked) }
    list.add(if has_priorities { ",{queue.priority}\n" } else { "\n" })
  }

  list
}

test "in every run, any list prints what planning one queue at a time gives" (
  small: SmallCard,
  contest: Contest,
) {
  card = small.card()
  supply = contest.supply(card)
  queues = contest.queues(card)
  plan = model.plan_in_order(card, supply, queues)
  input = list_of(queues)
  arguments = options_for(card, supply) + each("", " --in-order")
  result = run_in_any_order(arguments, input)
  expect plain_lines(result.stdout) == expected_lines(queues, plan)
  expect result.exit_code == if plan.outcomes.any(outcome => outcome is :unmet(_)) { 1 } else { 0 }
  expect result.stderr == expected_warnings(card, queues)
}

test "with --fallback, any list prints what the plain planner gives" (
  small: SmallCard,
  squeeze: Squeeze,
) {
  card = small.card()
  supply = squeeze.supply(card)
  queues = squeeze.queues(card)
  arguments = options_for(card, supply) + each(" --fallback", " --fallback --in-order")
  result = run_tool(arguments, list_of(queues))
  if model.plan_with_fallback(card, supply, queues) is some(plan) {
    lines = expected_fallback_lines(queues, plan)
    expect plain_lines(result.stdout) == lines and result.stderr == expected_warnings(card, queues)
    expect result.exit_code == if lines.any(line => line.starts_with("Late ")) { 1 } else { 0 }
  } else {
    expect result.exit_code == 4 and result.stdout == ""
  }
}

fn expect_refusal(arguments: Str, message: Str, input: Str = "") {
  result = run_tool(arguments, input)
  expect result.exit_code == 2 and result.stdout == ""
  expect result.stderr.contains(message)
}

test "bad options and bad input are refused with 2" {
  expect_refusal("web.csv --vectors 4", "--ceiling")
  expect_refusal("web.csv --vectors 4 --ceiling 9 --max-batch 0", "must be from 1 to 65,535")
  expect_refusal("web.csv --vectors 4 --ceiling 9 --max-holdoff-us 1", "is above --max-holdoff-us")
  expect_refusal(
    "web.csv --vectors 8 --ceiling 200000 --packet-ns 1000000001",
    "--packet-ns: must be from 0 to 1,000,000,000",
  )
  expect_refusal(
    "web.csv --vectors 4 --ceiling 9 --in-order --first-come",
    "--in-order and --first-come can't both be given",
  )
  expect_refusal(
    "web.csv --vectors 4 --ceiling 9 --fallback --first-come",
    "--fallback and --first-come can't both be given",
  )
  expect_refusal("x --vectors 4 --ceiling 9", "moderate: \"x\": no such file or folder\n")
  expect_refusal("--vectors 4 --ceiling 9", "queue named web, on line 3\n", web + "web,1,2\n")
  expect_refusal(
    "--vectors 8 --ceiling 200000",
    "priority: must be a whole number, on line 3\n",
    "name,packet_rate,target_us,priority\nweb,800000,50,1\nbackup,300000,1000,low\n",
  )
  expect_refusal(
    "--vectors 8 --ceiling 200000",
    "vectors: must be a whole number, on line 3\n",
    "name,packet_rate,target_us,vectors\nweb,800000,50,2\nbackup,300000,1000,auto\n",
  )
  expect_refusal(
    "--vectors 8 --ceiling 200000",
    "more than one column named vectors\n",
    "name,vectors,packet_rate,target_us,vectors\nweb,2,800000,50,2\n",
  )
}

test "two stray quotes refuse the list, and don't hide the queues between them" {
  input = """
    name,packet_rate,target_us,note
    web,800000,50,"front end
    storage,2400000,200,disks
    backup,300000,1000,rack 19"
    control,100,500,

    """
  expect run_tool("--vectors 8 --ceiling 200000", input)
    == CommandResult { exit_code: 2, stderr: "moderate: a quote isn't closed, on line 2\n" }
}

test "a reader that goes away ends the tool with 141" {
  with_tool(() => {
    process = start_command("web.csv --vectors 4 --ceiling 50000")
    process.close_output()
    expect process.wait_for_exit(1m) == 141
  })
}
