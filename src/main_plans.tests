// The plans that the command prints without --fallback.
import sim
import server/scenarios { CommandResult, run_command }
import ./main { run_in_any_order, run_tool, web, with_tool }

with scenarios

test "an unmet queue is reported, and the exit code is 1" {
  stdout = """
    Unmet  target   best  best alone  why
    web     50 us  51 us       51 us  needs 45,969 interrupts/s

    Queues: 0 planned, 1 unmet
    Vectors: 0 of 4 reserved, 4 left
    Interrupts/s: 0 of 45,968 reserved, 45,968 left

    """
  expect run_tool("web.csv --vectors 4 --ceiling 45968") == CommandResult { exit_code: 1, stdout }
}

const tight_queues: [u8] = embed "../examples/tight.csv"
const tight_plan: [u8] = embed "../examples/tight_plan.txt"

test "64 queues under a tight ceiling have just one plan" {
  with_tool(() => {
    scenarios.write_file("tight.csv", tight_queues)
    expect run_command("tight.csv --vectors 128 --ceiling 700000")
      == CommandResult { exit_code: 1, stdout: tight_plan.utf8_lossy() }
  })
}

test "the last queue is the one left without a vector, in every run" {
  input = """
    name,packet_rate,target_us
    full,333333,200
    over,333334,200
    three,999999,200
    four,1000000,200
    idle,0,200

    """
  stdout = """
    Planned  target  latency  holdoff  batch  vectors  interrupts/s
    full     200 us   200 us    99 us     32        1        20,203
    over     200 us   200 us   114 us     27        2        29,240
    three    200 us   200 us    99 us     32        3        60,607
    four     200 us   200 us   105 us     30        4        70,160

    Unmet  target  best  best alone  why
    idle   200 us  none        8 us  needs 1 vector

    Queues: 4 planned, 1 unmet
    Vectors: 10 of 10 reserved, 0 left
    Interrupts/s: 180,210 of 1,000,000 reserved, 819,790 left

    """
  expect run_in_any_order("--vectors 10 --ceiling 1000000 --packet-ns 3000", input)
    == CommandResult { exit_code: 1, stdout }
}

test "higher priorities reserve first, and the tables stay in file order" {
  input = """
    name,packet_rate,target_us,priority
    web,800000,50,1
    storage,2400000,200,
    backup,300000,1000,0
    control,100,500,
    trading,500000,10,5
    sensor,20000,5,0

    """
  stdout = """
    Planned    target   latency  holdoff  batch  vectors  interrupts/s
    web         50 us     50 us    31 us     56        1        45,969
    backup   1,000 us  1,000 us   931 us    256        1         2,243
    control    500 us      6 us     2 us      1        1           100
    trading     10 us     10 us     4 us      4        1       312,500

    Unmet    target    best  best alone  why
    storage  200 us    none       22 us  needs 32,131 interrupts/s
    sensor     5 us  126 us        6 us  no setting is that fast

    Queues: 4 planned, 2 unmet
    Vectors: 4 of 8 reserved, 4 left
    Interrupts/s: 360,812 of 370,000 reserved, 9,188 left

    """
  expect run_tool("--vectors 8 --ceiling 370000" + each("", " --first-come"), input)
    == CommandResult { exit_code: 1, stdout }
}

test "with --first-come, the queues race, so a later one can win" {
  result = run_in_any_order("--vectors 1 --ceiling 200000 --first-come", web + "later,800000,50\n")
  expect result.exit_code == 1 and result.stdout.contains("Queues: 1 planned, 1 unmet\n")
  sim.need_for_release(
    "a run of --first-come in which the later queue wins",
    "--first-come doesn't seem to start a race",
    unless: result.stdout.lines()[1].starts_with("later "),
  )
}

test "--first-come plans a list with quoted cells, whose packets take no time" {
  input = "name,packet_rate,target_us,note\n"
    + `"web, front",800000,50,"rack 19"""`
    + "\nstorage,2400000,200,disks\n"
  stdout = """
    Planned     target  latency  holdoff  batch  vectors  interrupts/s
    web, front   50 us    50 us    45 us    256        1        25,262
    storage     200 us   200 us   195 us    256        3        24,700

    Queues: 2 planned, 0 unmet
    Vectors: 4 of 8 reserved, 4 left
    Interrupts/s: 49,962 of 200,000 reserved, 150,038 left

    """
  expect run_tool("--vectors 8 --ceiling 200000 --first-come --packet-ns 0", input)
    == CommandResult { stdout }
}

test "each option of the card reaches the plan" {
  card = "--min-holdoff-us 7 --max-holdoff-us 20 --max-batch 10 --vector-packet-rate 400000"
    + " --interrupt-us 3 --packet-ns 500"
  output = run_tool("--vectors 4 --ceiling 200000 {card}", web + "idle,0,50\n").stdout
  expect output.lines()[1].words().list().join(" ") == "web 50 us 28 us 20 us 10 2 170,000"
  expect output.lines()[2].words().list().join(" ") == "idle 50 us 4 us 7 us 1 1 0"
}

test "a smaller card limits each queue's holdoff, batch and packets on a vector" {
  input = """
    name,packet_rate,target_us
    web,800000,50
    backup,300000,1000
    storage,2400000,200

    """
  stdout = """
    Planned    target  latency  holdoff  batch  vectors  interrupts/s
    web         50 us    50 us    37 us     32        2        77,366
    backup   1,000 us   113 us   100 us     32        1        19,063

    Unmet    target  best  best alone  why
    storage  200 us  none       91 us  needs 133,125 interrupts/s

    Queues: 2 planned, 1 unmet
    Vectors: 3 of 9 reserved, 6 left
    Interrupts/s: 96,429 of 150,000 reserved, 53,571 left

    """
  card = "--max-holdoff-us 100 --max-batch 32 --vector-packet-rate 400000"
  expect run_tool("--vectors 9 --ceiling 150000 {card}", input)
    == CommandResult { exit_code: 1, stdout }
}

test "a queue is unmet if its one vector couldn't keep up" {
  stdout = """
    Unmet  target  best  best alone  why
    web     50 us  none        none  needs 2 vectors

    Queues: 0 planned, 1 unmet
    Vectors: 0 of 1 reserved, 1 left
    Interrupts/s: 0 of 200,000 reserved, 200,000 left

    """
  expect run_tool("web.csv --vectors 1 --ceiling 200000 --packet-ns 2000")
    == CommandResult { exit_code: 1, stdout }
}

test "a queue is planned on as many vectors as it takes to keep up" {
  stdout = """
    Planned  target  latency  holdoff  batch  vectors  interrupts/s
    web       50 us    50 us    23 us     11        2       151,780

    Queues: 1 planned, 0 unmet
    Vectors: 2 of 8 reserved, 6 left
    Interrupts/s: 151,780 of 200,000 reserved, 48,220 left

    """
  expect run_tool("web.csv --vectors 8 --ceiling 200000 --packet-ns 2000 --in-order")
    == CommandResult { stdout }
}

test "a batch of 1 meets a target that's below the shortest holdoff" {
  input = """
    name,packet_rate,target_us
    control,100,20
    sensor,20000,5
    trading,500000,55
    web,800000,56

    """
  stdout = """
    Planned  target  latency  holdoff  batch  vectors  interrupts/s
    control   20 us     6 us    50 us      1        1           100

    Unmet    target   best  best alone  why
    sensor     5 us   6 us        6 us  no setting is that fast
    trading   55 us  56 us       56 us  needs 500,000 interrupts/s
    web       56 us  57 us       57 us  needs 215,000 interrupts/s

    Queues: 1 planned, 3 unmet
    Vectors: 1 of 8 reserved, 7 left
    Interrupts/s: 100 of 200,000 reserved, 199,900 left

    """
  expect run_tool("--vectors 8 --ceiling 200000 --min-holdoff-us 50", input)
    == CommandResult { exit_code: 1, stdout }
}

test "the default card's lowest latency is 6 us, at a batch of 1" {
  input = """
    name,packet_rate,target_us
    trading,500000,6
    sensor,20000,7
    control,100,6

    """
  stdout = """
    Planned  target  latency  holdoff  batch  vectors  interrupts/s
    trading    6 us     6 us     2 us      1        1       500,000
    sensor     7 us     6 us     2 us      1        1        20,000

    Unmet    target  best  best alone  why
    control    6 us  none        6 us  needs 100 interrupts/s

    Queues: 2 planned, 1 unmet
    Vectors: 2 of 8 reserved, 6 left
    Interrupts/s: 520,000 of 520,000 reserved, 0 left

    """
  expect run_tool("--vectors 8 --ceiling 520000", input) == CommandResult { exit_code: 1, stdout }
}
