// The plans that the command prints with --fallback.
import server/scenarios { CommandResult }
import ./main { example_queues, run_tool, web }

with scenarios

test "with --fallback and no late queue, the exit code is 0" {
  input = """
    name,packet_rate,target_us
    web,800000,50
    storage,2400000,200
    backup,300000,1000
    control,100,500

    """
  stdout = """
    Planned    target   latency  holdoff  batch  vectors  interrupts/s
    web         50 us     50 us    31 us     56        1        45,969
    storage    200 us    200 us   135 us    240        3        32,131
    backup   1,000 us  1,000 us   931 us    256        1         2,243
    control    500 us      6 us     2 us      1        1           100

    Queues: 4 planned, 0 late
    Vectors: 6 of 6 reserved, 0 left
    Interrupts/s: 80,443 of 80,443 reserved, 0 left

    """
  expect run_tool("--vectors 6 --ceiling 80443 --fallback", input) == CommandResult { stdout }
}

test "with --fallback, targets are stretched until every queue fits" {
  stdout = """
    Planned    target   latency  holdoff  batch  vectors  interrupts/s
    backup   1,000 us  1,000 us   931 us    256        1         2,243
    control    500 us      6 us     2 us      1        1           100

    Late     target  latency  holdoff  batch  vectors  interrupts/s
    web       50 us    90 us    59 us    104        1        24,480
    storage  200 us   360 us   291 us    256        3        19,645
    trading   10 us    18 us    10 us     12        1       133,334
    sensor     5 us     6 us     2 us      1        1        20,000

    Queues: 2 planned, 4 late
    Vectors: 8 of 8 reserved, 0 left
    Interrupts/s: 199,802 of 200,000 reserved, 198 left
    Priority 0: stretched to 180%
    Ceiling for no stretch: 412,943

    """
  expect run_tool("--vectors 8 --ceiling 200000 --fallback", example_queues)
    == CommandResult { exit_code: 1, stdout }
}

test "only the priority that doesn't fit is stretched, and its leftovers are used" {
  input = """
    name,packet_rate,target_us,priority
    backup,300000,1000,
    web,800000,50,1
    dns,200000,100,1
    video,900000,20,1
    trading,500000,10,2

    """
  stdout = """
    Planned    target   latency  holdoff  batch  vectors  interrupts/s
    backup   1,000 us  1,000 us   931 us    256        1         2,243
    dns        100 us    100 us    78 us     68        1        15,574
    trading     10 us     10 us     4 us      4        1       312,500

    Late   target  latency  holdoff  batch  vectors  interrupts/s
    web     50 us    60 us    38 us     68        1        37,694
    video   20 us    24 us    13 us     24        1       111,219

    Queues: 3 planned, 2 late
    Vectors: 5 of 5 reserved, 0 left
    Interrupts/s: 479,230 of 480,000 reserved, 770 left
    Priority 1: stretched to 120%
    Ceiling for no stretch: 516,286

    """
  expect run_tool("--vectors 5 --ceiling 480000 --fallback", input)
    == CommandResult { exit_code: 1, stdout }
}

test "each priority has a stretch of its own, and the highest is listed first" {
  input = """
    name,packet_rate,target_us,priority
    backup,300000,1000,0
    web,800000,50,0
    trading,500000,10,1000
    video,900000,20,1000

    """
  stdout = """
    Planned    target   latency  holdoff  batch  vectors  interrupts/s
    backup   1,000 us  1,000 us   931 us    256        1         2,243

    Late     target  latency  holdoff  batch  vectors  interrupts/s
    web       50 us   122 us    81 us    144        1        17,816
    trading   10 us    14 us     7 us      8        1       187,501
    video     20 us    28 us    16 us     28        1        92,411

    Queues: 1 planned, 3 late
    Vectors: 4 of 4 reserved, 0 left
    Interrupts/s: 299,971 of 300,000 reserved, 29 left
    Priority 1,000: stretched to 140%
    Priority 0: stretched to 244%
    Ceiling for no stretch: 500,712

    """
  expect run_tool("--vectors 4 --ceiling 300000 --fallback", input)
    == CommandResult { exit_code: 1, stdout }
}

test "with --fallback too, a batch of 1 isn't charged for the holdoff" {
  input = """
    name,packet_rate,target_us,priority
    control,100,20,1
    probe,100000,0,1
    web,800000,50,

    """
  stdout = """
    Planned  target  latency  holdoff  batch  vectors  interrupts/s
    control   20 us     6 us    50 us      1        1           100

    Late   target  latency  holdoff  batch  vectors  interrupts/s
    probe    0 us     6 us    50 us      1        1       100,000
    web     50 us    62 us    50 us     28        1        47,858

    Queues: 1 planned, 2 late
    Vectors: 3 of 8 reserved, 5 left
    Interrupts/s: 147,958 of 150,000 reserved, 2,042 left
    Priority 0: stretched to 124%
    Ceiling for no stretch: 900,100

    """
  expect run_tool("--vectors 8 --ceiling 150000 --min-holdoff-us 50 --fallback", input)
    == CommandResult { exit_code: 1, stdout }
}

test "a target that no setting meets is late, with no stretch" {
  stdout = """
    Planned    target   latency  holdoff  batch  vectors  interrupts/s
    web         50 us     50 us    31 us     56        1        45,969
    storage    200 us    200 us   135 us    240        3        32,131
    backup   1,000 us  1,000 us   931 us    256        1         2,243
    control    500 us      6 us     2 us      1        1           100
    trading     10 us     10 us     4 us      4        1       312,500

    Late    target  latency  holdoff  batch  vectors  interrupts/s
    sensor    5 us     6 us     2 us      1        1        20,000

    Queues: 5 planned, 1 late
    Vectors: 8 of 9 reserved, 1 left
    Interrupts/s: 412,943 of 500,000 reserved, 87,057 left

    """
  expect run_tool("--vectors 9 --ceiling 500000 --fallback", example_queues)
    == CommandResult { exit_code: 1, stdout }
}

test "a target that no setting meets is stretched from the card's lowest latency" {
  target = each(1, 5)
  input = """
    name,packet_rate,target_us
    web,800000,50
    probe,100000,{target}

    """
  stdout = """
    Late   target  latency  holdoff  batch  vectors  interrupts/s
    web     50 us   158 us   106 us    188        1        13,640
    probe    {target} us    19 us    13 us      4        1        82,693

    Queues: 0 planned, 2 late
    Vectors: 2 of 8 reserved, 6 left
    Interrupts/s: 96,333 of 100,000 reserved, 3,667 left
    Priority 0: stretched to 317%
    Ceiling for no stretch: 145,969

    """
  expect run_tool("--vectors 8 --ceiling 100000 --fallback", input)
    == CommandResult { exit_code: 1, stdout }
}

test "if the card's lowest latency is 0 too, a target of 0 is stretched from 1 us" {
  input = """
    name,packet_rate,target_us
    web,800000,50
    probe,100000,0

    """
  stdout = """
    Late   target  latency  holdoff  batch  vectors  interrupts/s
    web     50 us   550 us   550 us    256        1         4,937
    probe    0 us    11 us    11 us    253        1        90,946

    Queues: 0 planned, 2 late
    Vectors: 2 of 8 reserved, 6 left
    Interrupts/s: 95,883 of 100,000 reserved, 4,117 left
    Priority 0: stretched to 1,100%
    Ceiling for no stretch: 123,047

    """
  expect run_tool("--vectors 8 --ceiling 100000 --fallback --interrupt-us 0 --packet-ns 0", input)
    == CommandResult { exit_code: 1, stdout }
}

const web_and_tap = web + "tap,1500000,0\n"

test "a ceiling that just covers the floors gives a plan" {
  stdout = """
    Late  target   latency   holdoff  batch  vectors  interrupts/s
    web    50 us  1,069 us  1,000 us    256        1         4,122
    tap     0 us  1,069 us  1,000 us    256        2         7,852

    Queues: 0 planned, 2 late
    Vectors: 3 of 3 reserved, 0 left
    Interrupts/s: 11,974 of 11,974 reserved, 0 left
    Priority 0: stretched to 17,817%
    Ceiling for no stretch: 1,545,969

    """
  expect run_tool("--vectors 3 --ceiling 11974 --fallback", web_and_tap)
    == CommandResult { exit_code: 1, stdout }
}

test "if the floors don't fit, there's no plan, and the exit code is 4" {
  budgets = each("--vectors 3 --ceiling 11973", "--vectors 2 --ceiling 11974")
  expect run_tool("{budgets} --fallback", web_and_tap) == CommandResult {
    exit_code: 4,
    stderr: "moderate: the list needs at least 3 vectors and 11,974 interrupts/s\n",
  }

  expect run_tool("web.csv --vectors 0 --ceiling 9000 --fallback") == CommandResult {
    exit_code: 4,
    stderr: "moderate: the list needs at least 1 vector and 4,122 interrupts/s\n",
  }
}

const spread_queues = """
  name,packet_rate,target_us,vectors
  web,800000,50,4
  storage,2400000,200,8
  control,100,500,

  """

test "with --fallback, queues are stretched on their own vectors" {
  stdout = """
    Planned  target  latency  holdoff  batch  vectors  interrupts/s
    control  500 us     6 us     2 us      1        1           100

    Late     target  latency  holdoff  batch  vectors  interrupts/s
    web       50 us    65 us    49 us     44        4        97,960
    storage  200 us   260 us   201 us    216        8        50,728

    Queues: 1 planned, 2 late
    Vectors: 13 of 13 reserved, 0 left
    Interrupts/s: 148,788 of 150,000 reserved, 1,212 left
    Priority 0: stretched to 130%
    Ceiling for no stretch: 196,094

    """
  expect run_tool("--vectors 13 --ceiling 150000 --fallback", spread_queues)
    == CommandResult { exit_code: 1, stdout }
}

test "with --fallback, there's no plan if the vectors that are asked for don't fit" {
  expect run_tool("--vectors 12 --ceiling 150000 --fallback", spread_queues) == CommandResult {
    exit_code: 4,
    stderr: "moderate: the list needs at least 13 vectors and 24,554 interrupts/s\n",
  }
}
