// How the list's columns reach the plan: first the vectors column, and then the headings.
import server/scenarios { CommandResult }
import ./main { example_queues, run_tool }

with scenarios

test "a queue reserves the vectors that it asks for, even if it's idle" {
  input = """
    name,packet_rate,target_us,vectors
    web,800000,50,4
    storage,2400000,200,
    backup,300000,1000,1
    idle,0,500,2

    """
  stdout = """
    Planned    target   latency  holdoff  batch  vectors  interrupts/s
    web         50 us     50 us    37 us     32        4       129,731
    storage    200 us    200 us   135 us    240        3        32,131
    backup   1,000 us  1,000 us   931 us    256        1         2,243
    idle       500 us      6 us     2 us      1        2             0

    Queues: 4 planned, 0 unmet
    Vectors: 10 of 10 reserved, 0 left
    Interrupts/s: 164,105 of 200,000 reserved, 35,895 left

    """
  expect run_tool("--vectors 10 --ceiling 200000", input) == CommandResult { stdout }
}

test "a queue that asks for more vectors than are left is unmet" {
  input = """
    name,packet_rate,target_us,vectors
    web,800000,50,4
    storage,2400000,200,6
    backup,300000,1000,
    bulk,900000,400,4294967295

    """
  stdout = """
    Planned    target   latency  holdoff  batch  vectors  interrupts/s
    web         50 us     50 us    37 us     32        4       129,731
    backup   1,000 us  1,000 us   931 us    256        1         2,243

    Unmet    target  best  best alone  why
    storage  200 us  none       57 us  needs 6 vectors
    bulk     400 us  none        none  needs 4,294,967,295 vectors and 900,000 interrupts/s

    Queues: 2 planned, 2 unmet
    Vectors: 5 of 8 reserved, 3 left
    Interrupts/s: 131,974 of 200,000 reserved, 68,026 left

    """
  expect run_tool("--vectors 8 --ceiling 200000", input) == CommandResult { exit_code: 1, stdout }
}

test "an unmet queue's best latencies and its need are on its own vectors" {
  input = """
    vectors,name,priority,packet_rate,target_us
    4,web,,800000,50
     2 ,trading,2,500000,20
    ,backup,,300000,1000

    """
  stdout = """
    Planned    target   latency  holdoff  batch  vectors  interrupts/s
    trading     20 us     20 us    12 us     12        2       194,445
    backup   1,000 us  1,000 us   931 us    256        1         2,243

    Unmet  target   best  best alone  why
    web     50 us  62 us       24 us  needs 129,731 interrupts/s

    Queues: 2 planned, 1 unmet
    Vectors: 3 of 16 reserved, 13 left
    Interrupts/s: 196,688 of 300,000 reserved, 103,312 left

    """
  expect run_tool("--vectors 16 --ceiling 300000", input) == CommandResult { exit_code: 1, stdout }
}

test "a queue that asks for too few vectors gets enough, with a warning" {
  input = "name,packet_rate,target_us,vectors\nstorage,2400000,200,1\nexact,2400000,200,3\n"
  stdout = """
    Planned  target  latency  holdoff  batch  vectors  interrupts/s
    storage  200 us   200 us   135 us    240        3        32,131
    exact    200 us   200 us   135 us    240        3        32,131

    Queues: 2 planned, 0 unmet
    Vectors: 6 of 6 reserved, 0 left
    Interrupts/s: 64,262 of 200,000 reserved, 135,738 left

    """
  stderr = "moderate: storage can't keep up on 1 vector, so its figures are for 3\n"
  expect run_tool("--vectors 6 --ceiling 200000" + each("", " --first-come"), input)
    == CommandResult { stdout, stderr }
  expect run_tool("--vectors 5 --ceiling 200000 --fallback", input) == CommandResult {
    exit_code: 4,
    stderr: stderr + "moderate: the list needs at least 6 vectors and 24,728 interrupts/s\n",
  }
}

test "the vectors that a queue gets beyond those it asks for can leave another unmet" {
  input = """
    name,packet_rate,target_us,vectors
    storage,2400000,200,1
    web,800000,50,1

    """
  stdout = """
    Planned  target  latency  holdoff  batch  vectors  interrupts/s
    storage  200 us   200 us   135 us    240        3        32,131

    Unmet  target  best  best alone  why
    web     50 us  none       15 us  needs 1 vector

    Queues: 1 planned, 1 unmet
    Vectors: 3 of 3 reserved, 0 left
    Interrupts/s: 32,131 of 200,000 reserved, 167,869 left

    """
  stderr = "moderate: storage can't keep up on 1 vector, so its figures are for 3\n"
  expect run_tool("--vectors 3 --ceiling 200000", input)
    == CommandResult { exit_code: 1, stdout, stderr }
}

test "a column of empty vectors cells changes nothing" {
  with_column =
    example_queues.utf8_lossy().replace("\n", ",\n").replace("target_us,", "target_us,vectors")
  arguments = "--vectors 8 --ceiling 200000" + each("", " --first-come", " --fallback")
  expect run_tool(arguments, with_column) == run_tool(arguments, example_queues)
}

test "a heading is read despite a capital or a no-break space" {
  input = "name,packet_rate,target_us,{each("Vectors", "vectors\u{a0}")}\nweb,800000,50,4\n"
  stdout = """
    Unmet  target   best  best alone  why
    web     50 us  64 us       64 us  needs 129,731 interrupts/s

    Queues: 0 planned, 1 unmet
    Vectors: 0 of 8 reserved, 8 left
    Interrupts/s: 0 of 100,000 reserved, 100,000 left

    """
  expect run_tool("--vectors 8 --ceiling 100000", input) == CommandResult { exit_code: 1, stdout }
}

test "all five headings are read that way, and one that's only alike is ignored" {
  input = """
    Name,Packet_Rate,TARGET_US,Prio\u{200b}rity,vectors\u{a0},Vector
    web,800000,50,0,4,1
    trading,500000,20,9,2,1

    """
  stdout = """
    Planned  target  latency  holdoff  batch  vectors  interrupts/s
    trading   20 us    20 us    12 us     12        2       194,445

    Unmet  target  best  best alone  why
    web     50 us  none       24 us  needs 4 vectors and 129,731 interrupts/s

    Queues: 1 planned, 1 unmet
    Vectors: 2 of 4 reserved, 2 left
    Interrupts/s: 194,445 of 300,000 reserved, 105,555 left

    """
  expect run_tool("--vectors 4 --ceiling 300000", input) == CommandResult { exit_code: 1, stdout }
}
