// The options and lists that the command refuses, with the exit code 2.
import server/scenarios { CommandResult }
import ./main { run_tool, web }

with scenarios

fn expect_refusal(arguments: Str, message: Str, input: Str = "") {
  result = run_tool(arguments, input)
  expect result.exit_code == 2 and result.stdout == ""
  expect result.stderr.contains(message)
}

test "bad options and bad input are refused with 2" {
  expect_refusal("web.csv --vectors 4", "--ceiling")
  expect_refusal("web.csv --vectors 4 --ceiling 9 --max-batch 0", "must be from 1 to 65,535")
  expect_refusal("web.csv --vectors 4 --ceiling 9 --max-holdoff-us 1", "is above --max-holdoff-us")
  expect_refusal(
    "web.csv --vectors 8 --ceiling 200000 --packet-ns 1000000001",
    "--packet-ns: must be from 0 to 1,000,000,000",
  )
  expect_refusal(
    "web.csv --vectors 4 --ceiling 9 --in-order --first-come",
    "--in-order and --first-come can't both be given",
  )
  expect_refusal(
    "web.csv --vectors 4 --ceiling 9 --fallback --first-come",
    "--fallback and --first-come can't both be given",
  )
  expect_refusal("x --vectors 4 --ceiling 9", "moderate: \"x\": no such file or folder\n")
  expect_refusal("--vectors 4 --ceiling 9", "queue named web, on line 3\n", web + "web,1,2\n")
  expect_refusal(
    "--vectors 8 --ceiling 200000",
    "priority: must be a whole number, on line 3\n",
    "name,packet_rate,target_us,priority\nweb,800000,50,1\nbackup,300000,1000,low\n",
  )
  expect_refusal(
    "--vectors 8 --ceiling 200000",
    "vectors: must be a whole number, on line 3\n",
    "name,packet_rate,target_us,vectors\nweb,800000,50,2\nbackup,300000,1000,auto\n",
  )
  expect_refusal(
    "--vectors 8 --ceiling 200000",
    "more than one column named vectors\n",
    "name,vectors,packet_rate,target_us,vectors\nweb,2,800000,50,2\n",
  )
}

test "--fallback and --first-come are refused together, even for a list that fits" {
  expect_refusal(
    "--vectors 8 --ceiling 200000 --fallback --first-come",
    "--fallback and --first-come can't both be given",
    web,
  )
}

test "two headings for one column refuse the list" {
  input = "name,packet_rate,target_us,vectors,Vectors\nweb,800000,50,4,2\n"
  stderr = "moderate: the header row has more than one column named vectors\n"
  expect run_tool("--vectors 8 --ceiling 200000", input) == CommandResult { exit_code: 2, stderr }
}

test "a capital makes a name new, but an invisible character doesn't" {
  input = web + "Web,100,500\nw\u{200b}eb,300000,1000\n"
  expect_refusal("--vectors 8 --ceiling 200000", "on line 4", input)
}

test "two stray quotes refuse the list, and don't hide the queues between them" {
  input = """
    name,packet_rate,target_us,note
    web,800000,50,"front end
    storage,2400000,200,disks
    backup,300000,1000,rack 19"
    control,100,500,

    """
  expect run_tool("--vectors 8 --ceiling 200000", input)
    == CommandResult { exit_code: 2, stderr: "moderate: a quote isn't closed, on line 2\n" }
}
