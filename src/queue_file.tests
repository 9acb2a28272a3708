const header = "name,packet_rate,target_us\n"

fn complaint(contents: [u8]) -> Text {
  _ = parse(contents) catch e { return "{e}" }
  "it was accepted"
}

test "columns may come in any order, with spaces and others beside them" {
  expect parse("target_us, note, name, packet_rate\r\n50, new, rx0, 800000\r\n\r\n9,,rx1,0") == [
    Queue { name: "rx0", packet_rate: 800_000, target_us: 50 },
    Queue { name: "rx1", packet_rate: 0, target_us: 9 },
  ]
}

test "a header alone is a list of no queues" { expect parse(header).is_empty() }

test "a file without its header is refused" {
  expect complaint(each("", "rx0,1,2\n")) == "the header row has no column named name"
  expect complaint("name,packet_rate\n") == "the header row has no column named target_us"
}

test "two queues can't have the same name" {
  expect complaint("{header}a,1,2\nb,1,2\na ,3,4\n") == "there's already a queue named a, on line 4"
}

test "a bad cell is reported with its line and column" {
  expect complaint("{header}a,-1,2\n") == "packet_rate: must be from 0 to 4,294,967,295, on line 2"
  expect complaint("{header}a,1,4294967296\n")
    == "target_us: must be from 0 to 4,294,967,295, on line 2"
  expect complaint("{header}a,1,2.5\n") == "target_us: must be a whole number, on line 2"
  expect complaint("{header} ,1,2\n") == "name: can't be blank, on line 2"
  expect complaint("{header}a,1\n")
    == "a row has a different number of cells than the header, on line 2"
}

test "damaged input is read or refused, with no panic" (position: u8, new_byte: u8?) {
  var contents = copy "{header}\"rx,0\",800000,50\nrx1,0,9\n".bytes
  at = Int(position) % contents.size
  if new_byte is some(byte) { contents[at] = byte } else { contents.truncate(at) }
  _ = complaint(contents)
}
