const header = "name,packet_rate,target_us\n"

fn complaint(contents: [u8]) -> Text {
  _ = parse(contents) catch e { return "{e}" }
  "it was accepted"
}

test "columns may come in any order, with spaces and others beside them" {
  expect parse("target_us, note, name, packet_rate\r\n50, new, rx0, 800000\r\n\r\n9,,rx1,0") == [
    Queue { name: "rx0", packet_rate: 800_000, target_us: 50 },
    Queue { name: "rx1", packet_rate: 0, target_us: 9 },
  ]
}

test "a line of spaces is blank, and still counts as a line" {
  expect parse(" \n{header}\t \r\na,1,2\n  ") == [Queue { name: "a", packet_rate: 1, target_us: 2 }]
  expect complaint(" \n{header} \na,1,x\n") == "target_us: must be a whole number, on line 4"
}

test "a queue is read however far down the file it is" {
  contents = "{header}web,800000,50\n" + "\n".repeat(40_000) + "backup,300000,1000\n"
  expect parse(contents).map(queue => queue.name) == ["web", "backup"]
}

test "spaces around a quoted cell are ignored" {
  expect parse("packet_rate, \"name\" , target_us\n1, \"a,b\" , 2\n")
    == [Queue { name: "a,b", packet_rate: 1, target_us: 2 }]
}

test "other columns may share a name, but one that's read may not" {
  expect parse("note,name,packet_rate,target_us,note\nx,a,1,2,y\n")
    == [Queue { name: "a", packet_rate: 1, target_us: 2 }]
  expect complaint("name,packet_rate,target_us,{each("", " ")}target_us\na,1,2,3\n")
    == "the header row has more than one column named target_us"
}

test "a priority is 0 if its cell is empty, or there's no such column" {
  rows = "7,a,1,2\n,b,1,2\n \t,c,1,2\n\"\",d,1,2\n\" \",e,1,2\n 4294967295 ,f,1,2\n"
  expect parse(" priority ,{header}{rows}").map(queue => queue.priority)
    == [7, 0, 0, 0, 0, 4_294_967_295]
  expect parse("{header}a,1,2\n")[0].priority == 0
}

test "a priority is refused as any other number is" {
  start = "name,packet_rate,target_us,priority\na,1,2,3\nb,1,2"
  expect complaint("{start},{each("low", "1.5")}\n")
    == "priority: must be a whole number, on line 3"
  expect complaint("{start},{each("-1", "4294967296")}\n")
    == "priority: must be from 0 to 4,294,967,295, on line 3"
  expect complaint("{start}\n")
    == "a row has a different number of cells than the header, on line 3"
  expect complaint("priority, priority,{header}")
    == "the header row has more than one column named priority"
}

test "a queue asks for no vectors if its cell is empty, or there's no such column" {
  rows = "1,a,1,2\n,b,1,2\n \t,c,1,2\n\"\",d,1,2\n\" \",e,1,2\n 4294967295 ,f,1,2\n"
  expect parse(" vectors ,{header}{rows}").map(queue => queue.asked_vectors)
    == [1, none, none, none, none, 4_294_967_295]
  expect parse("{header}a,1,2\n")[0].asked_vectors is none
}

test "a number of vectors is whole and at least 1, and has one column" {
  start = "name,packet_rate,target_us,vectors\na,1,2,3\nb,1,2"
  expect complaint("{start},{each("auto", "1.5")}\n")
    == "vectors: must be a whole number, on line 3"
  expect complaint("{start},{each("0", "-1", "4294967296")}\n")
    == "vectors: must be from 1 to 4,294,967,295, on line 3"
  expect complaint("{start}\n")
    == "a row has a different number of cells than the header, on line 3"
  expect complaint("vectors, vectors,{header}")
    == "the header row has more than one column named vectors"
}

test "a cell of the header can't span lines" {
  expect complaint("\n\"a\nnote\",\"name\n\",packet_rate,target_us\n\n,a,1,x\n")
    == "a quote isn't closed, on line 2"
}

type Spelling = plain | spaced | quoted | spaced_and_quoted
type Turn = Int where 0 <= it <= 3
data DrawnRow { packet_rate: Amount, target_us: Amount, spelling: Spelling, is_after_blank: Bool }

// Returns a line of these four cells, starting from the one at `turn`.
fn line_of(cells: [Text], turn: Turn, spelling: Spelling) -> Text {
  turned = List.filled_by(4, at => cells[(at + turn) % 4])
  match spelling {
    :plain => turned.join(",") + "\n"
    :spaced => " " + turned.join("\t, ") + " \r\n"
    :quoted => "\"" + turned.join("\",\"") + "\"\r\n"
    :spaced_and_quoted => " \" " + turned.join(" \" , \" ") + " \" \n"
  }
}

test "any list is read back whole, however it's laid out" (
  rows: List<DrawnRow>,
  turn: Turn,
  spelling: Spelling,
) {
  var contents = line_of(["name", "packet_rate", "note", "target_us"], turn, spelling)
  var queues = List<Queue>()
  for at, row in rows {
    if row.is_after_blank { contents.add(" \n") }
    cells: List<Text> = ["rx{at}", "{row.packet_rate}", "7", "{row.target_us}"]
    contents.add(line_of(cells, turn, row.spelling))
    queues.push(Queue { name: "rx{at}", packet_rate: row.packet_rate, target_us: row.target_us })
  }

  expect parse(contents) == queues
}

test "any list's priorities are read back, however it's laid out" (
  priorities: List<Amount?>,
  turn: Turn,
  spelling: Spelling,
) {
  var contents = line_of(["name", "packet_rate", "target_us", "priority"], turn, spelling)
  for at, priority in priorities {
    cell = if priority is some(number) { "{number}" } else { "" }
    contents.add(line_of(["rx{at}", "1", "2", cell], turn, spelling))
  }

  expect parse(contents).map(queue => queue.priority) == priorities.map(priority => priority else 0)
}

test "any list's vectors are read back, however it's laid out" (
  counts: List<Positive?>,
  turn: Turn,
  spelling: Spelling,
) {
  var contents = line_of(["name", "packet_rate", "target_us", "vectors"], turn, spelling)
  var queues = List<Queue>()
  for at, asked_vectors in counts {
    cell = if asked_vectors is some(number) { "{number}" } else { "" }
    contents.add(line_of(["rx{at}", "1", "2", cell], turn, spelling))
    queues.push(Queue { name: "rx{at}", packet_rate: 1, target_us: 2, asked_vectors })
  }

  expect parse(contents) == queues
}

table Column  | heading: Str {
  of_name     | "name"
  of_rate     | "packet_rate"
  of_target   | "target_us"
  of_priority | "priority"
  of_vectors  | "vectors"
}

const invisibles: List<Text> = [
  "\u{200b}",
  "\u{feff}",
  "\u{ad}",
  "\u{200e}",
  "\u{202c}",
  "\u{2060}",
  "\u{fe0f}",
  "\u{e0041}",
]

const spaces: List<Text> = [
  " ",
  "\t",
  "\u{b}",
  "\u{c}",
  "\u{85}",
  "\u{a0}",
  "\u{2009}",
  "\u{2028}",
  "\u{202f}",
  "\u{3000}",
]

fn padding(picks: [u8]) -> Text {
  choices = spaces + invisibles
  picks.map(pick => choices[Int(pick) % choices.size]).join("")
}

// A way to type a heading that makes no difference to it. Each bit of `capitals` is for one letter.
data Typing {
  capitals: u16,
  hidden: List<(u8, u8)>,  // A place in the heading, and the invisible character that goes there.
  around: (List<u8>, List<u8>),
  around_quotes: (List<u8>, List<u8>)?,
}

fn Typing.of(self, heading: Str) -> Text {
  var typed = padding(@around.0)
  for at, letter in heading.char_list() {
    for (place, pick) in @hidden {
      if Int(place) % heading.size == at { typed.add(invisibles[Int(pick) % invisibles.size]) }
    }

    typed.add(if (Int(@capitals) >> at) % 2 == 1 { "{letter}".upper_ascii() } else { "{letter}" })
  }

  typed.add(padding(@around.1))
  (before, after) = @around_quotes else return typed
  "{padding(before)}\"{typed}\"{padding(after)}"
}

const full_row = "Web\u{a0}1,1,2,3,4"

const full_queue = Queue {
  name: "Web\u{a0}1",
  packet_rate: 1,
  target_us: 2,
  priority: 3,
  asked_vectors: 4,
}

test "every column is read, however its heading is typed" (typings: [Typing; 5]) {
  headings = Column.all.map(column => typings[Int(column)].of(column.heading))
  expect parse("{headings.join(",")}\n{full_row}\n") == [full_queue]
}

test "a second heading for a column refuses the list, however the two are typed" (
  typings: [Typing; 5],
  repeated: Column,
  again: Typing,
) {
  headings = Column.all.map(column => typings[Int(column)].of(column.heading))
  expect complaint("{headings.join(",")},{again.of(repeated.heading)}\n{full_row},5\n")
    == "the header row has more than one column named {repeated.heading}"
}

test "a heading with one visible difference is another column" (
  changed: Column,
  place: u8,
  typing: Typing,
) {
  heading = changed.heading
  at = 1 + Int(place) % (heading.size - 1)
  other = each(
    heading[..at] + heading[at + 1..],
    heading[..at] + each("s", " ", "\u{a0}", "\u{301}", "\u{1}") + heading[at..],
  )

  headings = Column.all.map(column => "{column.heading}")
  expect parse("{typing.of(other)},{headings.join(",")}\nx,{full_row}\n") == [full_queue]
}

test "only A to Z count as capitals, and not letters that look like them" {
  other = each("pac\u{212a}et_rate", "PR\u{130}ORITY", "vector\u{17f}", "\u{ff36}ectors")
  expect parse("{other},name,packet_rate,target_us,priority,vectors\nx,{full_row}\n")
    == [full_queue]
}

test "a CR by itself isn't a space, so a file that ends its lines that way is refused" {
  expect complaint("name,packet_rate,target_us,note\ra,1,2,x\r")
    .starts_with("a CR isn't followed by an LF, on line 1")
}

test "a byte-order mark is skipped" { expect parse("\u{feff}{header}a,1,2\n")[0].name == "a" }

test "a quoted name can't span lines" {
  expect complaint("{header}\"a\n \nb\",1,2\n") == "a quote isn't closed, on line 2"
}

test "a quoted cell may hold commas and doubled quotes" {
  expect parse(header + `"web, rack 19""",1,2`)[0].name == `web, rack 19"`
}

test "a quote that's left open refuses the file, and doesn't drop its last queues" {
  expect complaint("{header}a,1,2\n\"b,1,2\nc,1,2\n") == "a quote isn't closed, on line 3"
  expect complaint("\"{header}a,1,2\n") == "a quote isn't closed, on line 1"
}

// The ways to type a cell. `problem` is what's wrong with a line that has no other quotes.
table Quoting     | start: Str | end: Str | problem: Str {
  bare            | ""         | ""       | ""
  quoted          | `"`        | `"`      | ""
  open            | `"`        | ""       | "a quote isn't closed"
  open_spaced     | ` "`       | " "      | "a quote isn't closed"
  open_to_doubled | `"`        | `""`     | "a quote isn't closed"
  only_closed     | ""         | `"`      | "an unquoted cell contains a quote"
}

data QuotedLine { column: Turn, quoting: Quoting, is_after_blank: Bool }

test "each line is one queue, or else the first with a stray quote refuses the list" (
  heading: QuotedLine,
  rows: List<QuotedLine>,
  has_cr: Bool,
) {
  var lines = List<Text>(), first_problem: Text? = none
  for at, line in [heading] + rows {
    if line.is_after_blank { lines.push("") }
    var cells: List<Text> = ["name", "packet_rate", "target_us", "note"]
    if at > 0 { cells = ["rx{at}", "1", "2", "rack 19"] }
    cells[line.column] = "{line.quoting.start}{cells[line.column]}{line.quoting.end}"
    lines.push(cells.join(","))
    if first_problem is none and line.quoting.problem != "" {
      first_problem = "{line.quoting.problem}, on line {lines.size}"
    }
  }

  contents = lines.join(if has_cr { "\r\n" } else { "\n" })
  if first_problem is some(problem) {
    expect complaint(contents).cut_text(" (").0 == problem
  } else {
    expect parse(contents).map(queue => queue.name) == List.filled_by(rows.size, at => "rx{at + 1}")
  }
}

test "names that differ only in case are different" {
  expect parse("{header}a,1,2\nA,1,2\n").map(queue => queue.name) == ["a", "A"]
}

test "text that isn't UTF-8 is refused" {
  expect complaint(concat([header, [0xff], ",1,2\n"])) == "the list of queues isn't UTF-8"
}

test "a header alone is a list of no queues" { expect parse(header).is_empty() }

test "a file without its header is refused" {
  expect complaint(each("", "rx0,1,2\n")) == "the header row has no column named name"
  expect complaint("name,packet_rate\n") == "the header row has no column named target_us"
}

test "two queues can't have the same name" {
  expect complaint("{header}a,1,2\nb,1,2\na ,3,4\n") == "there's already a queue named a, on line 4"
}

test "a name is repeated if it would look like an earlier one in the plan" {
  (first, second) = each(
    ("web", "web\u{a0}"),
    ("web", "\u{feff}web"),
    ("caf\u{e9}", "cafe\u{301}"),
    ("rx\t0", "rx\u{1}0"),
  )
  expect parse("{header}{first},1,2\n{second},3,4\n") fails Problem.repeated_name(3, _)
}

test "a name is blank if nothing of it would show in the plan" {
  expect complaint("{header}{each("\u{200e}", "\u{ad}")},1,2\n")
    == "name: can't be blank, on line 2"
}

// Each piece of a name is typed in one way, and looks another way in the plan.
table Piece        | typed: Str | seen: Str {
  lower            | "e"        | "e"
  upper            | "E"        | "E"
  accented         | "\u{e9}"   | "\u{e9}"
  with_accent      | "e\u{301}" | "\u{e9}"
  space            | " "        | " "
  no_break_space   | "\u{a0}"   | " "
  thin_space       | "\u{2009}" | " "
  zero_width_space | "\u{200b}" | ""
  byte_order_mark  | "\u{feff}" | ""
  soft_hyphen      | "\u{ad}"   | ""
  direction_mark   | "\u{200e}" | ""
  escape           | "\u{1b}"   | "\u{fffd}"
  right_to_left    | "\u{202e}" | "\u{fffd}"
}

type Pieces = List<Piece> where it.size <= 4
type Names = List<Pieces> where it.size <= 4

test "a list is accepted just if each name can be seen, and told from the others" (names: Names) {
  typed = names.map(pieces => pieces.map(piece => piece.typed).join(""))
  contents = header + typed.map(name => "{name},1,2\n").join("")
  var seen = Set<Text>()
  for at, pieces in names {
    look = pieces.map(piece => piece.seen).join("")
    if look.trim().is_empty() {
      expect complaint(contents) == "name: can't be blank, on line {at + 2}"
      return
    }

    if not seen.add(look.trim()) {
      expect parse(contents) fails Problem.repeated_name(line, _) and line == at + 2
      return
    }
  }

  expect parse(contents).map(queue => queue.name) == typed.map(name => "{name.trim()}")
}

test "a bad cell is reported with its line and column" {
  expect complaint("{header}a,-1,2\n") == "packet_rate: must be from 0 to 4,294,967,295, on line 2"
  expect complaint("{header}a,1,4294967296\n")
    == "target_us: must be from 0 to 4,294,967,295, on line 2"
  expect complaint("{header}a,1,2.5\n") == "target_us: must be a whole number, on line 2"
  expect complaint("{header} ,1,2\n") == "name: can't be blank, on line 2"
  expect complaint("{header}\"\"\n")
    == "a row has a different number of cells than the header, on line 2"
  expect complaint("{header}a,1\n")
    == "a row has a different number of cells than the header, on line 2"
}

test "damaged input is read or refused, with no panic" (position: u8, new_byte: u8?) {
  var contents = copy "{header}\"rx,0\",800000,50\nrx1,0,9\n".bytes
  at = Int(position) % contents.size
  if new_byte is some(byte) { contents[at] = byte } else { contents.truncate(at) }
  _ = complaint(contents)
}
