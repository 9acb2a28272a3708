// Reads the list of queues, which is CSV with a header row.
import csv
import ./card { Amount, Positive }
import ./names { appearance, visible }
import ./queue { Queue }

const required_columns = ["name", "packet_rate", "target_us"]
const columns = ["name", "packet_rate", "target_us", "priority", "vectors"]

type Name = Text where not it.is_blank() and not appearance(it).is_empty(), "can't be blank"

data Row {
  name: Name,
  packet_rate: Amount,
  target_us: Amount,
  priority: Amount?,
  vectors: Positive?,
}

Row is csv.Csv

pub type Problem =
  | not_utf8
  | missing_column(Text)
  | repeated_column(Text)
  | repeated_name(line: Int, name: Text)

Problem is Shown {
  fn text(self) -> LogLine {
    match self {
      :not_utf8 => "the list of queues isn't UTF-8"
      :missing_column(column) => "the header row has no column named {column}"
      :repeated_column(column) => "the header row has more than one column named {column}"
      :repeated_name(line, name) => "there's already a queue named {name}, on line {line}"
    }
  }
}

fn check_header(header: [Text]) {
  for column in columns {
    count = header.count(name => name.trim() == column)
    if count == 0 and required_columns.has(column) { fail Problem.missing_column(column) }
    if count > 1 { fail Problem.repeated_column(column) }
  }
}

fn new_reader() -> csv.LineReader {
  csv.named_line_reader_with(csv.Options {
    leniency: csv.Leniency { trim_around_quotes: true },
    header_rules: csv.HeaderRules { duplicate_names: :first },
    max_row_bytes: Size.max_items(),
  })
}

// Returns a reader for the rows below a header that's on this line. `decode` goes through the
// header again for each row, so this one's has only the names that are read, already trimmed.
fn reader_below(header: [Text], line_number: Int) -> csv.LineReader {
  check_header(header)
  names = header.map(name => if columns.has(name.trim()) { name.trim() } else { "" })
  var reader = new_reader()
  for _ in 1..line_number { _ = reader.add_line("") }
  _ = reader.add_line(names.join(","))
  reader
}

// A cell never spans lines, or two stray quotes would hide the queues between them.
fn read_line(edit reader: csv.LineReader, line: Str) -> csv.LineResult {
  step = reader.add_line(line)
  if step is :invalid(kind) { fail csv.ParseError { line: reader.error_line(), kind } }
  if reader.end() is :invalid(kind) { fail csv.ParseError { line: reader.error_line(), kind } }
  step
}

pub fn parse(contents: [u8]) -> List<Queue> {
  // Rule 12 of NOTES.md: there's a queue for each line that isn't blank, apart from the header.
  claim if succeeds {
    contents.utf8() is some(list)
      and result.size == list.lines().count(line => not line.is_blank()) - 1
  }

  text = contents.utf8() else fail Problem.not_utf8
  lines = text.lines()
  var reader = new_reader(), has_header = false, queues = List<Queue>(), appearances = Set<Text>()
  for at, line in lines {
    invariant lines[..at].count(read => not read.is_blank()) == queues.size + Int(has_header)

    // The reader only skips a line that has nothing on it, and has to see it to keep count.
    if line.is_blank() {
      _ = reader.add_line("")
      continue
    }

    if not has_header {
      // The whole line is made plain, so that any space may also stand outside a heading's quotes.
      _ = read_line(edit reader, visible(line).lower_ascii())
      reader = reader_below(reader.names, at + 1)
      has_header = true
      continue
    }

    step = read_line(edit reader, line)
    if step is not :row { panic("a line that isn't blank is a row, or is refused") }
    row = reader.decode<Row>(csv.RecordOptions {
      trim_cells: true,
      allow_missing: ["priority", "vectors"],
    })

    if not appearances.add(appearance(row.name)) {
      fail Problem.repeated_name(reader.line, row.name)
    }

    queues.push(Queue {
      name: row.name,
      packet_rate: row.packet_rate,
      target_us: row.target_us,
      priority: row.priority else 0,
      asked_vectors: row.vectors,
    })
  }

  if not has_header { fail Problem.missing_column(columns[0]) }
  queues
}
