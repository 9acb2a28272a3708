// Reads the list of queues, which is CSV with a header row.
import csv
import ./card { Amount }
import ./names { appearance }
import ./planner { Queue }

const columns = ["name", "packet_rate", "target_us"]

type Name = Text where not it.is_blank() and not appearance(it).is_empty(), "can't be blank"

data Row { name: Name, packet_rate: Amount, target_us: Amount }
Row is csv.Csv

pub type Problem =
  | not_utf8
  | missing_column(Text)
  | repeated_column(Text)
  | repeated_name(line: Int, name: Text)

Problem is Shown {
  fn text(self) -> LogLine {
    match self {
      :not_utf8 => "the list of queues isn't UTF-8"
      :missing_column(column) => "the header row has no column named {column}"
      :repeated_column(column) => "the header row has more than one column named {column}"
      :repeated_name(line, name) => "there's already a queue named {name}, on line {line}"
    }
  }
}

fn check_header(header: [Text]) {
  for column in columns {
    count = header.count(name => name.trim() == column)
    if count == 0 { fail Problem.missing_column(column) }
    if count > 1 { fail Problem.repeated_column(column) }
  }
}

fn new_reader() -> csv.LineReader {
  csv.named_line_reader_with(csv.Options {
    leniency: csv.Leniency { trim_around_quotes: true },
    header_rules: csv.HeaderRules { duplicate_names: :first },
    max_row_bytes: Size.max_items(),
  })
}

// Returns a reader for the rows below a header that ends on this line. `decode` goes through the
// header again for each row, so this one's has only the names that are read, already trimmed.
fn reader_below(header: [Text], line_number: Int) -> csv.LineReader {
  check_header(header)
  names = header.map(name => if columns.has(name.trim()) { name.trim() } else { "" })
  var reader = new_reader()
  for _ in 1..line_number { _ = reader.add_line("") }
  _ = reader.add_line(names.join(","))
  reader
}

pub fn parse(contents: [u8]) -> List<Queue> {
  // Rule 8 of NOTES.md: there's a queue for each line that isn't blank, apart from the header.
  claim if succeeds {
    contents.utf8() is some(list)
      and result.size == list.lines().count(line => not line.is_blank()) - 1
  }

  text = contents.utf8() else fail Problem.not_utf8
  var reader = new_reader(), queues = List<Queue>(), appearances = Set<Text>()
  for at, line in text.lines() {
    // The reader only skips a line that has nothing on it, and has to see it to keep count.
    is_blank = line.is_blank() and not reader.is_mid_row()
    had_header = not reader.names.is_empty()
    step = reader.add_line(if is_blank { "" } else { line })
    if step is :invalid(kind) { fail csv.ParseError { line: reader.error_line(), kind } }
    if not had_header and not reader.names.is_empty() {
      reader = reader_below(reader.names, at + 1)
    }

    if step is not :row { continue }

    row = reader.decode<Row>(csv.RecordOptions { trim_cells: true })
    if not appearances.add(appearance(row.name)) {
      fail Problem.repeated_name(reader.line, row.name)
    }

    queues.push(Queue { name: row.name, packet_rate: row.packet_rate, target_us: row.target_us })
  }

  if reader.end() is :invalid(kind) { fail csv.ParseError { line: reader.error_line(), kind } }
  check_header(reader.names)  // There may have been no header at all.
  queues
}
