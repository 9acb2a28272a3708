// Reads the list of queues, which is CSV with a header row.
import csv
import ./card { Amount, Positive }
import ./names { appearance, visible }
import ./queue { Queue }

type Name = Text where not it.is_blank() and not appearance(it).is_empty(), "can't be blank"

// These name the fields of Row.
const required_columns = ["name", "packet_rate", "target_us"]
const optional_columns = ["priority", "vectors"]

data Row {
  name: Name,
  packet_rate: Amount,
  target_us: Amount,
  priority: Amount?,
  vectors: Positive?,
}

Row is csv.Csv

pub type Problem =
  | not_utf8
  | missing_column(Text)
  | repeated_column(Text)
  | repeated_name(line: Int, name: Text)

Problem is Shown {
  fn text(self) -> LogLine {
    match self {
      :not_utf8 => "the list of queues isn't UTF-8"
      :missing_column(column) => "the header row has no column named {column}"
      :repeated_column(column) => "the header row has more than one column named {column}"
      :repeated_name(line, name) => "there's already a queue named {name}, on line {line}"
    }
  }
}

// A reader numbers the lines in its messages by counting those that it's given. So it's given an
// empty one, which it skips, in place of each line that isn't for it to read.
fn skip_line(edit reader: csv.LineReader) { _ = reader.add_line("") }

// Returns a reader that expects its header below this many lines.
fn new_reader(lines_above: Size) -> csv.LineReader {
  var reader = csv.named_line_reader_with(csv.Options {
    leniency: csv.Leniency { trim_around_quotes: true },
    header_rules: csv.HeaderRules { duplicate_names: :first },
    max_row_bytes: Size.max_items(),
  })

  for _ in 0..lines_above { skip_line(edit reader) }

  reader
}

// A cell never spans lines, or two stray quotes would hide the queues between them.
fn read_line(edit reader: csv.LineReader, line: Str) -> csv.LineResult {
  step = reader.add_line(line)
  if step is :invalid(kind) { fail csv.ParseError { line: reader.error_line(), kind } }
  if reader.end() is :invalid(kind) { fail csv.ParseError { line: reader.error_line(), kind } }
  step
}

// Returns the column that each heading names, or "" for a heading that's ignored.
fn read_header(line: Str, lines_above: Size) -> List<Text> {
  var reader = new_reader(lines_above)

  // The whole line is made plain, so that any space may also stand outside a heading's quotes.
  _ = read_line(edit reader, visible(line).lower_ascii())
  headings = reader.names.map(heading => heading.trim())

  known = required_columns[..] + optional_columns
  for column in known {
    count = headings.count(heading => heading == column)
    if count == 0 and required_columns.has(column) { fail Problem.missing_column(column) }
    if count > 1 { fail Problem.repeated_column(column) }
  }

  headings.map(heading => if known.has(heading) { heading } else { "" })
}

fn read_queue(edit reader: csv.LineReader, line: Str) -> Queue {
  step = read_line(edit reader, line)
  if step is not :row { panic("a line that isn't blank is a row, or is refused") }
  row = reader.decode<Row>(csv.RecordOptions { trim_cells: true, allow_missing: optional_columns })
  Queue {
    name: row.name,
    packet_rate: row.packet_rate,
    target_us: row.target_us,
    priority: row.priority else 0,
    asked_vectors: row.vectors,
  }
}

// Reads the lines below the header, and refuses a name that looks like an earlier one.
fn read_queues(edit reader: csv.LineReader, lines: [Str]) -> List<Queue> {
  claim if succeeds { result.size == lines.count(line => not line.is_blank()) }

  var queues = List<Queue>(), appearances = Set<Text>()
  for line in lines {
    if line.is_blank() {
      skip_line(edit reader)
      continue
    }

    queue = read_queue(edit reader, line)
    if not appearances.add(appearance(queue.name)) {
      fail Problem.repeated_name(reader.line, queue.name)
    }

    queues.push(queue)
  }

  queues
}

pub fn parse(contents: [u8]) -> List<Queue> {
  // Rule 12 of NOTES.md: there's a queue for each line that isn't blank, apart from the header.
  claim if succeeds {
    contents.utf8() is some(list)
      and result.size == list.lines().count(line => not line.is_blank()) - 1
  }

  text = contents.utf8() else fail Problem.not_utf8
  lines = text.lines()
  header_at = lines.find_where(line => not line.is_blank()) else fail Problem.missing_column("name")
  prove lines[..header_at].count(line => not line.is_blank()) == 0
  columns = read_header(lines[header_at], lines_above: header_at)

  // `decode` goes through the header again for each row, so the rows get a reader whose header has
  // only the columns' names. Otherwise one long heading would slow every row.
  var reader = new_reader(lines_above: header_at)
  _ = reader.add_line(columns.join(","))
  read_queues(edit reader, lines[header_at + 1..])
}
