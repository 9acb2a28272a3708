// Reads the list of queues, which is CSV with a header row.
import csv
import ./card { Amount }
import ./planner { Queue }

const columns = ["name", "packet_rate", "target_us"]

type Name = Text where not it.is_blank(), "can't be blank"

data Row { name: Name, packet_rate: Amount, target_us: Amount }
Row is csv.Csv

pub type Problem = not_utf8 | missing_column(Text) | repeated_name(line: Int, name: Text)

Problem is Shown {
  fn text(self) -> LogLine {
    match self {
      :not_utf8 => "the list of queues isn't UTF-8"
      :missing_column(column) => "the header row has no column named {column}"
      :repeated_name(line, name) => "there's already a queue named {name}, on line {line}"
    }
  }
}

pub fn parse(contents: [u8]) -> List<Queue> {
  text = contents.utf8() else fail Problem.not_utf8
  var reader = csv.named_reader(text, ',')
  reader.rename_columns(column => column.trim())
  for column in columns {
    if not reader.names.has(column) { fail Problem.missing_column(column) }
  }

  var queues = List<Queue>(), names = Set<Text>()
  while reader.next() {
    row = reader.decode<Row>(csv.RecordOptions { trim_cells: true })
    if not names.add(row.name) { fail Problem.repeated_name(reader.line, row.name) }
    queues.push(Queue { name: row.name, packet_rate: row.packet_rate, target_us: row.target_us })
  }

  queues
}
