import ./card { Setting }
import ./samples { sample_card }

const supply = Share { vectors: 3, rate: 60_000 }

fn schedule_with(latency_us: Size) -> Schedule {
  share = Share { vectors: 2, rate: 45_969 }
  Schedule { setting: Setting { holdoff_us: 31, batch: 56 }, latency_us, share }
}

fn queue_named(name: Str) -> Queue { Queue { name, packet_rate: 800_000, target_us: 55 } }

fn unmet_for(reason: Reason, best: Size?, best_alone: Size?) -> planner.Outcome {
  :unmet(Unmet { reason, best: best.map(schedule_with), best_alone: best_alone.map(schedule_with) })
}

test "each kind of outcome has its row" {
  need = Share { vectors: 2, rate: 20_000 }
  plan = Plan {
    outcomes: [
      unmet_for(:too_tight, 70, 60),
      :planned(schedule_with(50)),
      unmet_for(:short(:rate, need), 1200, 40),
      unmet_for(:short(:vectors, need), none, 40),
      unmet_for(:short(:both, need), none, none),
    ],
    supply,
    left: Share { vectors: 1, rate: 14_031 },
  }

  expect render(["a", "b", "c", "d", "e"].map(queue_named), plan) == """
    Planned  target  latency  holdoff  batch  vectors  interrupts/s
    b         55 us    50 us    31 us     56        2        45,969

    Unmet  target      best  best alone  why
    a       55 us     70 us       60 us  no setting is that fast
    c       55 us  1,200 us       40 us  needs 20,000 interrupts/s
    d       55 us      none       40 us  needs 2 vectors
    e       55 us      none        none  needs 2 vectors and 20,000 interrupts/s

    Queues: 1 planned, 4 unmet
    Vectors: 2 of 3 reserved, 1 left
    Interrupts/s: 45,969 of 60,000 reserved, 14,031 left

    """
}

test "a table with no rows is left out" {
  expect render([], Plan { outcomes: [], supply, left: supply }) == """
    Queues: 0 planned, 0 unmet
    Vectors: 0 of 3 reserved, 3 left
    Interrupts/s: 0 of 60,000 reserved, 60,000 left

    """
}

test "a name can't send control characters to the terminal" {
  left = Share { vectors: 1, rate: 14_031 }
  plan = Plan { outcomes: [:planned(schedule_with(50))], supply, left }
  expect render([queue_named("a\n\u{1b}b")], plan).contains("a\u{fffd}\u{fffd}b")
}

test "a warning has a name that's safe to print, and commas in its numbers" {
  queue = Queue { ..queue_named("a\n\u{1b}b"), asked_vectors: 1000 }
  expect vectors_warning(Card { ..sample_card, vector_packet_rate: 1 }, queue)
    == "a\u{fffd}\u{fffd}b can't keep up on 1,000 vectors, so its figures are for 800,000"
}

test "a long name doesn't make the other rows as long" {
  plan = Plan { outcomes: List.filled(2, unmet_for(:too_tight, 70, 60)), supply, left: supply }
  lines = render([queue_named("x".repeat(10_000)), queue_named("b")], plan).lines()
  expect lines[2].starts_with("b ") and lines[2].size < 200
}

type NameSize = Int where 1 <= it <= 400
data Entry { name_size: NameSize, is_planned: Bool }

// Returns the rows of a plan in which each queue has the name that `name_of` gives it.
fn rows_for(entries: [Entry], name_of: fn(Entry) -> Text) -> List<Text> {
  planned = entries.count(entry => entry.is_planned)
  plan = Plan {
    outcomes: entries.map(entry => {
      if entry.is_planned { :planned(schedule_with(50)) } else { unmet_for(:too_tight, 70, 60) }
    }),
    supply: Share { vectors: planned * 2, rate: planned * 45_969 },
    left: Share { vectors: 0, rate: 0 },
  }

  output = render(entries.map(entry => queue_named(name_of(entry))), plan)
  output.lines().filter(line => line.starts_with("x")).map(line => "{line}")
}

test "a row has its whole name and its cells, and no other name makes it long" (
  entries: List<Entry>,
) {
  rows = rows_for(entries, entry => "x".repeat(entry.name_size))
  short_rows = rows_for(entries, _ => "x")
  expect rows.size == entries.size
  for at, entry in entries.sorted_by(entry => not entry.is_planned) {
    cells = short_rows[at][1..].trim()
    expect rows[at].starts_with("x".repeat(entry.name_size) + "  ")
    expect rows[at][entry.name_size..].trim() == cells
    expect rows[at].size <= entry.name_size + cells.size + 100
  }
}

test "names line up by their width on the screen, as far as 80 columns" {
  plan = Plan { outcomes: List.filled(4, unmet_for(:too_tight, 70, 60)), supply, left: supply }
  queues = ["日本", "e\u{301}\u{200e}", "x".repeat(80), "x".repeat(81)].map(queue_named)
  widths = render(queues, plan).lines()[1..5].map(line => unicode.display_width(line))
  cells = "   55 us  70 us       60 us  no setting is that fast"
  expect widths == [80, 80, 80, 81].map(name_width => name_width + cells.size)
}

test "each stretched priority has a line, with commas in its numbers" {
  stretches: List<fallback.Stretch> = [
    fallback.Stretch { priority: 1000, percent: 101 },
    fallback.Stretch { priority: 0, percent: 2500 },
  ]
  plan = fallback.Plan { schedules: [], supply, left: supply, stretches, unstretched_rate: 70_000 }
  expect render_fallback([], plan).lines()[3..] == [
    "Priority 1,000: stretched to 101%",
    "Priority 0: stretched to 2,500%",
    "Ceiling for no stretch: 70,000",
  ]
}
