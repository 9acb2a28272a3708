// The order in which queues get their turns: higher priorities first, and then earlier queues.
import ./planner { Queue }

// Returns the queues' positions in the list, in the order of their turns.
pub fn turns(queues: [Queue]) -> List<Int> {
  List.filled_by(queues.size, at => at).sorted_by(at => -queues[at].priority)
}

// Returns the first turn after `start` that has another priority, or else the number of turns.
pub fn end_of_priority(queues: [Queue], turns: [Int], start: Size) -> Size {
  require start < turns.size

  var end = start + 1
  while end < turns.size and queues[turns[end]].priority == queues[turns[start]].priority {
    end += 1
  }

  end
}

// Takes an item for each turn, and puts each at its queue's position.
pub fn in_list_order<T: Plain>(by_turn: [T], turns: [Int]) -> List<T> {
  require by_turn.size == turns.size

  var items = copy by_turn
  for turn, at in turns { items[at] = by_turn[turn] }
  items
}
