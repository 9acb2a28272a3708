// The order in which queues get their turns: higher priorities first, and then earlier queues.
import ./queue { Queue }

// Each position in a list of this size has exactly one turn.
pub spec fn is_one_each(turns: [Int], size: Int) -> Bool {
  turns.size == size
    and is_permutation(turns, range_list(0, size))
    and (every at in turns { 0 <= at < size })
    and every at in 0..size { turns.has(at) }
}

// The queue at `first` has a higher priority than the one at `second`.
pub spec fn outranks(queues: [Queue], first: Int, second: Int) -> Bool {
  0 <= first < queues.size
    and 0 <= second < queues.size
    and queues[first].priority > queues[second].priority
}

// The queues at these two positions have the same priority, and the one at `first` is earlier.
pub spec fn is_earlier_peer(queues: [Queue], first: Int, second: Int) -> Bool {
  0 <= first < second < queues.size and queues[first].priority == queues[second].priority
}

// Returns the queues' positions in the list, in the order of their turns.
pub fn turns(queues: [Queue]) -> List<Int> {
  claim is_one_each(result, queues.size)
  claim every later in 0..result.size {
    every earlier in 0..later {
      outranks(queues, result[earlier], result[later])
        or is_earlier_peer(queues, result[earlier], result[later])
    }
  }

  List.filled_by(queues.size, at => at).sorted_by(at => -queues[at].priority)
}

// Returns the first turn after `start` that has another priority, or else the number of turns.
pub fn end_of_priority(queues: [Queue], turns: [Int], start: Size) -> Size {
  proved require is_one_each(turns, queues.size)
  require start < turns.size

  claim start < result <= turns.size
  claim every turn in start..result {
    queues[turns[turn]].priority == queues[turns[start]].priority
  }

  claim result == turns.size or queues[turns[result]].priority != queues[turns[start]].priority

  var end = start + 1
  while end < turns.size and queues[turns[end]].priority == queues[turns[start]].priority {
    end += 1
  }

  end
}

// Takes an item for each turn, and puts each at its queue's position.
pub fn in_list_order<T: Plain>(by_turn: [T], turns: [Int]) -> List<T> {
  proved require is_one_each(turns, by_turn.size)

  claim result.size == by_turn.size
  claim every turn, at in turns { identical(result[at], by_turn[turn]) }
  claim is_permutation(result, by_turn)

  var items = copy by_turn
  for turn, at in turns { items[at] = by_turn[turn] }

  prove identical(turns.map(at => items[at]), by_turn)
  prove identical(range_list(0, turns.size).map(at => items[at]), items)
  items
}
