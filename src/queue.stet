// A receive queue as the list gives it, and the vectors that it's spread over.
import ./card { Amount, Card, Load, Positive }

pub data Queue {
  name: Text,
  packet_rate: Amount,
  target_us: Amount,
  priority: Amount = 0,
  asked_vectors: Positive? = none,  // With none, the choice is the planner's.
}

// The queue has just the vectors that it asks for, if they keep up. Otherwise it has the fewest
// that do.
pub spec fn is_spread_over(card: Card, queue: Queue, vectors: Int) -> Bool {
  if queue.asked_vectors is some(asked) and card.keeps_up(queue.packet_rate, asked) {
    return vectors == asked
  }

  card.keeps_up(queue.packet_rate, vectors)
    and every fewer in 1..vectors { not card.keeps_up(queue.packet_rate, fewer) }
}

// Spreads the queue over the vectors that it asks for, but never over too few to keep up (rule 3 of
// NOTES.md).
pub fn Queue.load(self, card: Card) -> Load {
  claim result.packet_rate == @packet_rate and is_spread_over(card, self, result.vectors)
  claim card.keeps_up(@packet_rate, result.vectors)

  // It's never cut down.
  claim if @asked_vectors is some(asked) { result.vectors >= asked }

  least = card.load_on_fewest_vectors(@packet_rate)
  asked = @asked_vectors else return least
  Load { ..least, vectors: max(asked, least.vectors) }
}
