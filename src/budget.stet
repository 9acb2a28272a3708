// The two budgets that all queues share: the card's vectors and the host's interrupt rate.
import ./card { Amount }

// An amount of both budgets. The rate is in interrupts a second.
pub data Share { vectors: Amount, rate: Amount }

pub type Shortage = vectors | rate | both

// Returns what this share has too little of to cover `need`, or none if it has enough.
pub fn Share.shortage(self, need: Share) -> Shortage? {
  claim (result is none) == (need.vectors <= @vectors and need.rate <= @rate)
  claim (result is some(:vectors | :both)) == (need.vectors > @vectors)
  claim (result is some(:rate | :both)) == (need.rate > @rate)

  match (need.vectors > @vectors, need.rate > @rate) {
    (false, false) => none
    (true, false) => :vectors
    (false, true) => :rate
    (true, true) => :both
  }
}

// Records what each queue holds, by the queue's position in the input.
pub type Ledger { supply: Share, unreserved: Share, held: Map<Int, Share> }
  claim @held.values().sum(share => share.vectors) + @unreserved.vectors == @supply.vectors
  claim @held.values().sum(share => share.rate) + @unreserved.rate == @supply.rate

  // Nothing is given back, so a share that didn't fit never will.
  claim every method {
    @unreserved.vectors <= old @unreserved.vectors and @unreserved.rate <= old @unreserved.rate
  }

pub fn Ledger.new(supply: Share) -> Ledger {
  claim result.supply == supply and result.held.is_empty()

  Ledger { supply, unreserved: supply, held: Map() }
}

pub fn Ledger.left(self) -> Share {
  claim result.vectors == @supply.vectors - @held.values().sum(share => share.vectors)
  claim result.rate == @supply.rate - @held.values().sum(share => share.rate)

  @unreserved
}

pub fn Ledger.holdings(self) -> Map<Int, Share> { @held }

// Takes from both budgets at once, so no queue can hold one without the other.
fn Ledger.hold(edit self, queue: Int, share: Share) {
  require not @held.has(queue), @unreserved.shortage(share) is none

  claim @supply == old @supply and @held.get(queue) == share
  claim every other: Int { other == queue or @held.get(other) == (old @held).get(other) }

  @unreserved = Share {
    vectors: @unreserved.vectors - share.vectors,
    rate: @unreserved.rate - share.rate,
  }

  @held[queue] = share
}

pub locked port Budget = Ledger { left, holdings, hold }

// Reserves all of `need` for a queue that holds nothing yet, or else none of it. Returns whether it
// did.
pub fn reserve(queue: Int, need: Share) -> Bool {
  claim last Budget.left returned left and result == (left.shortage(need) is none)
  claim Budget.hold.calls.size == if result { 1 } else { 0 }
  claim before Budget.hold(holder, share) { holder == queue and share == need }

  // Without the block, another core could take what's left between the test and the hold.
  atomic Budget {
    is_enough = Budget.left().shortage(need) is none
    if is_enough { Budget.hold(queue, need) }
    is_enough
  }
}
