import cores

const supply = Share { vectors: 4, rate: 1000 }

with Budget = Ledger.new(supply)

test "both budgets can be used up exactly" {
  expect reserve(0, Share { vectors: 1, rate: 400 })
  expect reserve(1, Share { vectors: 3, rate: 600 })
  expect Budget.left() == Share { vectors: 0, rate: 0 }
}

test "a queue that's short of either budget holds nothing" {
  need = each(
    Share { vectors: 5, rate: 1 },
    Share { vectors: 1, rate: 1001 },
    Share { vectors: 5, rate: 1001 },
  )
  expect not reserve(0, need)
  expect Budget.holdings().is_empty()
  expect Budget.left() == supply
}

test "a shortage names the budget that's too small" {
  expect supply.shortage(supply) is none
  expect supply.shortage(Share { vectors: 5, rate: 1000 }) == :vectors
  expect supply.shortage(Share { vectors: 4, rate: 1001 }) == :rate
  expect supply.shortage(Share { vectors: 5, rate: 1001 }) == :both
}

test "when three queues race for room for two, exactly two get it" {
  need = each(Share { vectors: 2, rate: 1 }, Share { vectors: 1, rate: 500 })
  granted = simulate(only: [], () => cores.map([0, 1, 2], queue => reserve(queue, need)))
  expect granted.count(is_granted => is_granted) == 2
  for queue, is_granted in granted { expect Budget.holdings().has(queue) == is_granted }
}
