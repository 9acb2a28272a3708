# Interrupt Moderation Planner

`moderate` chooses a holdoff time and a batch threshold for each receive queue of an invented network
card. It plans the queues in parallel. Each takes the setting that meets its latency target with the
fewest interrupts, and then reserves its vectors and its share of the host's interrupt rate.

## Running it
    stet release -o out/moderate
    out/moderate examples/queues.csv --vectors 8 --ceiling 200000

The input is CSV with the columns `name`, `packet_rate` (packets a second) and `target_us`, from a
file or standard input. `--vectors` is the card's supply, and `--ceiling` is the most interrupts a
second that the host allows. `--help` lists the options that describe the card. The example prints:

    Planned    target   latency  holdoff  batch  vectors  interrupts/s
    web         50 us     50 us    31 us     56        1        45,969
    storage    200 us    200 us   135 us    240        3        32,131
    backup   1,000 us  1,000 us   931 us    256        1         2,243
    control    500 us      8 us     2 us      1        1           100

    Unmet    target   best  best alone  why
    trading   10 us  20 us       14 us  needs 312,500 interrupts/s
    sensor     5 us   8 us        8 us  no setting is that fast

    Queues: 4 planned, 2 unmet
    Vectors: 6 of 8 reserved, 2 left
    Interrupts/s: 80,443 of 200,000 reserved, 119,557 left

Latencies and rates are worst cases. An unmet queue's `best` is the lowest latency that it could get
from what's left, if no other unmet queue took any. `best alone` is what it could get with the card
and the host to itself. `none` means that no setting fits at any latency.

If the budget is too small for all the queues, those that reserve first win, so two runs may differ.
With `--in-order`, queues that are earlier in the file win, and every run gives the same plan.

It exits with 0 if every queue is planned, 1 if any is unmet, 2 for bad options or input, and 3 if
the output couldn't be written.

## The card
A vector interrupts when its oldest packet has waited for the holdoff, or as soon as a batch of
packets is waiting. Each division here rounds up.

    vectors      = packet_rate / vector_packet_rate, and at least 1
    latency      = holdoff + interrupt_us + batch * packet_ns / 1000
    timer_rate   = vectors * 1,000,000 / holdoff, and at most packet_rate
    interrupts/s = timer_rate + (packet_rate - timer_rate) / batch

The worst traffic keeps every timer firing with lone packets, and sends the rest in bursts that fill
whole batches. With a holdoff of 0, every packet interrupts.

## What's proved, and what isn't
**Proved,** for the card as src/card.stet models it:
- Planning one queue gives a setting in the card's range whose worst-case latency meets the target.
  It gives none only if no setting does.
- No setting that meets the target has a lower interrupt rate, and none at that rate is faster.
- The search for an unmet queue's best latency finds the lowest that fits the budget it's given.
- In the long run, no mix of timer and batch interrupts is above a queue's worst-case rate.
- A reservation records the queue's whole share if it fits what's left, and otherwise nothing.
- The vectors and the rates that queues hold, plus what's left, add up to the supply and the ceiling,
  and what's left is never negative. This relies on the check below.

**Checked on every call:** the ledger stops the program sooner than record a share that doesn't fit,
or a second share for one queue.

**Only tested:**
- That queues which race never trip that check. Simulations try many orders, and check both budgets
  at every step.
- That the planner gives each search the right queue and budget, and reserves what its setting
  costs. On small cards, whole plans are compared with trying every setting.
- That the worst-case rate is no higher than it has to be, so that traffic can reach it.
- `--in-order`, reading the input, and printing the plan.
