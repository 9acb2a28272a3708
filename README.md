# Interrupt Moderation Planner

`moderate` chooses a holdoff time and a batch threshold for each receive queue of an invented network
card. It plans the queues in parallel. Each takes the setting that meets its latency target with the
fewest interrupts, and then reserves its vectors and its share of the host's interrupt rate.

## Running it
    stet release -o out/moderate
    out/moderate examples/queues.csv --vectors 8 --ceiling 200000

The input is CSV with the columns `name`, `packet_rate` (packets a second) and `target_us`, and
optionally `priority` and `vectors`, from a file or standard input. A quoted cell may hold commas and
doubled quotes, but no cell may span lines, in any column or in the header. A quote that's still open
at the end of its line refuses the whole file, and the message names that line.

In a heading, the capitals A to Z make no difference, and nor do invisible characters or spaces of any
kind around it. Two headings for one column refuse the list. Any other heading is ignored with no
warning, even one that's as close as `vector`, so check the spelling of `priority` and `vectors`.

`--vectors` is the card's supply, and `--ceiling` is the most interrupts a second that the host
allows. `--help` lists the options that describe the card. The example prints:

    Planned    target   latency  holdoff  batch  vectors  interrupts/s
    web         50 us     50 us    31 us     56        1        45,969
    storage    200 us    200 us   135 us    240        3        32,131
    backup   1,000 us  1,000 us   931 us    256        1         2,243
    control    500 us      6 us     2 us      1        1           100

    Unmet    target   best  best alone  why
    trading   10 us  20 us       14 us  needs 312,500 interrupts/s
    sensor     5 us   6 us        6 us  no setting is that fast

    Queues: 4 planned, 2 unmet
    Vectors: 6 of 8 reserved, 2 left
    Interrupts/s: 80,443 of 200,000 reserved, 119,557 left

Latencies and rates are worst cases. An unmet queue's `best` is the lowest latency that it could get
from what's left, if no other unmet queue took any. `best alone` is what it could get with the card
and the host to itself. `none` means that no setting fits at any latency.

If the budget is too small for all the queues, higher priorities reserve first. A priority is a whole
number, and an empty cell, or no such column, means 0. Within one priority, the queues that are
earlier in the file win, so the same list and options always give the same plan. `--in-order` means
that default. With `--first-come`, the queues of each priority race and those that reserve first win,
so two runs may differ. Giving both is refused. The tables are always in the order of the file.

**A higher ceiling can make an on-time queue late or unmet,** with or without `--fallback`, because
another queue may then get a faster setting, and leave less for the rest. With `--fallback`, the
example's `storage` is on time at a ceiling of 225,000, and late at 230,000. So plan again whenever the
ceiling changes. A higher priority protects a queue from lower ones, which only get what it leaves,
apart from their vectors and floors with `--fallback`.

It exits with 0 if every queue is planned, 1 if any is unmet or late, 2 for bad options or input, 3 if
the plan couldn't be written, and 4 if `--fallback` has no plan. If its reader goes away, as with
`| head`, it ends quietly with 141.

## Choosing a queue's vectors
A queue with a number in the `vectors` column is spread over that many vectors, and reserves them all,
even if it's idle. The number is whole, from 1 to 4,294,967,295. With an empty cell, or no such column,
it gets the fewest vectors that keep up with its packets.

    name,packet_rate,target_us,vectors
    web,800000,50,4
    storage,2400000,200,

All of a queue's figures are worked out on its vectors, with or without `--fallback`. Each vector has a
timer of its own, so `web` needs 129,731 interrupts/s on four, where it needs 45,969 on one.

A queue that asks for more vectors than are left isn't cut down to fit. It's unmet, or with
`--fallback` there's no plan.

A queue that asks for too few to keep up is treated as if its cell were empty, since a vector is never
given more packets than it can carry and handle. Each such queue gets a warning on standard error,
which doesn't change the exit code. With a 1 for `storage`, that's:

    moderate: storage can't keep up on 1 vector, so its figures are for 3

## A setting for every queue
An unmet queue still receives packets. `--fallback` gives every queue a setting, by loosening targets
until they all fit. It can't be given with `--first-come`.

1. **Floors.** Each queue is first allowed its vectors and its floor, which is the lowest interrupt
   rate of any of its settings. If those don't all fit, there's no plan, and the message gives both
   totals.
2. **Stretch.** Each priority then has its turn, highest first. Its room is the ceiling, less what
   higher priorities got, less the floors of lower ones. Its stretch is the least whole percentage,
   from 100 up, at which its queues fit that room together. Each queue is planned for its target times
   that percentage, rounded down. A target below the card's lowest latency counts as that latency
   before it's stretched. If both are 0, it counts as 1 us above 100%.
3. **Leftovers.** Before the next priority, each of this one's late queues, in file order, changes to
   the setting for its own target, if there is one and the extra interrupts still fit the room.

A row shows the queue's own target, even if no setting meets it. A queue is late if its worst-case
latency is above that, and otherwise it's planned. With `--fallback`, the example prints:

    Planned    target   latency  holdoff  batch  vectors  interrupts/s
    backup   1,000 us  1,000 us   931 us    256        1         2,243
    control    500 us      6 us     2 us      1        1           100

    Late     target  latency  holdoff  batch  vectors  interrupts/s
    web       50 us    90 us    59 us    104        1        24,480
    storage  200 us   360 us   291 us    256        3        19,645
    trading   10 us    18 us    10 us     12        1       133,334
    sensor     5 us     6 us     2 us      1        1        20,000

    Queues: 2 planned, 4 late
    Vectors: 8 of 8 reserved, 0 left
    Interrupts/s: 199,802 of 200,000 reserved, 198 left
    Priority 0: stretched to 180%
    Ceiling for no stretch: 412,943

Late queues reserve what their rows show. Each priority that was stretched above 100% has a line, and
if there is any, the last line gives the sum of all queues' rates at 100%.

Only the default card has a promised time, which is under a second for 2,048 queues. With the largest
batches and holdoffs, `--fallback` can take minutes.

## The card
A vector interrupts when its oldest packet has waited for the holdoff, or as soon as a batch of
packets is waiting. Each division here rounds up, unless it says otherwise.

    capacity     = 1,000,000,000 / packet_ns, rounded down, and at most vector_packet_rate
    vectors      = packet_rate / capacity, and at least 1 or the number that the queue asks for
    wait         = holdoff, or 0 at a batch of 1
    latency      = wait + interrupt_us + batch * packet_ns / 1000
    timer_rate   = vectors * 1,000,000 / holdoff, and at most packet_rate
    interrupts/s = timer_rate + (packet_rate - timer_rate) / batch

`capacity` is the packets a second that one vector can both carry and handle. With a `--packet-ns` of
0, it's just `--vector-packet-rate`. A `--packet-ns` above 1,000,000,000 is refused.

The worst traffic keeps every timer firing with lone packets, and sends the rest in bursts that fill
whole batches. With a holdoff of 0, every packet interrupts. So it does at a batch of 1, which never
waits for the holdoff. That gives a card its lowest latency, which is 6 us on the default card.

The latency is for one batch. Any wait behind earlier batches has to be covered by `--interrupt-us`,
and a queue gives no largest burst. Packet rates, interrupt rates and the ceiling are long-run rates,
so a single second may have more.

## What's proved, and what isn't
The proofs are about the card as it's described above, with each queue's packets spread evenly over its
vectors. They cover the planning, with or without `--first-come`. Reading the options and the list is
only tested, apart from the number of queues, and so are printing the plan and the exit code.

A queue's *own vectors* are the number that it asks for. If it asks for none, or for too few to keep
up, they're the fewest that do keep up. Wherever a rule compares a queue's settings, it's on its own
vectors.

**Proved of every finished plan without `--fallback`:**
- A queue only tries to reserve once every queue of higher priority has. In the default order, it
  also waits for the earlier queues of its own priority.
- Each queue has one outcome. A planned queue has a setting in the card's range whose worst-case
  latency meets its own target, and the plan gives that setting's latency, vectors and rate.
- A planned queue has its own vectors, and its rate is the worst case on those. No vector gets more
  packets a second than it can carry and handle.
- No setting that meets a planned queue's target has a lower interrupt rate, and none at that rate is
  faster.
- Each planned queue reserves exactly its vectors and its rate, once. An unmet queue reserves nothing.
- `no setting is that fast` is only given if no setting meets the target. Any other `why` gives the
  least that the queue needs to meet it, and names just the budgets that have less than that left.
- An unmet queue's `best` is the lowest latency that it can get from what's left, and `best alone` is
  the lowest from the whole of both budgets. Either is `none` only if no setting fits.

**Proved with `--fallback`:**
- Each queue has a setting in the card's range and its own vectors, which keep up. The plan gives that
  setting's latency, and its worst-case rate on those vectors.
- The queues' vectors and rates, plus what's left, add up to the supply and the ceiling. So a plan
  never exceeds either.
- There's a plan unless the queues' vectors or floors don't fit, and then the message's two totals are
  right. No other settings or numbers of vectors would fit either, short of giving a queue fewer than
  it asks for.
- A queue is only late if no setting meets its target with what it holds plus what's left, not even a
  batch of 1, which waits for no holdoff. How late it is, and that higher priorities are served first,
  are only tested.
- For a queue that's on time, no setting that meets its target has a lower rate, and none at that rate
  is faster.
- The ceiling for no stretch is the sum of all queues' rates at 100%.

**Proved of the parts:**
- A list that's accepted gives as many queues as it has lines below the header that aren't blank.
- The searches for a setting always end, and never overflow. They give the shortest holdoff that's as
  quiet with the same batch.
- In the long run, no traffic raises more interrupts than a queue's worst-case rate. That rate isn't
  padded: it's at most 2 a second above what the queue's timers and packet rate allow.
- A reservation records the queue's whole share if it fits what's left, and otherwise nothing. No
  other code records a share, and none is given back.
- The setting that's found for a stretched target meets it with the fewest interrupts, and none at
  that rate is faster. A target below the card's lowest latency counts as that latency before it's
  stretched.
- Given some queues and a room that their floors fit, the search for a stretch finds the least
  percentage at which they fit it.
- Changing a target that's below the card's lowest latency to another such target changes neither that
  percentage nor any queue's setting at a given stretch. That the whole plan stays the same is only
  tested.

**Checked on every call.** Without `--fallback`, the cores share one record of what's reserved, which the
proofs can't follow. So the program checks these rules as it runs, and if one is broken, it stops and
prints no plan:
- No queue reserves more than is left, or reserves twice. Given that, it's proved that what the queues
  hold and what's left add up to the supply and the ceiling.
- The planned queues' vectors and rates, plus what's left, add up to the supply and the ceiling. So
  a plan never exceeds either.
- A queue that was refused still doesn't fit once planning has ended. Given that, it's proved that
  no setting meets an unmet queue's target with what's left, not even a batch of 1.

**Only tested:**
- That queues which race never trip those checks. Simulations try many orders, and check both
  budgets at every step. A script races 20,000 queues on real cores, and checks the rows that are
  printed.
- That without `--first-come` earlier queues win and every run gives the same plan, and how ties
  between settings are settled. On drawn cards and lists, in many simulated orders, whole plans are
  compared with a plain planner's, which tries every setting.
- That with `--fallback` each priority gets the right room, no queue is later than its priority's
  stretch allows, leftovers go in file order, and the right stretches are reported. Drawn plans are
  compared with the plain planner's, which tries every percentage too.
- That changing a queue's target never changes the setting of a queue of higher priority. Drawn lists
  are planned before and after such a change, with and without `--fallback`.
- That changing one impossible target to another changes no queue's setting. Drawn lists are planned
  with every such target for one queue, with and without `--fallback`.
- That a column of empty `vectors` cells gives the same answer as no such column, and that just the
  queues that ask for too few vectors get a warning.
- That 2,048 queues on the default card take under a second. A script times them with 1 to 2,048
  priorities.
- That the card's options and the two budgets reach the plan, that it's printed faithfully, and the
  exit code. The command's output is compared with the plain planner's too.
- That packets can really arrive so as to reach the worst-case rate, which one example shows.
- That the latency formula fits the card as it's described. Packets are played through a vector on drawn
  cards. None is slower than the formula, and with any holdoff above 0, some are that slow.
- That queues are planned in parallel with `--first-come`. A release needs a simulated run in which
  a later queue wins. In the default order and with `--fallback`, no plan can show it, so it has
  only been timed by hand. With `--first-come` or `--fallback`, the cores share one priority's queues
  at a time.
- That a good list is accepted, and that each queue has its own line's cells. Drawn lists are read
  back in many layouts. Drawn stray quotes, and names that look blank or alike, are refused.
- That a heading's capitals, invisible characters and surrounding spaces make no difference. Drawn
  headings for all five columns are read, refused if they're repeated, and ignored if they're misspelled.
- That the whole file is read, and every queue is printed. A script plans a list of 200,000 lines.
- That one long cell doesn't lengthen every row, or slow the reading of each.
