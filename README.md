# Interrupt Moderation Planner

`moderate` is for engineers who set up servers with an invented multi-queue network card. The card
tells the host about new packets by interrupting it. Holding packets back saves interrupts, but it
makes the packets wait. You say how long each receive queue's packets may take, and `moderate` finds
the setting that meets that target with the fewest interrupts, or tells you why it can't.

A queue's setting has two parts:
- The **holdoff** is the longest that the card holds a packet back before it interrupts.
- The **batch** is the number of waiting packets at which it interrupts at once.

All the queues share two budgets, which a plan never exceeds:
- The card has a supply of **vectors**. A vector is a channel for interrupts, with its own timer and
  count of packets. Each queue needs at least one to itself, and a busy queue needs several.
- The host has a **ceiling**, which is the most interrupts a second that it allows.

## Making a plan
List your queues in a CSV file. Give each a name, its packets a second, and its latency target in
microseconds (us). This list is examples/queues.csv:

    name,packet_rate,target_us
    web,800000,50
    storage,2400000,200
    backup,300000,1000
    control,100,500
    trading,500000,10
    sensor,20000,5

Build the program, and give it the list, the card's supply of vectors and the host's ceiling:

    stet release -o out/moderate
    out/moderate examples/queues.csv --vectors 8 --ceiling 200000

It prints this plan:

    Planned    target   latency  holdoff  batch  vectors  interrupts/s
    web         50 us     50 us    31 us     56        1        45,969
    storage    200 us    200 us   135 us    240        3        32,131
    backup   1,000 us  1,000 us   931 us    256        1         2,243
    control    500 us      6 us     2 us      1        1           100

    Unmet    target   best  best alone  why
    trading   10 us  20 us       14 us  needs 312,500 interrupts/s
    sensor     5 us   6 us        6 us  no setting is that fast

    Queues: 4 planned, 2 unmet
    Vectors: 6 of 8 reserved, 2 left
    Interrupts/s: 80,443 of 200,000 reserved, 119,557 left

Each **planned** queue meets its target, and has reserved the vectors and the interrupt rate in its
row. Latencies and rates are worst cases, and the tables are always in the order of the file.

An **unmet** queue reserves nothing. Here `trading` needs more interrupts than are left, and `sensor`
asks for less than the card's lowest latency. An unmet queue's `best` is the lowest latency that it
could get from what's left, if no other unmet queue took any. `best alone` is what it could get with
the card and the host to itself. `none` means that no setting fits at any latency.

With no file, the program reads the list from standard input. `--help` lists the options that describe
your card, which has default figures until you give them.

It exits with 0 if every queue is planned, 1 if any misses its target, 2 for bad options or input, and 3
if the plan couldn't be written. `--fallback`, which is explained below, exits with 4 if it has no plan.
If the program's reader goes away, as with `| head`, it ends quietly with 141.

## Choosing which queues win
If the budgets are too small for all the queues, higher priorities reserve first. To set them, add a
`priority` column of whole numbers. An empty cell, or no such column, means 0.

Within one priority, the queues that are earlier in the file win, so the same list and options always
give the same plan. `--in-order` means that default. With `--first-come`, the queues of each priority
race and those that reserve first win, so two runs may differ. Giving both is refused.

## Choosing a queue's vectors
A queue with a number in the `vectors` column is spread over that many vectors, and reserves them all,
even if it's idle. With an empty cell, or no such column, it gets the fewest vectors that keep up with
its packets. In this list, `web` asks for four, and `storage` leaves the choice to the planner:

    name,packet_rate,target_us,vectors
    web,800000,50,4
    storage,2400000,200,

All of a queue's figures are worked out on its vectors, with or without `--fallback`. Each vector has a
timer of its own, so `web` needs 129,731 interrupts/s on four, where it needs 45,969 on one.

A queue that asks for more vectors than are left isn't cut down to fit. It's unmet, or with
`--fallback` there's no plan.

A queue that asks for too few to keep up is treated as if its cell were empty, since a vector is never
given more packets than it can carry and handle. Each such queue gets a warning on standard error,
which doesn't change the exit code. With a 1 for `storage`, that's:

    moderate: storage can't keep up on 1 vector, so its figures are for 3

## A setting for every queue
An unmet queue still receives packets. `--fallback` gives every queue a setting, by loosening targets
until they all fit. It can't be given with `--first-come`.

1. **Floors.** Each queue is first allowed its vectors and its floor, which is the lowest interrupt
   rate of any of its settings. If those don't all fit, there's no plan, and the message gives both
   totals.
2. **Stretch.** Each priority then has its turn, highest first. Its room is the ceiling, less what
   higher priorities got, less the floors of lower ones. Its stretch is the least whole percentage,
   from 100 up, at which its queues fit that room together. Each queue is planned for its target times
   that percentage, rounded down. A target below the card's lowest latency counts as that latency
   before it's stretched. If both are 0, it counts as 1 us above 100%.
3. **Leftovers.** Before the next priority, each of this one's late queues, in file order, changes to
   the setting for its own target, if there is one and the extra interrupts still fit the room.

A row shows the queue's own target, even if no setting meets it. A queue is **late** if its worst-case
latency is above that, and otherwise it's planned. With `--fallback`, the first example prints:

    Planned    target   latency  holdoff  batch  vectors  interrupts/s
    backup   1,000 us  1,000 us   931 us    256        1         2,243
    control    500 us      6 us     2 us      1        1           100

    Late     target  latency  holdoff  batch  vectors  interrupts/s
    web       50 us    90 us    59 us    104        1        24,480
    storage  200 us   360 us   291 us    256        3        19,645
    trading   10 us    18 us    10 us     12        1       133,334
    sensor     5 us     6 us     2 us      1        1        20,000

    Queues: 2 planned, 4 late
    Vectors: 8 of 8 reserved, 0 left
    Interrupts/s: 199,802 of 200,000 reserved, 198 left
    Priority 0: stretched to 180%
    Ceiling for no stretch: 412,943

Late queues reserve what their rows show. Each priority that was stretched above 100% has a line, and
if there is any, the last line gives the sum of all queues' rates at 100%.

## How the list is read
The list needs a header row with the columns `name`, `packet_rate` and `target_us`, and it may also have
`priority` and `vectors`. A quoted cell may hold commas and doubled quotes, but no cell may span lines,
in any column or in the header. A quote that's still open at the end of its line refuses the whole
file, and the message names that line.

In a heading, the capitals A to Z make no difference, and nor do invisible characters or spaces of any
kind around it. Two headings for one column refuse the list.

## Limits and warnings
Every number that you give is whole, from 0 to 4,294,967,295, as in the card's 32-bit registers. A batch
is from 1 to 65,535, `--vector-packet-rate` and a `vectors` cell are at least 1, and `--packet-ns` is at
most 1,000,000,000.

**A misspelled heading is ignored with no warning,** even one that's as close as `vector`, so check the
spelling of `priority` and `vectors`.

**A higher ceiling can make an on-time queue late or unmet,** with or without `--fallback`, because
another queue may then get a faster setting, and leave less for the rest. With `--fallback`, the
example's `storage` is on time at a ceiling of 225,000, and late at 230,000. So plan again whenever the
ceiling changes. A higher priority protects a queue from lower ones, which only get what it leaves,
apart from their vectors and floors with `--fallback`.

**Only the default card has a promised time,** which is under a second for 2,048 queues. With the
largest batches and holdoffs, `--fallback` can take minutes.

## The card
A vector interrupts when its oldest packet has waited for the holdoff, or as soon as a batch of
packets is waiting. `packet_ns` is the time to handle each packet, `interrupt_us` is the longest time
from raising an interrupt to handling it, and `vector_packet_rate` is the packets a second that one
vector can carry. Each is set by an option, such as `--packet-ns`. Each division here rounds up, unless
it says otherwise.

    capacity     = 1,000,000,000 / packet_ns, rounded down, and at most vector_packet_rate
    vectors      = packet_rate / capacity, and at least 1 or the number that the queue asks for
    wait         = holdoff, or 0 at a batch of 1
    latency      = wait + interrupt_us + batch * packet_ns / 1000
    timer_rate   = vectors * 1,000,000 / holdoff, and at most packet_rate
    interrupts/s = timer_rate + (packet_rate - timer_rate) / batch

`capacity` is the packets a second that one vector can both carry and handle. With a `--packet-ns` of
0, it's just `--vector-packet-rate`.

The worst traffic keeps every timer firing with lone packets, and sends the rest in bursts that fill
whole batches. With a holdoff of 0, every packet interrupts. So it does at a batch of 1, which never
waits for the holdoff. That gives a card its lowest latency, which is 6 us on the default card.

The latency is for one batch. Any wait behind earlier batches has to be covered by `--interrupt-us`,
and a queue gives no largest burst. A packet rate is the most that a queue receives in the long run, in
bursts of any shape. Interrupt rates and the ceiling are long-run rates too, so a single second may have
more.

## What's proved, and what isn't
The proofs are about finished plans, on the card as it's described above, with each queue's packets
spread evenly over its vectors. Where they compare a queue's settings, it's on its own vectors. Those
are the ones that it asks for, or the fewest that keep up if it asks for none or for too few.

**These rules are proved:**
- Each queue has one outcome. A planned or late queue has a setting in the card's range and its own
  vectors, which keep up, and the plan gives its true worst-case latency and rate.
- A planned queue meets its target. No setting that does has a lower rate, and none at that rate is
  faster.
- In the long run, no traffic raises more interrupts than the worst-case rate. That rate is at most 2 a
  second above what the queue's timers and packet rate allow.
- Without `--fallback`, a planned queue reserves exactly its vectors and rate, and an unmet one reserves
  nothing. An unmet queue's `best`, `best alone` and `why` are right. No queue tries to reserve before
  one of higher priority or, without `--first-come`, an earlier one of its own.
- With `--fallback`, what the queues hold and what's left add up to each budget. There's a plan unless
  no settings would fit, and then the message's totals are right. A queue is only late if no setting
  meets its target with what it holds plus what's left. The ceiling for no stretch is the right sum.
- The search for a setting always ends, never overflows, and gives the shortest holdoff that's as quiet
  with the same batch. For a stretched target too, it finds the setting with the fewest interrupts.
- Given a room that some queues' floors fit, the search for a stretch finds the least percentage at
  which they fit it. Which impossible target a queue has makes no difference to that search.
- A list that's accepted gives as many queues as it has lines below the header that aren't blank.

**These rules are checked on every call.** Without `--fallback`, the cores share one record of what's
reserved, which the proofs can't follow. So the program stops, and prints no plan, if one is broken:
- No queue reserves twice or takes more than is left, and what the planned queues hold and what's left
  add up to each budget.
- A queue that was refused still doesn't fit once planning has ended. Given that, it's proved that no
  setting meets an unmet queue's target with what's left.

**The rest is only tested:**
- Reading the options and the list, printing the plan, the warnings and the exit code are tested on
  examples, on drawn input and on lists of up to 200,000 lines.
- Whole plans are compared with a slow planner that tries every setting and percentage. That covers
  other ties between settings, and that every run without `--first-come` gives the same plan. With
  `--fallback`, it covers each priority's room, stretch and leftovers, and so how late a queue is.
- Drawn lists show that a target never changes a higher priority's settings without `--first-come`, and
  that changing one impossible target to another changes no setting in the whole plan.
- Races are simulated in many orders and run on real cores, and never trip the checks above. That the
  queues are planned in parallel is tested with `--first-come`, and was otherwise only timed by hand.
- Packets are played through a vector, to show that none is slower than the latency formula, and that
  traffic can reach that latency, if the holdoff is above 0. One example reaches the worst-case rate.
- A script times 2,048 queues on the default card, and checks that one long cell doesn't slow every row.
