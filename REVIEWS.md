# Reviews
The owner has settled all nine questions below. Questions 1, 6 and 7 were faults, and are fixed. The
rest stand as they were, and README.md and NOTES.md give today's rules.

## 2027-01-07, after the `vectors` column
**No bug found.**

### What was tried
- 4,000 drawn cards and lists, against a separate planner written from README.md, which tries every
  setting and percentage. They had priorities, `vectors` cells, ties, idle queues and budgets at their
  edges, with and without `--fallback`. Every row, total, exit code and count of warnings agreed.
- 100 races of 2,048 queues with `--first-come`. The rows always added up, within both budgets.
- About 100 odd lists and options: byte-order marks, line ends, quotes, short and long rows, a list
  pasted twice, invisible and control characters, ways to write a number, and a plan fed back in.
- Links, a slow pipe, odd file names, and closed or full streams.
- 100,000 queues in as many priorities (2 s, or 11 s with `--fallback`), 500,000 columns, 5,000,000
  blank lines, and cells of megabytes.

### For the owner to decide
Each of these was seen, and none breaks a written rule. Unless others are given, the options are
`--vectors 8 --ceiling 200000`.

1. **Should a header that's nearly `vectors` or `priority` be refused, or get a warning?** It counts as
   another column, and is ignored in silence. `web,800000,50,4` under
   `name,packet_rate,target_us,Vectors` is planned on 1 vector at 45,969 interrupts/s, with exit 0.
   On the four that were meant, that setting can raise 141,015. A no-break space after `vectors` does
   the same, though the header looks right. Under `Priority`, with `--vectors 1`, `web,800000,50,0`
   wins over `trading,500000,20,9`.
2. **Should a queue that asks for too few vectors be given more?** This is NOTES.md's open question.
   `storage,2400000,200,1` is planned on 3, with exit 0 and a warning that's only on standard error.
   An engineer who keeps it on one core gets none of that row's figures. The extra vectors can also
   shut out another queue: with `--vectors 3`, a `web,800000,50,1` below it is unmet, though the list
   asks for only 2.
3. **Should a plan warn of a vector that has no time to spare?** With `--packet-ns 1000`,
   `web,1000000,50` is planned at 50 us on one vector, which is then busy all the time. By the card's
   figures, a burst of 1,000 packets takes 1,000 us to handle. It's settled that `--interrupt-us`
   covers such waits, but the plan doesn't show where its default of 5 is too low. The proof that
   vectors keep up also takes a queue's packets to be spread evenly over them.
4. **Is about a minute too long on the largest cards?** With `--max-batch 65535 --max-holdoff-us 65535
   --vectors 9000 --ceiling 20000000 --fallback`, 2,048 queues in as many priorities took 69 s, on one
   core of four. In one priority they took 16 s. A like list took 124 s with the longest holdoff that's
   allowed. On the default card it's a quarter of a second, and only that card has a promised time.
   Queue i, from 0, had the packet rate `i * 7919 % 3000001`, the target `10 + i * 31 % 40` and the
   priority i.
5. **Should a last line with no line end get a warning?** A file that's cut inside its last cell is
   planned as it stands. `web,800000,50,4` without its last byte is planned on 1 vector, with exit 0.

## 2027-01-07, a second look at the same code
**No bug found.**

### What was tried
- 5,000 drawn cards and lists, with numbers of every size up to the limits, on both a plain build and a
  release. Each plan's own figures were fed back in, where they were small enough to give. `best` and
  `best alone` are met as targets, and 1 us less isn't. The totals of exit 4 give a plan, and the
  ceiling for no stretch gives no stretch, but one less doesn't. With `--fallback`, neither a lower
  priority's target nor how the priorities are mixed in the file changed a queue's row.
- 40,000 lists with one or two stray characters, against a separate CSV reader. No queue was lost or
  misread. The program only accepts more: `800.0` is 800, and a form feed or quoted CR around a heading
  is dropped. `800.000` is refused. In 1,500 other bad lists, the message named the right line.
- Every Unicode character in a name, and names made of a million accents, joined emoji or quotes.
- Signals while reading, planning and printing, non-blocking pipes, a terminal, a socket that's reset,
  a limit on the output's size, and 20,000 warnings to a stalled reader. No partial plan had exit 0 or 1.
- 2,048 queues on the default card, on a single core, which took at most 0.14 s.

### For the owner to decide
The five questions above were still open. These were seen too, and each follows the rules as they're
written. The options are again `--vectors 8 --ceiling 200000`, unless others are given.

6. **Should a batch of 1 be charged for the holdoff?** README.md says that a vector interrupts as soon
   as a batch is waiting, so at a batch of 1 no packet waits for the timer. The latency formula, which
   is settled, adds the holdoff anyway. With `--min-holdoff-us 50`, `control,100,20` is unmet, with
   `no setting is that fast` and a `best` of 56 us. By that description, a batch of 1 serves it in 6 us,
   for 100 interrupts/s. The error is on the safe side, and only 2 us on the default card.
7. **Should a target that no setting can meet decide its priority's stretch?** With `--ceiling 100000
   --fallback`, `web,800000,50` and `probe,100000,1` are stretched to 1,700%, so `web` gets 850 us and
   `probe` 17 us. With a target of 8 us for `probe`, which is the card's lowest latency, they get
   125 us and 20 us. So writing 0 or 1 for "as fast as possible" can cost the other queues dearly.
8. **Should a queue that's unmet lose its vectors to a lower priority?** With `--vectors 1`,
   `trading,500000,10,9` is refused for its rate alone, and `web,800000,50,0` then takes the vector.
   `trading` is shown with a `best` of `none` and `needs 1 vector and 312,500 interrupts/s`, though it
   had the first turn, and would have been planned with a target of 14 us. NOTES.md allows this.
9. **Should README.md warn that a higher ceiling can make a queue miss its target?** With `--fallback`,
   examples/queues.csv has `storage` on time at a ceiling of 225,000, and late, at 320 us, at 230,000.
   Without it, and with `--vectors 200`, examples/tight.csv has 16 queues planned at 35,000, and 8 at
   40,000. An engineer who rounds the ceiling up can't count on keeping what was on time.
