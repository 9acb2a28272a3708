# Notes

## Open questions about the spec
None.

## Rules that must always hold
1. A plan never uses more vectors than my card has, and its queues' worst-case interrupt rates never
   add up to more than my host's ceiling.
2. A planned or late queue has a setting that my card accepts. A planned queue's worst-case latency
   meets its target.
3. A planned or late queue's vectors are never given more packets a second than they can carry and
   handle. So one that asks for too few gets the fewest that keep up, with a warning and no change to
   the exit code.
4. A planned or late queue's row gives the true worst-case interrupt rate on the vectors that the row
   shows, and the queue reserves exactly those vectors and that rate.
5. A queue that fails its reservation holds nothing.
6. A queue is only unmet or late if no setting meets its target with what it holds plus what's left,
   not even a batch of 1.
7. The best latency reported for an unmet queue can be had, and can't be beaten.
8. With `--fallback`, every queue gets a setting, so none is unmet. There's no plan only if no
   settings that my card accepts stay within both budgets together.
9. Without `--first-come`, the same list and options always give the same plan.
10. Without `--first-come`, changing a queue's target never changes the setting of a queue of higher
    priority.
11. Changing a target that's below the card's lowest latency to another such target changes no queue's
    setting.
12. Every line below the header that isn't blank is exactly one queue in the plan, or the whole list
    is refused.
13. Headings that differ only in capitals, invisible characters or the spaces around them give the
    same answer.

In rules 6 to 8, a queue is never on fewer vectors than it asks for.

## Other rules
- A stretch, a stretched limit, the totals of a list that doesn't fit and the ceiling for no stretch
  may be larger than 4,294,967,295. They're exact, even where no option could be set so high.
- A vector may be busy all the time, which gets no warning.
- The planner doesn't look for the largest set of queues that fits, so one busy queue can shut out
  many quiet ones. A queue after an unmet one is still planned if it fits, even if its priority is
  lower, and may take the vectors that the unmet one would have needed.
- Of two settings with the same interrupt rate and latency, a queue gets the smaller batch. If
  that ties too, it gets the shorter holdoff.
- Queue names can't be blank or repeated, going by how they're printed. Invisible characters, the
  kind of a space and how an accent is typed make no difference, and control characters all print as
  U+FFFD. Upper and lower case are different, and so are like letters of different alphabets.
- Columns may come in any order. Other columns, blank lines, and plain spaces and tabs around a
  cell are ignored.
- The spaces and invisible characters around a heading may be inside or outside its quotes. The marks
  that override or embed a direction of text are invisible in a heading, which is never printed,
  though in a name they print as U+FFFD.
- A line ends with LF or CR LF. The last needs no line end, and gets no warning. A CR by itself is part
  of a quoted cell, and is refused in any other.
- One bad row refuses the whole file, and nothing is planned. A row of just commas is a bad row.
  A header with no rows is an empty plan.
- A name that's wider than 80 columns is printed whole, and pushes only its own row out of line.
- An unmet queue's `why` gives its whole need of each budget that's too small once planning has ended.
