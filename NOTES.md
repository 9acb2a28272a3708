# Notes

## Open questions about the spec
- **How does the invented card behave?** SPEC.md gives no formulas for latency, interrupt rate or
  a queue's vectors. README.md gives the ones chosen, and src/card.stet has them all.
- **Is a queue's packet rate an average or a limit?** It's taken as the most that the queue
  receives in the long run, in bursts of any shape. So a worst-case interrupt rate is a sustained
  one too, and a single second may have more.
- **Who wins when the budget is too small for every queue?** The queue that reserves first. The
  planner doesn't look for the largest set of queues that fits.
- **What is the best latency that an unmet queue "could get"?** Both readings are reported: with
  what the planned queues left, and with the card and host to itself.

## Rules that must always hold
1. The plan never uses more vectors than my card has.
2. The queues' worst-case interrupt rates never add up to more than my host's ceiling.
3. A planned queue has settings that my card accepts, and its worst-case latency meets its target.
4. A queue that fails its reservation holds nothing.
5. A queue is only reported as unmet if no setting meets its target with what's left.
6. The best latency reported for an unmet queue can be had, and can't be beaten.
