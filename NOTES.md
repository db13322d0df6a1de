# Notes

## Open questions
- **Which format do the records come in?** The spec names none. The program reads CSV with a row for
  each call, which any tracer's export can be turned into.
- **Did a caller wait for a call that outlived it?** Times alone can't tell a timeout from work that
  was left to run in the background. The program takes it for a timeout, and charges the call until
  its caller ended, unless the record is marked `async`.
- **How alike are "similarly shaped" requests?** Here they have the same first call and the same set
  of services, whatever the order, the timing and the number of calls to each.

## Rules that must always hold
1. The pieces of a request's critical path add up exactly to its duration, and the rows of each
   level add up to the call that I opened.
2. Calls that ran in parallel are never charged for the same instant.
3. A call is only charged for time when it was running and its caller was waiting for it.
4. Adjusting a clock never changes how long a call took, and records that agree aren't moved.
5. No call disappears. I can still see one whose parent is missing.
6. Every request that passes my filters is in exactly one group, and no other request is in any.
