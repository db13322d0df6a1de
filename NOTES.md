# Notes

## Rules that must always hold
1. The pieces of a request's critical path add up exactly to its duration, and the rows of each
   level add up to the call that I opened.
2. Calls that ran in parallel are never charged for the same instant.
3. A call is only charged for time when it was running and its caller was waiting for it.
4. Adjusting a clock never changes how long a call took. If every call starts inside its caller, no
   call is moved, however many of them end late.
5. No call disappears. I can still see one whose parent is missing.
6. Every request that passes my filters is in exactly one group, and no other request is in any.
7. Loading the same calls twice changes no answer, whichever way each file says that a call isn't
   async.
8. If any call was moved, the list of clocks shows it, as its machine's correction or in its
   machine's count.
9. In a comparison, before rounding, Extra adds up exactly to the gap, and an operation's machines
   add up exactly to its row.
10. No request is on both sides of a comparison, and no other page's request is on either.
11. `b` never changes the chosen requests, or an operation's time and calls on the chosen side.
    Pressing it twice gives the same figures as before.
12. One call that starts outside its caller gets no clock corrected, if all the others start inside,
    and twenty or more of them link its two machines, directly or at each step through other
    machines. Async calls don't count.
13. If one shift can fit all of a caller's calls to another machine, none is left starting before
    it. Async calls don't count.
14. I can read each of a group's services, however many it has.

## Other rules
These add to SPEC.md and README.md.

### Records
- A file that can't be read, a damaged row or a load with no calls stops the program with exit
  code 1. A damaged row is named by its file and line.
- A file that isn't UTF-8 is refused with the line of its first bad byte, whatever else is wrong
  with it. That's the byte's own line, even in a quoted cell that began on an earlier one.
- A near miss for the `async` heading is refused even beside an `async` column, and tabs and
  no-break spaces count as spaces. The message has the heading as written, the right name and the
  header's line, which is 1 unless blank lines come first.
- The title says how many copies of records were ignored.
- A stray is marked "parent missing", "extra root" or "parents loop". It's listed on its group's
  first level, where it can be opened, and its services count toward the request's group.

### Clocks
- Each machine gets one correction, from all the loaded requests, whatever the filter is. Async
  calls are no evidence for it.
- A call *fits* if it runs inside its caller. One that's too long for that only has to start there,
  and a start at the caller's first or last instant is inside.
- Clocks are trusted by their share of calls that don't fit, lowest first, and in a tie by how many
  calls they made. The most trusted is taken as right. Timeouts don't fit, so they can decide which
  of two clocks is moved. If the page's machine disagrees with every other, and those make no calls
  of their own, it's theirs that are moved, one by one.
- The next clock to be set is the most trusted of those that have calls to judge them by and aren't
  waiting. Trust also settles a tie between waiting clocks.
- A clock that looks wrong is still left alone, unless moving it makes more than a twentieth more of
  the calls that it's judged by fit. Overlapping is never a reason to move it.
- A move is never more than twice the least that would do. The *middle shift* is the middle of the
  nearest run of shifts that fit the most calls, or twice the least move if that's smaller.
- Of the shifts that are equally good for fit and overlaps, a correction is the nearest to the
  middle shift, and in a tie the smaller move. When one caller's calls are corrected again, they get
  the middle shift, whatever it overlaps.
- Overlaps are with *siblings*: the same caller's calls on other machines, by their corrected times.
  Async calls don't count. Calls that only touch don't overlap, and nor does one that took no time.
  A sibling whose clock isn't set yet counts as recorded if its calls to and from the clocks that
  are set give no reason to move it. If they do, or it has none, it's left out.
- Overlaps are judged by a sample once a clock takes about 100,000 comparisons of a call with a
  sibling. The second bad clock gets half as many, the third a third, and so on.

### The critical path
- A caller last waited for the child that ended last. Before that child started, it waited for the
  last one to have ended by then, and so on. The gaps are its own time.
- A call that outlives its caller is charged until its caller ended, unless it's async.
- A child that was still running when the next one started gets nothing, unless the overlap is at
  most a twentieth of its length, and less than the time since another child ended or the caller
  began. Of several such children, the first to end is charged.

### Screens
- Groups are ranked by their requests' total time.
- The median of an even number of requests is the lower one, for a group and for the fastest half.
- A service is usual for a page if more than half of the page's loaded requests reach it.
- The screen only names `v` when the lines under the table are cut, in the last of them. A name
  there is only split between rows at a space, or if it's longer than a row.
- Calls on a level are merged if they have the same service and operation.
- The list of pages is as wide as its longest name, if the terminal is. It gives up all but one of
  its rows to show a selected name that's still cut. One that's too long for that ends in "…".
- A duration range includes both ends.
- **Moved apart** includes async calls, calls in strays, and those that only moved along with their
  callers. If there are any, the heading of the list of clocks gives their total.
- A clock with no correction and no calls moved apart reads "left alone", or "no evidence" if
  there's no call to judge it by.
- Clocks are ranked by the size of their correction, then by their calls moved apart, then by name.
- Times are rounded only for display, so the figures on a screen may not add up in the last digit.
- `a` and `b` keep the selection on its row, or go to the first if that's no longer shown.

### Why slower
- With all pages shown, "the slowest 10%" is cut from all of them, and not from the page that's
  compared.
- `b` leaves `a` as it was, and going back to the operations keeps their baseline.
- If the heading with the fastest half is too long for one row, its gap starts the next. If all of
  that half is chosen, the heading says so, and there's no gap.
- Rows are ranked by exact Extra, then by exact Chosen, then by name. Names, as they're shown, and
  ids are compared byte by byte.
- Times are cut toward zero to whole microseconds for display. An Extra that then shows as zero has
  no sign, and the gap only has one if it's negative. In Calls, halves round up.
- `r` does nothing on an operation or a machine that no chosen request called. Requests with the
  same own time are ranked by duration, and then by id.
- If calls tie for the most own time, a timeline opens on the highest.
