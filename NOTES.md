# Notes

## Open questions
None.

## Rules that must always hold
1. The pieces of a request's critical path add up exactly to its duration, and the rows of each
   level add up to the call that I opened.
2. Calls that ran in parallel are never charged for the same instant.
3. A call is only charged for time when it was running and its caller was waiting for it.
4. Adjusting a clock never changes how long a call took. If every call starts inside its caller, no
   call is moved, however many of them end late.
5. No call disappears. I can still see one whose parent is missing.
6. Every request that passes my filters is in exactly one group, and no other request is in any.
7. Loading the same calls twice changes no answer, whichever way each file says that a call isn't
   async.
8. If any call was moved, the list of clocks shows it, as its machine's correction or in its
   machine's count.
9. In a comparison, before rounding, Extra adds up exactly to the gap, and an operation's machines
   add up exactly to its row.
10. No request is on both sides of a comparison, and no other page's request is on either.
11. `b` never changes the chosen requests, or an operation's time and calls on the chosen side.
12. Pressing `b` twice gives the same figures as before.
13. One call that starts outside its caller gets no clock corrected, if all the others start inside,
    and twenty or more of them link its two machines, directly or at each step through other
    machines. Async calls don't count.
14. If one shift can fit all of a caller's calls to another machine, none is left starting before
    it. Async calls don't count.
15. I can read each of a group's services, however many it has.

## Other rules

### Records
- Records come as CSV, with a row for each call.
- A file that can't be read, a damaged row or a load with no calls stops the program with exit
  code 1. A damaged row is named by its file and line.
- A file that isn't UTF-8 is refused with the line of its first bad byte, whatever else is wrong
  with it. That's the byte's own line, even in a quoted cell that began on an earlier one.
- A file that's cut short inside the number that ends its last row loads with what's left of it.
- A heading that would be `async` in lower case and without the spaces around it is refused, even
  beside an `async` column. Tabs and no-break spaces count as spaces. The message has the heading as
  written, the right name and the header's line, which is 1 unless blank lines come first.
- A record that's an exact copy of another counts once, and the title says how many were ignored.
  A blank `async`, a false one and a missing column are all the same. A true one is different.
- Different records with one id are all kept, and the one that started first gets the children.
- A request's main call is its longest root, and that call's length is the request's duration. With
  no root, the longest top of a tree stands in, and the page is "(unknown page)". Either way, an
  async call is only chosen if all of the choices are async. So a request whose root was lost is
  timed, and filtered, by that one tree alone.
- Any other tree is a stray, marked "parent missing", "extra root" or "parents loop". It's listed on
  its group's first level and can be opened, but is never charged to the request. Its services count
  toward the request's group.

### Clocks
- Each machine gets one correction, from all the loaded requests, whatever the filter is. It's the
  shift that makes the most calls to and from it fit inside their callers. Async calls don't count.
- A call to another machine that starts after its caller ended is taken for a sign of a bad clock,
  unless it's async. It may be moved inside its caller and charged, so a queue's consumers need the
  `async` mark.
- The clock with the lowest share of misfits is taken as right. In a tie, it's the one that made the
  most calls. Timeouts count as misfits, so they can decide which of two clocks is moved.
- If the page's machine disagrees with every other, and those make no calls of their own, its clock
  is taken as right and theirs are moved one by one.
- The other clocks are set in turn, and each is judged by its calls to and from those already set.
  The next is the one with the lowest share of misfits that has such calls and isn't waiting, as
  README.md has it. Waiting clocks with equally many such calls go by that share too.
- A clock is left alone unless more than a twentieth of the calls it's judged by start outside their
  callers, and moving it makes more than a twentieth more of them fit. A start at the caller's first
  or last instant is inside.
- Timeouts never cause a move. But when a clock does move, they're fitted like any other call, so
  they can decide which way it moves, as well as how far.
- A move is never more than twice the least that would do. Of the shifts that fit equally well, it
  leaves the fewest of the machine's calls overlapping a sibling. Of those, it's the nearest to the
  middle shift, and in a tie the smaller move. Overlapping is never a reason to move a clock.
- The middle shift is the middle of the nearest run of shifts that fit, or twice the least move if
  that's smaller.
- A sibling is another call of the same caller, on another machine, by its corrected time. Async
  calls don't count. Calls that only touch don't overlap, and nor does one that took no time.
- A sibling whose clock isn't set yet counts as recorded if its calls to and from the clocks that
  are set give no reason to move it. If they do, or it has none, it's left out.
- Overlaps are judged by a sample once a clock takes about 100,000 comparisons of a call with a
  sibling. The second bad clock gets half as many, the third a third, and so on. The order of the
  records doesn't change the sample.
- If a call still starts outside its caller, as after a clock drifts, that caller's calls to that
  machine are corrected again, together. One such start is enough, if the move makes as many more
  of them fit as README.md asks, and the middle shift is used whatever it overlaps.
- A call on the same machine as its caller always moves with it.

### The critical path
- A caller last waited for the child that ended last. Before that child started, it waited for the
  last one to have ended by then, and so on. The gaps are its own time.
- A call that outlives its caller is taken for a timeout, and is charged until its caller ended,
  unless it's async.
- If a caller gives up on a call and tries a fallback, and the first call outlasts the fallback, the
  first is charged throughout, and the fallback gets nothing.
- A child that was still running when the next one started gets nothing, unless the overlap is at
  most a twentieth of its length, and less than the time since another child ended or the caller
  began. Of several such children, the first to end is charged.
- Of two children that end together, the one that started first is charged.

### Screens
- Requests share a group if they have the same page, the same first call and the same set of
  services, whatever the order, the timing and the number of calls to each.
- Groups are ranked by their requests' total time. The median of an even number is the lower one.
- A service is usual for a page if more than half of the page's loaded requests reach it.
- `v` works on any group. The screen only names it when the lines under the table are cut, in the
  last of them. A name there is only split between rows at a space, or if it's longer than a row.
- Calls on a level are merged if they have the same service and operation.
- The list of pages is as wide as its longest name, if the terminal is. It gives up all but one of
  its rows to show a selected name that's still cut. One that's too long for that ends in "…".
- A duration range includes both ends. "The slowest 10%" is of the chosen page, is rounded up, and
  includes ties.
- A call is moved apart if its final shift differs from the correction of the machine that it ran
  on. That includes an async call, a call in a stray, and one that only moved along with its caller.
- The list of clocks counts those for each machine, over all the loaded requests, whatever the
  filter is. If there are any, its heading gives their total.
- A clock with no correction reads "varies" if any of its calls was moved apart. Otherwise it reads
  "left alone", or "no evidence" if there's no call to judge it by.
- Clocks are ranked by the size of their correction, then by their calls moved apart, then by name.
- Times are rounded only for display, so the figures on a screen may not add up in the last digit.

### Why slower
- The chosen requests are all of the page's that pass the filter, whatever their group. The faster
  ones are the page's that are shorter than it allows. Longer ones are on neither side.
- On the list of operations, `b` switches the faster side to the page's fastest half, and back. That
  is the page's loaded requests that take no longer than its median, less any that are chosen. It
  takes in those that are too long for the filter, so the gap can be negative. The median is of all
  the page's requests, chosen or not, and the side may be left empty.
- `b` keeps the selection on its operation, or goes to the first row if that's no longer shown, and
  leaves `a` as it was. A list of machines has the baseline that it was opened from, and going back
  keeps it. `w` always opens on the faster requests.
- With all pages shown, "the slowest 10%" is still cut from all of them, and not from the page
  that's compared. Requests whose roots were lost are compared as one page, "(unknown page)".
- If the heading with the fastest half is too long for one row, its gap starts the next. If all of
  that half is chosen, the heading says so, and there's no gap.
- A row's time is its calls' own time on the request's path, so a stray has none. Every call counts
  toward Calls, whose halves round up. Averages are over all of a side's requests.
- Rows are ranked by exact Extra, then by exact Chosen, then by name. Names, as they're shown, and
  ids are compared byte by byte.
- Times are cut toward zero to whole microseconds for display. An Extra that then shows as zero has
  no sign, and the gap only has one if it's negative.
- An operation is hidden only if its time is exactly zero on both sides. A machine is never hidden.
  `a` keeps the selection on its row, or goes to the first if that's hidden.
- `r` does nothing on an operation or a machine that no chosen request called. Requests are ranked
  by their own time in those calls, then by duration, then by id.
- A request's timeline opens on whichever of those calls had the most own time on the path, and in a
  tie on the highest.
