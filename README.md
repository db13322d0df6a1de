# What the Request Waited For

This terminal program shows an engineer why a web page was slow. One page may call fifty services,
many of them at once, so the slowest call isn't always the one that held up the answer. The program
loads timed records of those calls, and groups the requests by the services that they passed
through. You then drill into only the calls that the answer waited for. That chain of calls is the
*critical path*.

## Find the call that held a page up

Save these records as `calls.csv`. They're the seven calls of one request for the page `/product`,
which took 100 ms.

    request,id,parent,service,operation,machine,start_us,duration_us,async
    r1,a,,web,/product,web-1,0,100000,
    r1,b,a,ads,select,web-1,2000,80000,
    r1,c,a,catalog,item,web-1,2000,50000,
    r1,d,c,catalog-db,select,db-1,5007000,40000,
    r1,e,a,pricing,quote,web-1,53000,45000,
    r1,f,a,analytics,track,web-1,99000,300000,true
    r1,g,lost,tax,estimate,web-1,60000,9000,

Build the program, and load the file. The screens below are from a terminal that's 80 columns wide.

    stet build
    tmp/main calls.csv

1. **The program opens on the groups of requests.** There's only one here, and it's selected.

       Page     Services               Requests   Median Time Waited most for
       /product the usual 7                   1 100.0 ms 100%  45% pricing quote

2. **Press Enter** to open the group. This is its first *level*, which ranks the page's calls by
   their time on the critical path.

       web /product
       100.0 ms on the path (100% of the answer), on average over 1 request
       Call                               On path Share             Held up   Length
       › catalog item                     50.0 ms   50% █████▌         100%  50.0 ms
         pricing quote                    45.0 ms   45% ████▉          100%  45.0 ms
         (own time)                        5.0 ms    5% ▌
         (parent missing) tax estimate          -                             9.0 ms

       Hidden: 2 operations that held nothing up

   The page waited 50 ms for the catalog, and then 45 ms for pricing. Its *own time* is the 5 ms
   when it wasn't waiting for any call. The ads and the analytics took the longest, but they're
   hidden, since the answer didn't wait for them. The tax call's parent has no record, so that call
   is listed but isn't charged any time.

3. **Press Enter again** to open the catalog. The `›` beside it means that it made calls of its own.

       web /product › catalog item
       50.0 ms on the path (50% of the answer), on average over 1 request
       Call                               On path Share             Held up   Length
         catalog-db select                40.0 ms   80% ████████▊      100%  40.0 ms
         (own time)                       10.0 ms   20% ██▏

   Of the catalog's 50 ms, 40 went to `catalog-db select`. So that query is the call that held the
   catalog up, and the page with it. The list of groups named pricing because it goes by each
   operation's own time, and pricing has 45 ms of that.

4. **Press Left twice** to go back to the groups, **and then `c`** to list the machines' clocks. The
   query was recorded as starting about 5 seconds after the page, so the program has corrected the
   database's clock.

       Corrected 1 of 2 clocks
       Machine                           Clock        Calls Out of place Moved apart
       db-1                              5.00 s ahead     1            1           0
       web-1                             left alone       1            1           0

5. **Press `q`** to quit.

For more to explore, run `tmp/main --demo`. It makes up a marketplace with three bad clocks and some
lost records.

## Your own records

Give the program one CSV file or several. Each row is one call, as timed by the machine that ran it,
in whole microseconds. Files may overlap, since copies of a record count once.

A request's first call has no `parent`, and its `operation` is the page. `async` marks a call that
nobody waited for. Leaving it blank, or leaving that column out, is the same as `false`.

Columns may be in any order. Their names have to match exactly, and others are ignored. But a file
is refused if a heading differs from `async` only by capitals or the spaces around it.

A call that names no parent is a *root*. A request is timed by its *main call*, which is its longest
root and gives the page its name. If it has no root, as when that record was lost, the longest call
at the top of a tree stands in, and the page is "(unknown page)". Either way, an async call is only
chosen if all of the choices are async. Any tree of calls that isn't joined to the main call is a
*stray*, as the tax call is above.

## Keys and columns

| Key | What it does |
|-|-|
| Up, Down, Page Up, Page Down, Home, End | These select a row. |
| Enter or Right | This opens a group, a call, an operation, a machine or a request. |
| Escape or Left | This goes back. |
| `p` | This narrows the groups to one page. If the selected name is too long for the terminal, it's given in full below the list. |
| `d` | This narrows them by duration, such as `200ms`, `200ms-1.5s` or `-50ms`. |
| `s` | This steps through the slowest 50%, 10%, 5% and 1%, and back to all. |
| `v` | From the groups, this shows all of the selected one's services, and its whole difference from the usual ones. |
| `c` | From the groups, this lists the machines' [clocks](#clocks). |
| `w` | From the groups, this shows [why the page is slower](#why-slower) in the requests that you chose. |
| `a` | In a group or among the operations, this shows or hides the calls that held nothing up. |
| `b` | Among the operations, this switches the baseline to the page's [fastest half](#the-fastest-half), or back. |
| `r` | This lists the requests of a group, an operation or a machine. Each opens on a timeline of all of its calls. |
| `q` | This quits. |

A group's **Services** are shown by how they differ from the page's usual ones, as in `+fraud`.
**Time** is its share of all the chosen requests' time, and **Waited most for** is the operation, at
any depth, with the most own time on their paths. Inside a group, **On path** is a call's time on
the critical path for an average request, **Held up** is the share of requests that waited for it,
and **Length** is how long one such call took, whether or not it mattered.

The lines under the table give the selected group's first call, by service and operation, and its
services. If those don't fit, `v` opens them on a screen that scrolls. Requests whose roots were
lost are all one page, "(unknown page)", so their rows name the first call too, as far as there's
room.

## Why slower

A page with many optional services makes many small groups. `w` adds them all up, and compares the
page's slow requests with its faster ones. To try it, run `tmp/main --demo`.

1. **Choose the slow requests,** with `d` or `s`. Press `s` three times for the slowest 5%.
2. **Press `w`** on any group of the page, such as the first, which is already selected. The
   *chosen* requests are all of that page's that pass the filter, and the *faster* ones are that
   page's that are shorter than it allows. Any that are longer are on neither side. The *gap* is the
   chosen average less the faster one.

       Why slower: /checkout
       51 chosen, average 712.5 ms · 149 faster, average 233.8 ms · gap 478.7 ms
       Operation                              Chosen   Faster     Extra        Calls
       fraud review                         417.9 ms  11.9 ms +406.0 ms 0.86 vs 0.05
       warehouse poll                        77.4 ms   8.6 ms  +68.9 ms 0.20 vs 0.03
       price-db select                       18.3 ms   9.8 ms   +8.4 ms 0.16 vs 0.08

   Each operation has a row, at whatever depth it was called. **Chosen** and **Faster** are its own
   time on the critical path, averaged over all of that side's requests, even those that didn't call
   it. **Extra** is the difference, and that column adds up to the gap, before rounding. **Calls**
   is how many an average request has on each side, on the path or not, which tells more calls from
   slower ones. Here, the slow requests are mostly those that had a fraud review at all.

   Operations with no time on either side are hidden until you press `a`. With no faster request
   there's no gap, and the rows are ranked by Chosen.
3. **Press Enter on an operation** to split its row among the machines that ran it. The averages are
   still over all of a side's requests, so a machine that takes more calls shows more time.
4. **Press Enter on a machine,** or `r` on a machine or an operation, to list the chosen requests
   that have such a call. Those with the most own time in those calls come first.
5. **Press Enter on a request** for its timeline, which opens on the one of those calls that had the
   most own time. Escape goes back a step at a time.

**A negative Extra doesn't mean that a call got faster.** A call that slows down takes the path from
those beside it. Say that a page calls the ads for 40 ms and the catalog for 30 ms, both at once. If
the catalog slows to 90 ms, it shows +90 ms and the ads show -40 ms, though they take as long as
ever. The page is 50 ms slower.

### The fastest half

The faster requests include the nearly slow ones, which may have met the same trouble. If one of
four catalog machines is slow, a quarter of the requests meet it, and the slowest 10% are only some
of those. The rest raise the catalog's Faster, and so hide part of its Extra.

To compare with ordinary requests, press `b` ("baseline") on the list of operations. The faster side
becomes the page's *fastest half*: its loaded requests that take no longer than its median, with any
that tie. The gap, Faster, Extra and Calls then go by that side, and so do the machines that you
open from there. Press `b` again to switch back. `w` always opens on the faster requests.

It helps most when you've chosen a small share of the slowest requests. If your filter reaches down
to the median:

- **A chosen request is left out of the fastest half,** since none is ever on both sides. So that
  side can be less than half, and with no filter it's empty.
- The fastest half keeps any request that's too long for the filter, so the gap can be negative.

## Clocks

Machines' clocks disagree, so the program corrects them before it looks for a path. A call has to
start while its caller is running, so one that seems to start outside its caller is a sign of a bad
clock. A correction moves a machine's calls, and never changes their lengths. The rest of this
section is for when an answer surprises you.

Clocks are set one at a time, and each is judged by its calls to and from those already set. It's
corrected only if more than a twentieth of those start outside their callers. A call that just ends
late is taken for a timeout. The correction fits as many calls as it can inside their callers, and
then keeps as many as it can from overlapping their callers' calls to other machines. With very many
calls, those overlaps are judged by a sample.

So that a mistimed call or two can't outvote the many, **a clock that looks wrong waits, if the
calls that make it look so are at most a twentieth of all its calls** to and from other machines.
The other clocks are set first, and it's then judged by its calls with them too. When only waiting
clocks can be judged, as when machines share a bad clock, the one that's judged by the most calls
goes next.

That has a limit. For each mistimed call, it takes twenty good ones that link its two machines,
directly or at each step through others. With fewer, or with no other link between them, that call
may still get a right clock corrected, along with those that are set by it.

If a call still starts outside its caller, that caller's calls to that machine are corrected again,
in that request alone. Async calls don't count, and calls on the caller's own machine stay with it.

- If one starts **before** its caller, which no timeout or queue can explain, they're moved whenever
  that makes more of them fit, however many there are.
- If they only start **late**, the move has to make more than a twentieth more of them fit. So one
  late call stays where it is, if there are nineteen or more others and they all fit.

The request's timeline shows how far they moved. In the list of clocks, **Moved apart** counts each
machine's calls whose final shift differs from its correction, in all of the loaded requests. A
clock that has such calls and no correction reads "varies".

Times alone can't always give the right answer:

- A clock that's wrong by too little to start its calls outside their callers isn't noticed.
- A correction can be off by as much as the room that the callers leave. That's likelier when a page
  calls several machines whose clocks disagree with its own, since the first of them is corrected
  without knowing when the others' calls ran. One bad clock is enough, if it's the page's own.
- When a clock is corrected, its calls that timed out are fitted inside their callers too, if
  they're short enough. So even one timeout can pull all of that machine's calls too early. Timeouts
  can decide which way a bad clock moves, as well as how far. A call that started late is fitted in
  the same way.
- A bad clock behind a gateway can hide a service. If the gateway calls a web server whose clock is
  wrong, that clock may be taken as right, and those of the gateway and the services moved to match
  it, one by one.
- A clock that's reset partway through the records can hide a service too. Its calls from the time
  when it was wrong are moved in each request alone, and may land on top of the call beside them.

Any of these can take a call off the path, and show its time as the caller's own. If a caller's own
time is surprisingly large, press `c` to see the clocks, and `r` to look at a request's timeline.

## Other limits

The records don't say when a caller gave up on a call, so the path can be wrong after a timeout:

- If a caller gives up on a call and tries a fallback, and the first call outlasts the fallback, the
  first is charged throughout, and the fallback gets nothing.
- The wait before a retry can show as the caller's own time. If the first try is still running when
  the second starts, and ends before the second does, the first usually gets nothing.
- Of two timeouts, the short one can hide the long one. The call that ends last is charged, even if
  it only started just before its caller gave up on both.

The program also can't tell that some records are wrong or incomplete:

- A call that lacks its `async` mark can take the blame. If it ran on another machine and started
  after its caller ended, it may even be moved inside that caller and charged, so a queue's
  consumers need the mark. A column with another name, such as `is_async`, is ignored without a
  warning.
- A request id that's used twice makes one request.
- A retry that reuses its call's id loses its children's time, which shows as its own. Both tries
  are kept, but the one that started first gets all of the children.
- A request whose root was lost may be timed too short, so a filter for slow requests can miss it.
- A file that's cut short inside its last number still loads, if that number ends the row. So does
  one that's cut just before its last `true`, and that call is then no longer async.

At 80 columns, a comparison's heading can part the gap from its unit, which is then alone on the
next row.

## What's proved

The compiler proves these for every input. The proofs start from the records once they've been read,
and stop at the rows and times that the screens are given to draw. They go by the corrected clocks,
and don't say that those are right.

**Loading**
- Each record is in the request that it names, unchanged, and exact copies count once. No request
  has any other call. So correcting the clocks changes no call's length.
- A request's calls form trees, with no loops. Each call is under the parent that it names. It's the
  top of a tree if it names none, if that parent is missing, or if a loop was cut there.
- A request's main call, its duration and its page are chosen as [Your own
  records](#your-own-records) says. The top of every other tree is listed as a stray.
- If every loaded call that isn't async starts inside its caller, no call is moved, however many of
  them end late. If even one starts outside, this says nothing about any request.
- If one shift can fit all of a caller's calls to another machine, the shift that's worked out for
  them leaves none starting before it. Async calls don't count. That it's worked out from the right
  calls, and given to each of them, is only tested.
- If any call was moved, the list of clocks has its machine, either with that shift as its
  correction or with a count of calls moved apart that isn't 0. Each machine's count is exact.

**The critical path**
- Its pieces add up exactly to the request's duration, and no instant is in two.
- A call is only charged while it and every caller above it, up to the main call, were running, and
  only if none of them but the main call is async. So a stray is never charged to the request.
- Time when a caller had a call running, other than an async one, only counts as the caller's own
  if it went on to start another call before that one ended.
- If a caller's calls end together, only one that started first can be on the path. Async calls
  don't count.

**Groups, levels and timelines**
- A request passes the filter exactly when it's for the page and in the range. "The slowest 10%" is
  that share of the page's requests, rounded up, along with any that tie.
- Each request that passes is listed once, in one group, and no other request is in any. Two share a
  group exactly when they have the same page, the same first call and the same set of services.
- Each level's rows add up exactly to the opened call, and the first level's add up to the durations
  of the group's requests. That's before they're averaged and rounded for display.
- A group counts as many calls as its requests have, and with `a` on, each is in a row that you can
  open down to. That it's the right row, even for a call whose parent is missing, is only tested.
- A request's timeline has exactly one row for each of its calls, even one whose parent is missing.

**Why slower**
- The chosen side has exactly the page's requests that pass the filter, and the faster side has
  exactly those that are too short for it, each once. The fastest half has exactly those that take
  no longer than the page's median and aren't chosen. No request is on both sides, and no other
  page's request is on either.
- Switching the baseline never changes the chosen requests, or an operation's time and calls on the
  chosen side. Switching twice gives the same sides, and the same rows with the same figures.
- Each row has exactly the own time on the path, and the number, of its operation's calls on each
  side. A machine's row has just those that ran there. Every call is in one operation's row,
  and an operation or a machine that's on neither side has no row.
- Before rounding, Extra adds up exactly to the gap. An operation's machines add up exactly to its
  row, in each side's time and calls, and in Extra.
- Only a row with no time on either side can be hidden, and a list of machines opens with none
  hidden.

It isn't proved that the program always finishes, or never panics. Positions in lists and overflow
are checked as it runs, wherever the compiler can't rule out a fault.

## What's only tested

- The rest of the rule for which call is on the path when several overlap, including an allowance of
  a twentieth for a slight overlap, is compared with a slow model, instant by instant.
- Whether a clock is corrected when some calls do start outside, and how far, is tested by examples.
  For a page whose own clock is right, and which calls one machine with a bad one, it's also
  compared with a slow model that tries every shift.
- Generated loads check that one call which starts outside gets no clock corrected, if twenty at
  each step link its machines. With forty that fill their callers, they check that two such calls
  sway no correction, even if some of the clocks are bad.
- Generated loads also check that a clock which is far out takes no call off the path. That's only
  where a page makes its calls in turn, they make none of their own, none times out, and the one bad
  clock isn't the page's. **With a timeout, or with the page's own clock wrong, a call can be lost
  from the path,** as [Clocks](#clocks) explains. There's a test that shows each.
- Reading the files is tested, including that a blank `async`, a false one and a missing column give
  the same record.
- Tests check that neither the order of the records nor loading them twice changes a clock or a
  path, and that of several records with one id, it's the first to start that gets the children.
- A slow model checks that a link is only cut in a real loop, and once in each.
- Another checks that each call, and its time, is merged into the right row of a level, and checks
  the totals behind **Held up** and **Length**.
- The order of groups, rows and clocks is tested, and so are a group's median, its share of the time
  and its **Waited most for**.
- In a comparison, a slow model checks the order of the rows, the requests behind each row with
  their times and order, and the call that a timeline opens on. Turning a row's totals into the
  averages on the screen is tested by examples, and so is where `b` leaves the selection.
- The heading of the list of clocks is tested, and so is which of them read "varies".
- The keys, reading a duration that you type, and drawing the screens are tested, including a
  timeline's times and bars. One test opens every level of a generated request by its keys, and
  checks that the times on each screen add up and that every call is seen. Another checks that all
  of a group's services can be read, with generated names, on screens from 30 columns by 10 rows up.

A script runs the built program on a million calls, which load in a few seconds, and on requests
that are 100,000 calls deep and 200,000 wide, with up to 100,000 bad clocks. With the million, it
checks that moving about the screens takes less time than the load. So must opening a comparison or
switching its baseline, even if the million calls are in one request, or nearly all have different
names, and so must moving through a list of 200,000 pages.
