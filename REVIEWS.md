# Reviews

## 2027-01-09, at e8acb47

One serious bug, and two small ones in the display. All were seen in the built program.

### What I tried
- 600 random loads, with ties, timeouts, async calls, strays and copies, against a separate model of
  the path and of `w`, `b`, the machines and the requests behind a row. Every figure agreed.
- 150 loads with a known answer and one callee's clock far out. No call was lost from the path.
- 400 messy loads, with loops, repeated ids, 64-bit times and odd names, under random keys, clicks
  and resizing. Nothing panicked.
- Files with quotes, CRLF, a BOM, control characters or two headers, an empty file, a link, a named
  pipe and the same file twice, and 25 odd ways to type a duration. Each was read or plainly refused.
- Up to a million pages, requests or parallel calls, 2,000 bad clocks and names of 1 MB. No load
  took over 3 s, and no key over 1 s.

### Bugs

**1. One late call moves right clocks in every request, and hides the call that held the page up.**
Every clock here is right. In 1,000 requests the page calls catalog and then pricing, which calls
the database. Pricing times out in two. Just once, catalog calls the database too, and that call
starts 1 ms after catalog ended, as it would after waiting in a queue.

    print("request,id,parent,service,operation,machine,start_us,duration_us")
    for i in range(1000):
        print(f"r{i},w,,web,/p,web-1,0,100000")
        print(f"r{i},c,w,catalog,item,cat-1,1000,40000")
        print(f"r{i},p,w,pricing,quote,price-1,45000,{80000 if i in (1, 2) else 50000}")
        print(f"r{i},d,p,db,select,db-1,47000,45000")
    print("r0,x,c,db,select,db-1,42000,30000")

Load what that Python prints, and press Enter. Then go back, and press `c`.

- *The right answer:* pricing about 50 ms, catalog 40.0 ms and own time 10.0 ms, with no clock
  corrected and at most that one call moved apart. The program says just that if the two timeouts
  are taken out. Only 1 of db-1's 1,001 calls starts outside its caller, and none of price-1's
  2,000, where README.md asks for more than a twentieth. NOTES.md says that timeouts never cause a
  move. It also lets a clock be judged by just some of its calls, but no owner would want one record
  to outvote a thousand, and the list of clocks shows them all as its evidence.
- *What it did:* pricing 50.1 ms and **own time 49.9 ms, with catalog hidden as having held nothing
  up.** The clocks read "Corrected 2 of 4 clocks": price-1 is "36.5 ms ahead", with 2 of 2,000 calls
  out of place, and db-1 is "36.0 ms ahead", with 1 of 1,001.
- It happens without timeouts too. Take them out, and give each request a call to a machine whose
  clock really is bad: `r{i},a,w,ads,pick,ads-1,5002000,500`. Then cat-1 is "36.0 ms behind", with
  1 of 1,001 out of place, catalog is off the path again, and own time is 49.5 ms.

**2. Pages with long names can't be told apart when choosing one, however wide the terminal is.**
Load a request for `/api/v2/marketplace/storefront/products/{id}/reviews` and one for the same path
ending in `/offers`, and press `p` at 200 columns. There's room for both names, and she has to know
which she's choosing. But both rows read `/api/v2/marketplace/storefront/prod…`, and the dialog
doesn't give the selected one in full.

**3. At 80 columns, the gap can be parted from its unit.** Load 12,000 requests for one page, where
request i takes 100,000 + 40i µs, and press `s`, `s` and `w`. The ticket asks that the list read well
at that width. The heading ends in "gap 240.0", and "ms" is alone on the next row. After `b`, the
gap is whole.

### For the owner to decide
README.md or NOTES.md allows each of these, and each could mislead. I saw them all. Times are in
milliseconds, and the page runs from 0 to 100.

- **One timeout on a bad clock hides a service.** In 100 requests, catalog runs from 1 to 59 and
  pricing from 60 to 99, by a clock that's 5 s ahead. If just one pricing call takes 80, pricing
  shows 0.8 on the path in place of 39, and own time is 41.8.
- **So does a clock that's slightly out.** Catalog runs from 1 to 51 and pricing from 52 to 98, by a
  clock that's 4 behind. Catalog is off the path, own time is 54, and every clock is "left alone".
- **So does the page's own clock.** With those calls, and only the page's clock 5 s behind, the two
  right clocks are corrected, pricing is off the path, and own time is 50.
- **A missing `async` mark takes the blame.** A mail call from 150 to 249 is moved inside the page,
  and charged 99, while catalog, from 1 to 99, gets nothing. And a column headed `is_async` is
  ignored without a word, so a marked analytics call was charged 98.
- **A fallback gets nothing.** With a first call from 1 to 301, and a fallback from 21 to 99, the
  first is charged 99.
- **A request id that's used twice, with the same call ids, makes one request.** Of two an hour
  apart, the later shows all of its 300 as own time, and its callee's clock is "3599.91 s ahead".
- **The fastest half can be much less than half** (the open question in NOTES.md). Of 20, 40, 40,
  40, 160 and 200, `s`, `w` and `b` give "1 fastest half", where the ticket's words give 4.
- **A lost root hides a slow request.** One whose calls span 97 is timed at 50, so `80ms` misses it.
- **A file that's cut inside its last number loads without a warning.** A call of 98 ms became 98 µs.

## 2027-01-09, at bf00403

A second look at the same code, where the review above didn't go. One bug gives a wrong answer, and
two small ones are in the list of groups. All were seen in the built program. The three above are
still open.

### What I tried
- 120 random loads against a separate model of the groups (order, count, median, Time and "Waited
  most for") and of 235 levels (On path, Share, Held up and Length). Every figure agreed.
- 200 systems with a known answer: 4 to 9 services in tiers, with replicas and shared callees, and
  one clock 5 s out that isn't the page's. No right clock was moved, and no load had more than a
  twentieth of its time charged to the wrong operation.
- Clocks that are reset partway, a bad clock behind a gateway, retries, and two timeouts at once.
- A file of 1 GB, with 7.8 million calls to 50 services. It loaded in 18 s, took 4.9 GB, and no key
  took over 0.7 s.
- Files with every cell quoted, other spellings of `true` and of numbers, repeated columns, short
  rows and CR endings. Each was read or plainly refused, as were piped input and output.
- Ctrl-Z and `fg`, Ctrl-C, SIGTERM and SIGHUP, which all put the terminal back. Scrolling and coming
  back, keys typed into a dialog, a filter that matches nothing, and screens down to 40×12 and 80×8.

### Bugs

**1. Many quick calls keep a bad clock from being corrected, and the slowest call is hidden.** In
each request, the page runs one search of 60 ms and then 19 quick lookups, all in turn on db-1,
whose clock is 61 ms behind. So every search is recorded as starting 60 ms before the page did.

    print("request,id,parent,service,operation,machine,start_us,duration_us")
    for i in range(200):
        print(f"r{i},w,,web,/p,web-1,0,100000")
        print(f"r{i},s,w,db,search,db-1,{1000 - 61000},60000")
        for j in range(19):
            print(f"r{i},l{j},w,db,lookup,db-1,{62000 + 1000 * j - 61000},500")

Load what that Python prints, and press Enter. Then go back, and press `c`.

- *The right answer:* search 60.0 ms, own time 30.5 ms and lookup 9.5 ms. One shift fits every call,
  and no timeout can explain a call that starts before its caller. README.md says that "if a call
  still starts outside its caller, that caller's calls to that machine are corrected again", and
  none of the limits that it lists covers this. NOTES.md does add a condition, that more than a
  twentieth more of them must fit, so the two disagree. But this happens in every request, and to
  the very call that she's looking for.
- *What it did:* **own time 90.5 ms and lookup 9.5 ms, with the search hidden as having held nothing
  up.** The clocks read "Corrected 0 of 2 clocks", and db-1 is "left alone", with 200 of 4,000 calls
  out of place and none moved apart. With 18 lookups, the clock is corrected and the search gets its
  60.0 ms. With 30, it's hidden as with 19.

**2. Groups whose roots were lost can look exactly alike.** Load these rows, under the same header:

    r1,w,lb,web,/product,web-1,0,100000
    r1,c,w,catalog,item,cat-1,1000,90000
    r2,w,lb,web,/search,web-1,0,100000
    r2,c,w,catalog,item,cat-1,1000,90000

They're rightly two groups, since their first calls differ, and the list should say which is which.
But both rows read "(unknown page) the usual 2 … 90% catalog item", and the lines under the table
are the same too. Neither /product nor /search is on the screen until a group is opened. Every
request is like this if the first call names a parent in a load balancer that keeps no records.

**3. With the spec's fifty services, a group's services can't all be read.** Load five requests for
one page. Three call `service-00` to `service-49`. The other two call `service-00` to `service-39`,
and then one calls `service-48` and the other `service-49`. Groups go by their services, so she has
to be able to see them. But at 80 columns, those two have the same row, and the same lines under the
table: the difference is cut at "-service-45 -…", and the list of services at `service-19`. That's
so even with 60 rows, most of them empty. At 120 columns the difference fits, but the list doesn't.

### For the owner to decide
Each of these follows from the rules in README.md and NOTES.md, and each could mislead. I saw them
all. Times are in milliseconds, and the page runs from 0 to 100.

- **The wait before a retry is the page's own time.** A catalog call runs from 1 to 80, but the page
  gives up at 50 and retries from 51 to 99. Own time is 52, and the first try gets nothing.
  README.md's limits give only the opposite case, where the first call outlasts the second.
- **Of two timeouts, the short one can hide the long one.** Catalog runs from 1 to 150, and pricing
  from 90 to 160. Pricing gets 10, own time is 90, and catalog "held nothing up".
- **One bad clock can hide a service even if it isn't the page's.** A gateway calls web-1, whose
  clock is 5 s ahead, and that calls catalog from 2 to 52 and pricing from 53 to 99. The three right
  clocks are corrected, web-1 is "left alone", pricing is off the path, and web's own time is 50.
  README.md warns of this for the page's own clock.
- **A clock that's reset partway hides a service in the requests that it was wrong for.** Catalog
  runs from 1 to 59 and pricing from 60 to 99, by a clock that's 5 s ahead in 50 of 100 requests.
  Catalog shows 29 in place of 58, and own time is 32 in place of 3.
- **A retry that reuses its call's id loses its children's time.** Catalog runs from 1 to 21, and
  again from 25 to 99, and each try calls the database, for 18 and then 72. `w` gives the database
  18 in place of 90, and catalog 76 in place of 4.
- **A file that's cut just before its last `true` loads without a warning,** and that async call is
  charged: a mail call from 60 to 360 got 40. README.md gives only the cut inside a number.
