# Reviews

## 2027-01-09, at e8acb47

One serious bug, and two small ones in the display. All were seen in the built program.

### What I tried
- 600 random loads, with ties, timeouts, async calls, strays and copies, against a separate model of
  the path and of `w`, `b`, the machines and the requests behind a row. Every figure agreed.
- 150 loads with a known answer and one callee's clock far out. No call was lost from the path.
- 400 messy loads, with loops, repeated ids, 64-bit times and odd names, under random keys, clicks
  and resizing. Nothing panicked.
- Files with quotes, CRLF, a BOM, control characters or two headers, an empty file, a link, a named
  pipe and the same file twice, and 25 odd ways to type a duration. Each was read or plainly refused.
- Up to a million pages, requests or parallel calls, 2,000 bad clocks and names of 1 MB. No load
  took over 3 s, and no key over 1 s.

### Bugs

**1. One late call moves right clocks in every request, and hides the call that held the page up.**
Every clock here is right. In 1,000 requests the page calls catalog and then pricing, which calls
the database. Pricing times out in two. Just once, catalog calls the database too, and that call
starts 1 ms after catalog ended, as it would after waiting in a queue.

    print("request,id,parent,service,operation,machine,start_us,duration_us")
    for i in range(1000):
        print(f"r{i},w,,web,/p,web-1,0,100000")
        print(f"r{i},c,w,catalog,item,cat-1,1000,40000")
        print(f"r{i},p,w,pricing,quote,price-1,45000,{80000 if i in (1, 2) else 50000}")
        print(f"r{i},d,p,db,select,db-1,47000,45000")
    print("r0,x,c,db,select,db-1,42000,30000")

Load what that Python prints, and press Enter. Then go back, and press `c`.

- *The right answer:* pricing about 50 ms, catalog 40.0 ms and own time 10.0 ms, with no clock
  corrected and at most that one call moved apart. The program says just that if the two timeouts
  are taken out. Only 1 of db-1's 1,001 calls starts outside its caller, and none of price-1's
  2,000, where README.md asks for more than a twentieth. NOTES.md says that timeouts never cause a
  move. It also lets a clock be judged by just some of its calls, but no owner would want one record
  to outvote a thousand, and the list of clocks shows them all as its evidence.
- *What it did:* pricing 50.1 ms and **own time 49.9 ms, with catalog hidden as having held nothing
  up.** The clocks read "Corrected 2 of 4 clocks": price-1 is "36.5 ms ahead", with 2 of 2,000 calls
  out of place, and db-1 is "36.0 ms ahead", with 1 of 1,001.
- It happens without timeouts too. Take them out, and give each request a call to a machine whose
  clock really is bad: `r{i},a,w,ads,pick,ads-1,5002000,500`. Then cat-1 is "36.0 ms behind", with
  1 of 1,001 out of place, catalog is off the path again, and own time is 49.5 ms.

**2. Pages with long names can't be told apart when choosing one, however wide the terminal is.**
Load a request for `/api/v2/marketplace/storefront/products/{id}/reviews` and one for the same path
ending in `/offers`, and press `p` at 200 columns. There's room for both names, and she has to know
which she's choosing. But both rows read `/api/v2/marketplace/storefront/prod…`, and the dialog
doesn't give the selected one in full.

**3. At 80 columns, the gap can be parted from its unit.** Load 12,000 requests for one page, where
request i takes 100,000 + 40i µs, and press `s`, `s` and `w`. The ticket asks that the list read well
at that width. The heading ends in "gap 240.0", and "ms" is alone on the next row. After `b`, the
gap is whole.

### For the owner to decide
README.md or NOTES.md allows each of these, and each could mislead. I saw them all. Times are in
milliseconds, and the page runs from 0 to 100.

- **One timeout on a bad clock hides a service.** In 100 requests, catalog runs from 1 to 59 and
  pricing from 60 to 99, by a clock that's 5 s ahead. If just one pricing call takes 80, pricing
  shows 0.8 on the path in place of 39, and own time is 41.8.
- **So does a clock that's slightly out.** Catalog runs from 1 to 51 and pricing from 52 to 98, by a
  clock that's 4 behind. Catalog is off the path, own time is 54, and every clock is "left alone".
- **So does the page's own clock.** With those calls, and only the page's clock 5 s behind, the two
  right clocks are corrected, pricing is off the path, and own time is 50.
- **A missing `async` mark takes the blame.** A mail call from 150 to 249 is moved inside the page,
  and charged 99, while catalog, from 1 to 99, gets nothing. And a column headed `is_async` is
  ignored without a word, so a marked analytics call was charged 98.
- **A fallback gets nothing.** With a first call from 1 to 301, and a fallback from 21 to 99, the
  first is charged 99.
- **A request id that's used twice, with the same call ids, makes one request.** Of two an hour
  apart, the later shows all of its 300 as own time, and its callee's clock is "3599.91 s ahead".
- **The fastest half can be much less than half** (the open question in NOTES.md). Of 20, 40, 40,
  40, 160 and 200, `s`, `w` and `b` give "1 fastest half", where the ticket's words give 4.
- **A lost root hides a slow request.** One whose calls span 97 is timed at 50, so `80ms` misses it.
- **A file that's cut inside its last number loads without a warning.** A call of 98 ms became 98 µs.
