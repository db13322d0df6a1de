// Records for other modules' tests, either written by hand or generated.
import ./records { Record }

// Reads calls that are written as "ID PARENT START END", with commas between them, where a PARENT
// of "-" is none. After END may come "=OPERATION", "@MACHINE" and "async". Times are in
// microseconds. A call's service is its id, less any digits, and by default so is its operation.
pub fn request(name: Str, calls: Str) -> List<Record> {
  calls.split(',').map(call => {
    words = call.words().list()
    start = words[2].to_int() else panic("START is a number")
    end = words[3].to_int() else panic("END is a number")
    Record {
      request: name,
      id: words[0],
      parent: if words[1] == "-" { none } else { words[1] },
      service: words[0].trim_chars(digits),
      operation: words.first_where(word => word.starts_with("="))?.trim_prefix("=")
        else words[0].trim_chars(digits),
      machine: words.first_where(word => word.starts_with("@"))?.trim_prefix("@") else "main",
      start_us: start,
      duration_us: end - start,
      is_async: words.has("async"),
    }
  })
}

// Reads several requests, which are named r0, r1 and so on.
pub fn requests(texts: [Text]) -> List<Record> {
  List.filled_by(texts.size, at => request("r{at}", texts[at])).join([])
}

// These two read the same notation, with the times in milliseconds.
pub fn request_in_ms(name: Str, calls: Str) -> List<Record> { in_ms(request(name, calls)) }

pub fn requests_in_ms(texts: [Text]) -> List<Record> { in_ms(requests(texts)) }

fn in_ms(records: [Record]) -> List<Record> {
  records.map(call => Record {
    ..call,
    start_us: call.start_us * 1000,
    duration_us: call.duration_us * 1000,
  })
}

// A first call that runs for 100 ms, for requests that are written in milliseconds.
pub const page = "web - 0 100 =/p @web-1"

const digits = ascii_set("0123456789")

// Two home pages, of which one missed the cache, and a cart page with a lost record. The ads are
// the longest call of the slow home page, but they aren't what it waited for.
pub fn shop() -> List<Record> {
  requests([
    "home - 0 10000, ads home 0 9000, item home 0 6000, db item 501000 505000 @x, price home 6000 9500",
    "home - 0 4000, ads home 0 3000, item home 0 1000, price home 1000 2000",
    "home - 0 2000, ads home 0 1000, item home 0 1000, price home 1000 2000",
    "cart - 0 3000, price cart 1000 2000, tax lost 1200 1800, rates tax 1300 1700",
  ])
}

// Two strays, one with no parent and one that's its own, and an async call that outlives the page.
pub fn unjoined() -> List<Record> {
  strays = "ping - 10 15 =send @web-1, cache cache 20 27 =get @web-1"
  requests_in_ms(["{page}, {strays}, mail web 60 360 =send @web-1 async"])
}

pub type Few = Int where 0 <= it <= 2
pub type Several = Int where 0 <= it <= 7
pub type Instant = Int where 0 <= it <= 60

// A record that's drawn from few values, so that ids repeat, parents go missing or form loops, and
// times tie or contradict each other.
pub data Messy {
  request: Few,
  id: Several,
  parent: Several?,
  service: Few,
  machine: Few,
  start: Instant,
  length: Instant,
  is_async: Bool,
}

pub fn Messy.record(self) -> Record {
  Record {
    request: "r{@request}",
    id: "c{@id}",
    parent: @parent.map(id => "c{id}"),
    service: "s{@service}",
    operation: "op{@id % 2}",
    machine: "m{@machine}",
    start_us: @start,
    duration_us: @length,
    is_async: @is_async,
  }
}
