// The list of groups, and a group's description: under the table, and in full after v.
import ../capture { Capture }
import ../driver { Driver, Screen, bare_escape, down, left, page_down, screen_after }
import ../filter { Filter }
import ../groups
import ../records { Record }
import ../samples { shop }

test "the groups are ranked by their total time" {
  screen = screen_after("", shop())
  expect screen.title() == "What the request waited for 17 calls in 4 requests"
  expect screen.heading() == []
  expect screen.column_titles() == "Page Services Requests Median Time Waited most for"
  expect screen.rows() == [
    "home +db 1 10.0 ms 53% 40% db db",
    "home the usual 4 2 2.0 ms 32% 50% ads ads",
    "cart the usual 4 1 3.0 ms 16% 67% cart cart",
  ]
}

test "the selected group's services are listed" {
  expect screen_after("", shop()).details().has("5 services: ads db home item price")
  expect screen_after(down + down, shop()).details().has("4 services: cart price rates tax")
}

test "a short terminal gives its rows to the groups" {
  screen = screen_after("", shop(), (80, 12))
  expect screen.text().contains("cart cart") and screen.histogram() == []
}

// The load balancer that called these keeps no records.
fn lost_roots() -> List<Record> {
  samples.requests([
    "web lb 0 100000 =/product, catalog web 1000 91000 @cat-1",
    "web lb 0 100000 =/search, catalog web 1000 91000 @cat-1",
  ])
}

test "groups whose roots were lost are told apart by their first calls" {
  rows = screen_after("", lost_roots(), (120, 24)).rows()
  expect rows[0].starts_with("(unknown page) web /product the usual 2 ")
  expect rows[1].starts_with("(unknown page) web /search the usual 2 ")
  expect screen_after("", lost_roots()).details()[0] == "(unknown page) web /product: the usual 2"
  expect screen_after(down, lost_roots()).details()[0] == "(unknown page) web /search: the usual 2"
}

test "an unknown page's first call takes the room that there is, and a page's name doesn't" {
  name = "/" + "x".repeat(60)
  records = samples.requests(["web lb 0 9 ={name}", "web - 0 5 ={name}"])
  (wide, narrow) = (screen_after("", records, (200, 24)), screen_after("", records))
  expect wide.rows()[0].starts_with("(unknown page) web {name} the usual 1 1 9 µs 64% ")
  expect wide.rows()[1].starts_with("{name[..19]}… the usual 1 1 5 µs 36% ")
  expect narrow.rows()[0].starts_with("(unknown page) web … the usual 1 1 9 µs 64% ")
}

test "the lines under the table give all that sets a group apart, so no two read the same" (
  first: samples.Messy,
  rest: List<samples.Messy>,
) {
  records = [first.record()] + rest.map(call => call.record())
  capture = Capture(records)
  var seen = Set<Text>()
  for row, group in groups.find(capture.requests, Filter {}.apply(capture.requests).chosen) {
    details = screen_after(down.repeat(row), records).details().join("\n")
    request = capture.requests[group.members[0]]
    call = request.main_call().record
    expect details.contains(request.page()) and details.contains("{call.service} {call.operation}")
    expect request.calls.all(other => details.contains(other.record.service))
    expect seen.add(details)
  }
}

test "requests whose roots were lost are one page, whatever their first calls" {
  expect screen_after("p", lost_roots()).dialog().has("(unknown page) 2")
  expect screen_after("p" + down + "\r", lost_roots()).filter().ends_with(" 2 requests")
  expect screen_after("w", lost_roots()).summary().starts_with("2 chosen")
}

// A request for web /p that takes this long, and calls each of the services.
fn calling(id: Str, duration: Int, services: [Text]) -> List<Record> {
  page = samples.request(id, "web - 0 {duration} =/p")[0]
  [page] + services.map(service => Record { ..page, id: "to {service}", parent: "web", service })
}

fn numbered(first: Size, end: Size, digits: Size = 2) -> List<Text> {
  List.filled_by(end - first, at => "service-{(first + at).zero_pad(digits)}")
}

// The first group has three requests, and each of the others has one.
fn marketplace() -> List<Record> {
  List.filled_by(3, at => calling("all{at}", 100, numbered(0, 50))).join([])
    + calling("a", 100, numbered(0, 40) + ["service-48"])
    + calling("b", 99, numbered(0, 40) + ["service-49"])
}

// Presses v, and returns the words on each screen down to the last.
fn read_through(edit driver: Driver) -> List<Text> {
  var screen = driver.press("v"), words = List<Text>()
  loop {
    words.append(screen.text().words().map(word => Text(word)))
    if replace(edit screen, driver.press(page_down)) == screen { return words }
  }
}

test "each of fifty services can be read at 80 by 24, and each difference to its end" {
  lacking = numbered(40, 48).map(service => "-{service}").join(" ")
  expected: List<(Text, List<Text>)> = [
    ("the usual 51 51", numbered(0, 50)),
    ("{lacking} -service-49 42", numbered(0, 40) + ["service-48"]),
    ("{lacking} -service-48 42", numbered(0, 40) + ["service-49"]),
  ]

  row = each(0..3)
  var driver = Driver(marketplace())
  expect driver.press(down.repeat(row)).details().has("… Press v to read the rest.")

  (difference, services) = expected[row]
  read = read_through(edit driver).join(" ")
  expect read.contains("web /p: {difference} services: {services.join(" ")} web")
}

test "each of a thousand services can be read" {
  services = numbered(0, 1000, 3)
  var driver = Driver(calling("r", 100, services))
  expect Set.of(read_through(edit driver)).has_all(Set.of(services + ["web"]))
}

// Names of up to 120 columns, with hyphens, spaces and characters that are two columns wide.
data Service { piece: samples.Several, repeats: Repeats, is_usual: Bool, is_called: Bool }
type Repeats = Int where 0 <= it <= 12
type Columns = Int where 30 <= it <= 200
type Rows = Int where 10 <= it <= 40

const pieces: List<Text> = ["", "a", "db", "-cache", "/v2", " x", "商品", "storefront"]

fn Service.name(self, at: Size) -> Text { "s{at}{pieces[@piece].repeat(@repeats)}." }

// A name that runs on to another row is whole in this.
fn squeezed(screen: Screen) -> Text {
  screen.text().replace(" ", "").replace("│", "").replace("┃", "")
}

test "at any size, a group is described in full, or else the screen names the key that does it" (
  drawn: List<Service>,
  size: (Columns, Rows),
) {
  var usual = List<Text>(), called = List<Text>(), wanted: List<Text> = ["web/p:"]
  for at, service in drawn.first_items(40) {
    name = service.name(at)
    if service.is_usual { usual.push(name) }
    if service.is_called { called.push(name) }
    if service.is_called and not service.is_usual { wanted.push("+{name}") }
    if service.is_usual and not service.is_called { wanted.push("-{name}") }
    if service.is_called { wanted.push(name) }
  }

  records = calling("r", 100, called) + calling("a", 1, usual) + calling("b", 1, usual)
  var driver = Driver(records, size), screen = driver.press("")
  is_cut = screen.details().has("… Press v to read the rest.")
  if is_cut { screen = driver.press("v") }

  loop {
    shown = squeezed(screen)
    wanted.retain(name => not shown.contains(name.replace(" ", "")))
    if not is_cut or replace(edit screen, driver.press(down)) == screen { break }
  }

  expect wanted == []
}

test "going back keeps the selection and the filter" {
  var driver = Driver(marketplace())
  before = driver.press("p" + down + "\r" + "d100us\r" + down)
  expect before.filter() == "/p · 100 µs or more · 4 requests"
  expect driver.press("v").keys() == "escape back q quit"
  expect driver.press(each(bare_escape, left)) == before
}

test "the key isn't named if nothing is cut, and does nothing if there's no group" {
  var driver = Driver(calling("r", 100, numbered(0, 19)))
  expect driver.press("").details()[3].ends_with("service-18 web")

  empty = driver.press("d1s\r")
  expect driver.press("v") == empty
}

test "a name isn't broken at its hyphen" {
  services = numbered(0, 50).map(service => "{service}-read-replica")
  var driver = Driver(calling("r", 100, services))
  expect Set.of(read_through(edit driver)).has_all(Set.of(services))
}
