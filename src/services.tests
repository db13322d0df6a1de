// Reading all of a group's services, driven by the keys.
import ./driver { Driver, Screen, bare_escape, down, left, page_down }
import ./records { Record }
import ./samples

// A request for web /p that takes this long, and calls each of the services.
fn calling(id: Str, duration: Int, services: [Text]) -> List<Record> {
  page = samples.request(id, "web - 0 {duration} =/p")[0]
  [page] + services.map(service => Record { ..page, id: "to {service}", parent: "web", service })
}

fn numbered(first: Size, end: Size, digits: Size = 2) -> List<Text> {
  List.filled_by(end - first, at => "service-{(first + at).zero_pad(digits)}")
}

// The first group has three requests, and each of the others has one.
fn marketplace() -> List<Record> {
  List.filled_by(3, at => calling("all{at}", 100, numbered(0, 50))).join([])
    + calling("a", 100, numbered(0, 40) + ["service-48"])
    + calling("b", 99, numbered(0, 40) + ["service-49"])
}

// Presses v, and returns the words on each screen down to the last.
fn read_through(edit driver: Driver) -> List<Text> {
  var screen = driver.press("v"), words = List<Text>()
  loop {
    words.append(screen.text().words().map(word => Text(word)))
    if replace(edit screen, driver.press(page_down)) == screen { return words }
  }
}

test "each of fifty services can be read at 80 by 24, and each difference to its end" {
  lacking = numbered(40, 48).map(service => "-{service}").join(" ")
  expected: List<(Text, List<Text>)> = [
    ("the usual 51 51", numbered(0, 50)),
    ("{lacking} -service-49 42", numbered(0, 40) + ["service-48"]),
    ("{lacking} -service-48 42", numbered(0, 40) + ["service-49"]),
  ]

  row = each(0..3)
  var driver = Driver(marketplace())
  expect driver.press(down.repeat(row)).details().has("… Press v to read the rest.")

  (difference, services) = expected[row]
  read = read_through(edit driver).join(" ")
  expect read.contains("web /p: {difference} services: {services.join(" ")} web")
}

test "each of a thousand services can be read" {
  services = numbered(0, 1000, 3)
  var driver = Driver(calling("r", 100, services))
  expect Set.of(read_through(edit driver)).has_all(Set.of(services + ["web"]))
}

// Names of up to 120 columns, with hyphens, spaces and characters that are two columns wide.
data Service { piece: samples.Several, repeats: Repeats, is_usual: Bool, is_called: Bool }
type Repeats = Int where 0 <= it <= 12
type Columns = Int where 30 <= it <= 200
type Rows = Int where 10 <= it <= 40

const pieces: List<Text> = ["", "a", "db", "-cache", "/v2", " x", "商品", "storefront"]

fn Service.name(self, at: Size) -> Text { "s{at}{pieces[@piece].repeat(@repeats)}." }

// A name that runs on to another row is whole in this.
fn squeezed(screen: Screen) -> Text {
  screen.text().replace(" ", "").replace("│", "").replace("┃", "")
}

test "at any size, a group is described in full, or else the screen names the key that does it" (
  drawn: List<Service>,
  size: (Columns, Rows),
) {
  var usual = List<Text>(), called = List<Text>(), wanted: List<Text> = ["web/p:"]
  for at, service in drawn.first_items(40) {
    name = service.name(at)
    if service.is_usual { usual.push(name) }
    if service.is_called { called.push(name) }
    if service.is_called and not service.is_usual { wanted.push("+{name}") }
    if service.is_usual and not service.is_called { wanted.push("-{name}") }
    if service.is_called { wanted.push(name) }
  }

  records = calling("r", 100, called) + calling("a", 1, usual) + calling("b", 1, usual)
  var driver = Driver(records, size), screen = driver.press("")
  is_cut = screen.details().has("… Press v to read the rest.")
  if is_cut { screen = driver.press("v") }

  loop {
    shown = squeezed(screen)
    wanted.retain(name => not shown.contains(name.replace(" ", "")))
    if not is_cut or replace(edit screen, driver.press(down)) == screen { break }
  }

  expect wanted == []
}

test "going back keeps the selection and the filter" {
  var driver = Driver(marketplace())
  before = driver.press("p" + down + "\r" + "d100us\r" + down)
  expect before.filter() == "/p · 100 µs or more · 4 requests"
  expect driver.press("v").keys() == "escape back q quit"
  expect driver.press(each(bare_escape, left)) == before
}

test "the key isn't named if nothing is cut, and does nothing if there's no group" {
  var driver = Driver(calling("r", 100, numbered(0, 19)))
  expect driver.press("").details()[3].ends_with("service-18 web")

  empty = driver.press("d1s\r")
  expect driver.press("v") == empty
}

test "a name isn't broken at its hyphen" {
  services = numbered(0, 50).map(service => "{service}-read-replica")
  var driver = Driver(calling("r", 100, services))
  expect Set.of(read_through(edit driver)).has_all(Set.of(services))
}
