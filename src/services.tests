// Reading all of a group's services, driven by the keys.
import extra/term_ui as ui
import ./app { App }
import ./capture { Capture }
import ./records { Record }
import ./samples
import ./view

const down = "\x1b[B"
const page_down = "\x1b[6~"

// A request for web /p that takes this long, and calls each of the services.
fn calling(id: Str, duration: Int, services: [Text]) -> List<Record> {
  page = samples.request(id, "web - 0 {duration} =/p")[0]
  [page] + services.map(service => Record { ..page, id: "to {service}", parent: "web", service })
}

fn numbered(first: Size, end: Size, digits: Size = 2) -> List<Text> {
  List.filled_by(end - first, at => "service-{(first + at).zero_pad(digits)}")
}

// The first group has three requests, and each of the others has one.
fn marketplace() -> List<Record> {
  List.filled_by(3, at => calling("all{at}", 100, numbered(0, 50))).join([])
    + calling("a", 100, numbered(0, 40) + ["service-48"])
    + calling("b", 99, numbered(0, 40) + ["service-49"])
}

type Terminal { app: App, session: ui.Session }

fn Terminal.new(take records: List<Record>, size: (Int, Int) = (80, 24)) -> Terminal {
  Terminal { app: App(Capture(records)), session: ui.Session.new(size) }
}

// Returns the rows of the screen after these keys.
fn Terminal.press(edit self, keys: Str) -> List<Text> {
  @session.send_keys(keys)
  frame = @session.render((edit provider) => with ui.View = edit provider { view.show(edit @app) })
  frame.text().lines().map(line => Text(line.trim()))
}

// Presses v, and returns the words on each screen down to the last.
fn Terminal.read_through(edit self) -> List<Text> {
  var rows = @press("v"), words = List<Text>()
  loop {
    words.append(rows.join(" ").words().map(word => Text(word)))
    if replace(edit rows, @press(page_down)) == rows { return words }
  }
}

test "each of fifty services can be read at 80 by 24, and each difference to its end" {
  lacking = numbered(40, 48).map(service => "-{service}").join(" ")
  expected: List<(Text, List<Text>)> = [
    ("the usual 51 51", numbered(0, 50)),
    ("{lacking} -service-49 42", numbered(0, 40) + ["service-48"]),
    ("{lacking} -service-48 42", numbered(0, 40) + ["service-49"]),
  ]

  row = each(0..3)
  var terminal = Terminal(marketplace())
  expect terminal.press(down.repeat(row)).has("… Press v to read the rest.")

  (difference, services) = expected[row]
  read = terminal.read_through().join(" ")
  expect read.contains("web /p: {difference} services: {services.join(" ")} web")
}

test "each of a thousand services can be read" {
  services = numbered(0, 1000, 3)
  var terminal = Terminal(calling("r", 100, services))
  expect Set.of(terminal.read_through()).has_all(Set.of(services + ["web"]))
}

// Names of up to 120 columns, with hyphens, spaces and characters that are two columns wide.
data Service { piece: samples.Several, repeats: Repeats, is_usual: Bool, is_called: Bool }
type Repeats = Int where 0 <= it <= 12
type Columns = Int where 30 <= it <= 200
type Rows = Int where 10 <= it <= 40

const pieces: List<Text> = ["", "a", "db", "-cache", "/v2", " x", "商品", "storefront"]

fn Service.name(self, at: Size) -> Text { "s{at}{pieces[@piece].repeat(@repeats)}." }

// A name that runs on to another row is whole in this.
fn squeezed(rows: [Text]) -> Text {
  rows.join("").replace(" ", "").replace("│", "").replace("┃", "")
}

test "at any size, a group is described in full, or else the screen names the key that does it" (
  drawn: List<Service>,
  size: (Columns, Rows),
) {
  var usual = List<Text>(), called = List<Text>(), wanted: List<Text> = ["web/p:"]
  for at, service in drawn.first_items(40) {
    name = service.name(at)
    if service.is_usual { usual.push(name) }
    if service.is_called { called.push(name) }
    if service.is_called and not service.is_usual { wanted.push("+{name}") }
    if service.is_usual and not service.is_called { wanted.push("-{name}") }
    if service.is_called { wanted.push(name) }
  }

  records = calling("r", 100, called) + calling("a", 1, usual) + calling("b", 1, usual)
  var terminal = Terminal(records, size), rows = terminal.press("")
  is_cut = rows.has("… Press v to read the rest.")
  if is_cut { rows = terminal.press("v") }

  loop {
    shown = squeezed(rows)
    wanted.retain(name => not shown.contains(name.replace(" ", "")))
    if not is_cut or replace(edit rows, terminal.press(down)) == rows { break }
  }

  expect wanted == []
}

test "going back keeps the selection and the filter" {
  var terminal = Terminal(marketplace())
  before = terminal.press("p" + down + "\r" + "d100us\r" + down)
  expect before[1] == "/p · 100 µs or more · 4 requests"
  expect terminal.press("v").last() == "escape back  q quit"
  expect terminal.press(each("\x1b", "\x1b[D")) == before
}

test "the key isn't named if nothing is cut, and does nothing if there's no group" {
  var terminal = Terminal(calling("r", 100, numbered(0, 19)))
  expect terminal.press("")[22].ends_with("service-18 web")

  empty = terminal.press("d1s\r")
  expect terminal.press("v") == empty
}

test "a name isn't broken at its hyphen" {
  services = numbered(0, 50).map(service => "{service}-read-replica")
  var terminal = Terminal(calling("r", 100, services))
  expect Set.of(terminal.read_through()).has_all(Set.of(services))
}
