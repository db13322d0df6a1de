// Reading all of a group's services, driven by the keys.
import extra/term_ui as ui
import ./app { App }
import ./capture { Capture }
import ./records { Record }
import ./samples
import ./view

const down = "\x1b[B"
const page_down = "\x1b[6~"

// A request for web /p that takes this long, and calls each of the services.
fn calling(id: Str, duration: Int, services: [Text]) -> List<Record> {
  page = samples.request(id, "web - 0 {duration} =/p")[0]
  [page] + services.map(service => Record { ..page, id: "to {service}", parent: "web", service })
}

fn numbered(first: Size, end: Size, digits: Size = 2) -> List<Text> {
  List.filled_by(end - first, at => "service-{(first + at).zero_pad(digits)}")
}

// The first group has three requests, and each of the others has one.
fn marketplace() -> List<Record> {
  List.filled_by(3, at => calling("all{at}", 100, numbered(0, 50))).join([])
    + calling("a", 100, numbered(0, 40) + ["service-48"])
    + calling("b", 99, numbered(0, 40) + ["service-49"])
}

type Terminal { app: App, session: ui.Session }

fn Terminal.new(take records: List<Record>, size: (Int, Int) = (80, 24)) -> Terminal {
  Terminal { app: App(Capture(records)), session: ui.Session.new(size) }
}

// Returns the rows of the screen after these keys.
fn Terminal.press(edit self, keys: Str) -> List<Text> {
  @session.send_keys(keys)
  frame = @session.render((edit provider) => with ui.View = edit provider { view.show(edit @app) })
  frame.text().lines().map(line => Text(line.trim()))
}

// Presses v, and returns the words on each screen down to the last.
fn Terminal.read_through(edit self) -> List<Text> {
  var rows = @press("v"), words = List<Text>()
  loop {
    words.append(rows.join(" ").words().map(word => Text(word)))
    if replace(edit rows, @press(page_down)) == rows { return words }
  }
}

test "each of fifty services can be read at 80 by 24, and each difference to its end" {
  lacking = numbered(40, 48).map(service => "-{service}").join(" ")
  expected: List<(Text, List<Text>)> = [
    ("the usual 51 51", numbered(0, 50)),
    ("{lacking} -service-49 42", numbered(0, 40) + ["service-48"]),
    ("{lacking} -service-48 42", numbered(0, 40) + ["service-49"]),
  ]

  row = each(0..3)
  var terminal = Terminal(marketplace())
  expect terminal.press(down.repeat(row)).has("… Press v to read the rest.")

  (difference, services) = expected[row]
  read = terminal.read_through().join(" ")
  expect read.contains("web /p: {difference} services: {services.join(" ")} web")
}

test "each of a thousand services can be read" {
  services = numbered(0, 1000, 3)
  var terminal = Terminal(calling("r", 100, services))
  expect Set.of(terminal.read_through()).has_all(Set.of(services + ["web"]))
}
