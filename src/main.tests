// These tests run the real main on a fake terminal. Time is simulated, so waiting takes no time.
import sockets { FakeSignals }
import system { FakeDisk, FakeEnv, FakeLog, FakeStdin, FakeStdout }
import unix { FakeTerminal }
import extra/tui
import ./driver { Screen }

const header = "request,id,parent,service,operation,machine,start_us,duration_us\n"

fn disk_with_records() -> FakeDisk {
  var disk = FakeDisk.new()
  disk.files["web.csv"] = concat([header, "r1,a,,web,/home,web-1,0,9000\n"])
  disk.files["cart.csv"] = concat([header, "r1,b,a,cart,get,cart-1,1000,7000\n"])
  disk
}

with Env = FakeEnv { vars: Map(), arguments: ["web.csv", "cart.csv"] },
  Fs, Disk = disk_with_records(),
  Log = FakeLog.new(),
  Signals = FakeSignals.new(),
  Stdin = FakeStdin { input: [], stays_open: true },
  Stdout, Console = FakeStdout.new(),
  Terminal = FakeTerminal.new()

// Returns what the terminal showed just before the program gave it back.
fn last_screen() -> Screen {
  var pane = tui.Pane.new(80, 24, 0)
  _ = pane.push(Stdout.out.cut_bytes("\x1b[?1049l").0)
  Screen(pane.frame(0))
}

test "every file is loaded, q quits, and the terminal is put back" {
  run_as_written()  // If the q were lost, the program would rightly keep running.
  Stdin.after(1s, "q")
  expect main() == 0 and Terminal.mode is :normal
  expect last_screen().title().contains("2 calls")
}

test "Ctrl-C isn't a success" {
  run_as_written()
  Stdin.after(1s, "\x03")
  expect main() == 130
}

test "the terminal is put back after SIGTERM" {
  run_as_written()  // If the signal were lost, the program would rightly keep running.
  Signals.after(1s, :term)
  _ = main()
  expect Terminal.mode is :normal and Signals.exit_signal == :term
}

test "it says so if there's no terminal" {
  Terminal.attached = false
  expect main() == 1 and Log.lines.any(line => line.contains("can't use the terminal"))
}

test "a damaged file is named, with its line" {
  Fs.files["cart.csv"] = concat([header, "r1,b,a,cart,get,cart-1,1000,-7\n"])
  expect main() == 1
    and Log.lines == ["waited: cart.csv: duration_us: can't be negative, on line 2"]
}

// Makes these the files to load, as 0.csv, 1.csv and so on.
fn give_files(texts: [Text]) {
  Env.arguments = List.filled_by(texts.size, at => "{at}.csv")
  for at, text in texts { Fs.files["{at}.csv"] = concat([text]) }
}

// Runs the program, presses these keys, and returns the screen that it quit from.
fn run_and_press(keys: Str) -> Screen {
  run_as_written()
  Stdin.after(1s, keys)
  Stdin.after(2s, "q")
  expect main() == 0
  last_screen()
}

// README.md walks a newcomer through this file.
const readme_calls = """
  request,id,parent,service,operation,machine,start_us,duration_us,async
  r1,a,,web,/product,web-1,0,100000,
  r1,b,a,ads,select,web-1,2000,80000,
  r1,c,a,catalog,item,web-1,2000,50000,
  r1,d,c,catalog-db,select,db-1,5007000,40000,
  r1,e,a,pricing,quote,web-1,53000,45000,
  r1,f,a,analytics,track,web-1,99000,300000,true
  r1,g,lost,tax,estimate,web-1,60000,9000,
  """

test "README.md's calls open on the catalog and pricing" {
  give_files([readme_calls])
  expect run_and_press("\r").rows() == [
    "› catalog item 50.0 ms 50% 100% 50.0 ms",
    "pricing quote 45.0 ms 45% 100% 45.0 ms",
    "(own time) 5.0 ms 5%",
    "(parent missing) tax estimate - 9.0 ms",
    "Hidden: 2 operations that held nothing up",
  ]
}

test "README.md's catalog opens on its database" {
  give_files([readme_calls])
  expect run_and_press("\r\r").rows()
    == ["catalog-db select 40.0 ms 80% 100% 40.0 ms", "(own time) 10.0 ms 20%"]
}

test "README.md's database has its clock corrected" {
  give_files([readme_calls])
  screen = run_and_press("c")
  expect screen.heading() == ["Corrected 1 of 2 clocks"]
  expect screen.rows() == ["db-1 5.00 s ahead 1 1 0", "web-1 left alone 1 1 0"]
}

test "the demo's slowest requests compare as README.md shows" {
  Env.arguments = ["--demo"]
  screen = run_and_press("sssw")
  expect screen.heading() == [
    "Why slower: /checkout",
    "51 chosen, average 712.5 ms · 149 faster, average 233.8 ms · gap 478.7 ms",
  ]

  expect screen.rows()[..3] == [
    "fraud review 417.9 ms 11.9 ms +406.0 ms 0.86 vs 0.05",
    "warehouse poll 77.4 ms 8.6 ms +68.9 ms 0.20 vs 0.03",
    "price-db select 18.3 ms 9.8 ms +8.4 ms 0.16 vs 0.08",
  ]
}

// The page waits for the catalog, but not for the analytics. `extra` is one more column's heading.
fn with_analytics(heading: Str, extra: Str? = none) -> Text {
  (last_heading, last_cell) = if extra is some(name) { (",{name}", ",") } else { ("", "") }
  """
    {header.trim()},{heading}{last_heading}
    r1,a,,web,/p,web-1,0,100000,{last_cell}
    r1,b,a,catalog,get,web-1,1000,90000,{last_cell}
    r1,c,a,analytics,track,web-1,2000,300000,true{last_cell}
    """
}

test "a near miss for the async heading is refused, even beside the right one" {
  run_as_written()
  heading: Str = each("Async", "ASYNC", " async")
  give_files([each(with_analytics(heading), with_analytics("async", heading))])
  Stdin.after(1s, "q")
  expect main() == 1
  expect Log.lines == ["waited: 0.csv: the heading \"{heading}\" should be \"async\", on line 1"]
}

test "the async column is heeded, and one that only starts with that word is ignored" {
  give_files([each(with_analytics("async"), with_analytics("async", "async_depth"))])
  expect run_and_press("\r").rows()[..2]
    == ["catalog get 90.0 ms 90% 100% 90.0 ms", "(own time) 10.0 ms 10%"]
}

test "a column such as is_async is ignored, so the call that it marks takes the blame" {
  give_files([with_analytics("is_async")])
  expect run_and_press("\r").rows()[0] == "analytics track 98.0 ms 98% 100% 300.0 ms"
}

test "a file that's cut just before its last true loads, and that call is charged" {
  rows = "r1,a,,web,/p,web-1,0,100000,\nr1,b,a,mail,send,web-1,60000,300000,"
  give_files(["{header.trim()},async\n{rows}"])
  expect run_and_press("\r").rows()
    == ["(own time) 60.0 ms 60%", "mail send 40.0 ms 40% 100% 300.0 ms"]
}

// The page calls the catalog, which calls its database.
const chain: List<Text> = [
  "r1,a,,web,/p,web-1,0,100000",
  "r1,b,a,catalog,get,web-1,1000,90000",
  "r1,c,b,db,select,web-1,2000,80000",
]

fn unmarked(rows: [Text]) -> Text { header + rows.join("\n") }

fn marked(rows: [Text], mark: Str) -> Text {
  "{header.trim()},async\n" + rows.map(row => "{row},{mark}\n").join("")
}

fn give_overlapping_files() {
  (without, with_false) = (unmarked(chain), marked(chain, "false"))
  if each(false, true) {
    give_files([without, with_false])
  } else {
    give_files([with_false, without])
  }
}

test "a record is a copy, though one file says false and the other has no async column" {
  give_overlapping_files()
  screen = run_and_press("\r")
  expect screen.title().contains("3 calls in 1 request (3 copies ignored)")
  expect not screen.text().contains("extra root")
}

test "such a copy doesn't turn a child's time into its caller's own" {
  give_overlapping_files()
  expect run_and_press("\r\r").rows()
    == ["db select 80.0 ms 89% 100% 80.0 ms", "(own time) 10.0 ms 11%"]
}

test "a true async makes a record different" {
  give_files([unmarked(chain), marked(chain[2..], "true")])
  screen = run_and_press("")
  expect screen.title().contains("4 calls in 1 request") and not screen.text().contains("ignored")
}

test "a file that isn't UTF-8 is named, with the line of its bad byte" {
  text = unmarked(chain)
  (before, after) = text.cut('g')
  Fs.files["cart.csv"] = concat([before, [0xe9], after else panic("catalog has a g")])
  expect main() == 1 and Log.lines == ["waited: cart.csv: it isn't UTF-8 text, on line 3"]
}

// What may come before a damaged row, and how many lines that takes.
table Sound   | text: Str                          | lines: Int {
  plain       | "r1,a,,web,/p,web-1,0,5\n"         | 1
  crlf        | "r1,a,,web,/p,web-1,0,5\r\n"       | 1
  accented    | "r1,a,,café,/日本,web-1,0,5\n"     | 1
  blank       | "\n"                               | 1
  quoted_line | "r1,a,,web,\"/p\n/q\",web-1,0,5\n" | 2
}

type Damage = latin1 | lone_tail | cut_character | overlong | surrogate | not_a_number | extra_cell

fn Damage.bytes(self) -> List<u8> {
  match self {
    :latin1 => [0xe9]
    :lone_tail => [0x80]
    :cut_character => [0xe6, 0x97]
    :overlong => [0xc0, 0x80]
    :surrogate => [0xed, 0xa0, 0x80]
    :not_a_number => ['x']
    :extra_cell => [',']
  }
}

// The damage ends its line, and may end the file.
test "whatever damages a file, the first line that has it is named" (
  before: List<Sound>,
  damage: Damage,
  is_repeated: Bool,
) {
  run_as_written()
  row = concat(["r1,a,,web,/p,web-1,0,5", damage.bytes()])
  var file = concat([header, before.map(earlier => earlier.text).join(""), row])
  if is_repeated { file.append(concat(["\n", row])) }

  Fs.files["cart.csv"] = file
  expect main() == 1 and Log.lines.size == 1
  expect Log.lines[0].contains("cart.csv")
  expect Log.lines[0].ends_with(", on line {2 + before.sum(earlier => earlier.lines)}")
}

test "a missing file is named" {
  _ = Fs.files.swap_remove("cart.csv")
  expect main() == 1 and Log.lines == [`waited: "cart.csv": no such file or folder`]
}

test "files with no calls are refused" {
  for name in ["web.csv", "cart.csv"] { Fs.files[name] = concat([header]) }
  expect main() == 1 and Log.lines == ["waited: there are no calls in what was loaded"]
}

test "it needs something to load" {
  Env.arguments = []
  expect main() == 2
}

test "the demo needs no files, and takes none" {
  run_as_written()
  Env.arguments = ["--demo", "web.csv"]
  expect main() == 2

  Env.arguments = ["--demo"]
  Stdin.after(1s, "q")
  expect main() == 0 and last_screen().title().contains("calls")
}
