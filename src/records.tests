const header = "request,id,parent,service,operation,machine,start_us,duration_us\n"

fn problem(contents: [u8]) -> Text {
  _ = parse(contents) catch e { return "{e}" }
  "no problem"
}

test "a row becomes a record" {
  expect parse(header + "r1,b,a,cart,\"get, all\",cart-1,1000,250\n") == [
    Record {
      request: "r1",
      id: "b",
      parent: "a",
      service: "cart",
      operation: "get, all",
      machine: "cart-1",
      start_us: 1000,
      duration_us: 250,
      is_async: false,
    },
  ]
}

test "a blank parent is none" {
  expect parse(header + "r1,a,,web,/home,web-1,0,5\n")[0].parent is none
}

test "columns are found by name, and async may be blank" {
  records = parse(
    "async,zone,duration_us,start_us,machine,operation,service,parent,id,request\n"
      + "true,eu,5,7,m,send,mail,a,b,r1\n,eu,5,7,m,get,cart,a,c,r1\n"
  )
  expect records.map(record => record.is_async) == [true, false]
  expect records[0].start_us == 7 and records[0].service == "mail"
}

test "a damaged row is refused, with its line and column" {
  expect problem(header + "r1,a,,web,/home,web-1,0,-5\n")
    == "duration_us: can't be negative, on line 2"
  expect problem(header + "r1,a,,,/home,web-1,0,5\n") == "service: can't be blank, on line 2"
  expect problem(header + "r1,a,,web,/home,web-1,noon,5\n")
    == "start_us: must be a whole number, on line 2"
  expect problem(header + "r1,a,,web,/home,web-1,0,5\nr1,b,a,ca").contains("line 3")
  expect problem("request,id\n").starts_with("parent: ")
}

test "a file that's cut short inside its last number still loads" {
  expect parse(header + "r1,a,,web,/home,web-1,0,90")[0].duration_us == 90
}

test "a bad byte is named by its own line, even at the start of one or inside quotes" {
  expect problem(concat([[0xff, 0xfe], header])) == "it isn't UTF-8 text, on line 1"
  expect problem(concat([header, [0xe9]])).ends_with("UTF-8 text, on line 2")
  expect problem(concat([header, "r1,a,,web,\"/p\n", [0xe9], "\",web-1,0,5"]))
    .ends_with("UTF-8 text, on line 3")
}

test "a near miss is refused with no rows, and is named by the header's own line" {
  expect problem("Async,{header}") == `the heading "Async" should be "async", on line 1`
  expect problem("\n\nAsync,{header}").ends_with(", on line 3")
  expect problem("") == "request: there's no column with this name, on line 1"
}

const full_header = "request,id,parent,service,operation,machine,start_us,duration_us,async"
const full_row = "r1,b,a,mail,send,mail-1,5,7,true"

type Column = Int where 0 <= it <= 8
type Padding = Int where 0 <= it <= 4
const paddings: List<Text> = ["", " ", "  ", "\t", "\u{a0}"]

// A way to write a heading. Each bit of `capitals` is for one letter.
data Spelling { capitals: u16, before: Padding, after: Padding }

fn Spelling.of(self, name: Str) -> Text {
  letters = List.filled_by(name.size, at => {
    letter = name[at..at + 1]
    if ((@capitals >> at) & 1) == 1 { letter.upper_ascii() } else { copy letter }
  })

  paddings[@before] + letters.join("") + paddings[@after]
}

// What an exporter may do to a file without changing what it says.
data Layout { first: Column, has_mark: Bool, is_quoted: Bool, has_crlf: Bool }

fn Layout.file(self, take headings: List<Text>, take cells: List<Text>) -> Text {
  var text: Text = if @has_mark { "\u{feff}" } else { "" }
  for row in [headings, cells] {
    written = row.map(cell => if @is_quoted { "\"{cell}\"" } else { copy cell })
    text.add((written[@first..] + written[..@first]).join(","))
    text.add(if @has_crlf { "\r\n" } else { "\n" })
  }

  text
}

fn cells_of(line: Str) -> List<Text> { line.split(',').map(cell => copy cell) }

test "however a heading is written, its column is either read or refused" (
  spelling: Spelling,
  layout: Layout,
) {
  for at, name in cells_of(full_header) {
    var headings = cells_of(full_header)
    headings[at] = spelling.of(name)
    text = layout.file(headings, cells_of(full_row))
    if headings[at] == name {
      expect parse(text) == parse("{full_header}\n{full_row}")
    } else {
      expect problem(text).contains(name) and problem(text).ends_with(", on line 1")
    }
  }
}

test "an extra column is ignored, unless it's a near miss for async" (
  spelling: Spelling,
  layout: Layout,
) {
  for name in ["async", "async_depth", "is async", "a sync", "asyn", "service", ""] {
    heading = spelling.of(name)
    if cells_of(full_header).has(heading) { continue }  // The reader refuses a repeated heading.

    text = layout.file([heading] + cells_of(full_header), cells_of("false,{full_row}"))
    if name == "async" {
      expect problem(text) == "the heading \"{heading}\" should be \"async\", on line 1"
    } else {
      expect parse(text) == parse("{full_header}\n{full_row}")
    }
  }
}
