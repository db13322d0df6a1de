// The timed call records that an engineer loads, and the CSV that they come in.
import csv
import format
import unicode

pub type Name = Text where not it.is_empty(), "can't be blank"
pub type Elapsed = Int where it >= 0, "can't be negative"

// One call, as it was timed by the machine that ran it.
pub data Record {
  request: Name,
  id: Name,       // It need only be unique within its request.
  parent: Text?,  // The call that made this one. A request's first call has none.
  service: Name,
  operation: Name,
  machine: Name,
  start_us: Int,  // This is by the machine's own clock.
  duration_us: Elapsed,
  is_async: Bool = false,  // The caller didn't wait for the answer.
}

Record is csv.Csv { skip is_async }

// A file may leave `async` blank, or leave it out. A Record keeps no trace of that, since two that
// mean the same have to be equal to count as copies.
data CsvRow { record: format.Flat<Record>, is_async: Bool? }

CsvRow is csv.Csv { is_async as "async" }

pub data NearMiss { heading: Text, line: Size }

pub NearMiss is Shown {
  fn text(self) -> Text {
    "the heading \"{@heading}\" should be \"async\", on line {@line}"
  }
}

// A near miss for any other heading leaves its column missing. But `async` may be left out, so its
// marks would be lost without a word.
fn refuse_near_miss(text: Str) {
  var header = csv.reader(text, ',')
  if not header.next() { return }

  for heading in header.row {
    if heading != "async" and unicode.trim(heading).lower_ascii() == "async" {
      fail NearMiss { heading, line: header.line }
    }
  }
}

pub data NotUtf8 { line: Size }

pub NotUtf8 is Shown {
  fn text(self) -> Text { "it isn't UTF-8 text, on line {@line}" }
}

fn as_text(contents: [u8]) -> Str {
  if contents.utf8() is some(text) { return text }

  at = contents.find_invalid_utf8() else panic("they aren't UTF-8")
  fail NotUtf8 { line: 1 + contents[..at].count(byte => byte == '\n') }
}

// Reads one file. Its columns may be in any order, and unknown ones are ignored.
pub fn parse(contents: [u8]) -> List<Record> {
  text = as_text(contents)
  refuse_near_miss(text)
  rows = csv.decode<CsvRow>(text, ',', csv.RecordOptions { allow_missing: ["async"] })
  var records = List<Record>()
  for row in take rows {
    records.push(Record { ..row.record.value, is_async: row.is_async == true })
  }

  records
}
