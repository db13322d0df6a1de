// How the dialog that p opens shows the pages. filter_on_screen.tests has what choosing one does.
import extra/tui
import ../driver { down, screen_after }
import ../records { Record }
import ../samples

// Returns what's inside the borders of the dialog that lists these pages, after some keys.
fn dialog_after(names: [Text], keys: Str, size: (Int, Int)) -> List<Text> {
  root = samples.request("r", "web - 0 9")[0]
  records =
    List.filled_by(names.size, at => Record { ..root, request: "r{at}", operation: names[at] })
  screen_after("p{keys}", records, size).dialog()
}

test "p lists long names whole, if the terminal has room" {
  stem = "/api/v2/marketplace/storefront/products/\{id}"
  expect dialog_after(["{stem}/reviews", "{stem}/offers"], "", (each(80, 200), 24)) == [
    "Page Requests",
    "All pages 2",
    "{stem}/offers 1",
    "{stem}/reviews 1",
    "enter choose escape cancel",
  ]
}

test "p gives the selected name in full if the list cuts it, and Enter chooses that page" {
  names = ["a", "b"].map(last => "/" + "x".repeat(118) + last)
  at = each(0, 1)
  keys = down.repeat(at + 1)
  expect dialog_after(names, keys, (80, 24)).join("").contains(names[at])

  requests = names.map(name => "web - 0 9 ={name}")
  expect screen_after("p{keys}\r", samples.requests(requests), (200, 24)).filter()
    == "{names[at]} · any duration · 1 request"
}

test "the list of pages gives up all but one row for the selected name, which is then cut" {
  others = List.filled_by(20, at => "/z{at}")
  longest = "/" + "x".repeat(19 * 76 - 1)
  expect dialog_after([longest] + others, down, (80, 24))[2..21].join("") == longest

  rows = dialog_after([longest + "x"] + others, down, (80, 24))
  expect rows[1].starts_with("/xxx") and rows[20].ends_with("x…")
  expect rows[21..] == ["enter choose escape cancel"]
}

type NameLength = Int where 0 <= it <= 250
type Width = Int where 40 <= it <= 220
type Height = Int where 20 <= it <= 40

// The dialog's borders, its count and its scroll bar take 14 columns.
test "p lists each name whole that the terminal has room for, and the selected one in any case" (
  first: NameLength,
  rest: List<NameLength>,
  is_wide: Bool,
  choice: u8,
  size: (Width, Height),
) {
  lengths = [first] + rest.first_items(20)
  names = List.filled_by(lengths.size, at => {
    "{at.zero_pad(2)}{(if is_wide { "商" } else { "/x" }).repeat(lengths[at] / 2)}."
  })

  at = choice % names.size
  rows = dialog_after(names, down.repeat(at + 1), size)
  expect rows.join("").contains(names[at]) and rows.last() == "enter choose escape cancel"
  for name in names {
    if rows.first_where(row => row.starts_with(name[..2])) is some(row) {
      expect row.starts_with(name) or tui.display_width(name) > size.0 - 14
    }
  }
}
