import ./driver { screen_after }
import ./samples { Messy, page }

// Draws every tree, with a dot for each level of depth.
fn drawn(text: Str) -> Text {
  calls = assemble(samples.request("r", text))
  rows = outline(calls, tops(calls))
  rows.map(row => ".".repeat(row.depth) + calls[row.call].record.id).join(" ")
}

fn links(text: Str) -> List<Link> { assemble(samples.request("r", text)).map(call => call.link) }

test "calls go under their parents in order of starting, whatever the records' order" {
  expect drawn("db cart 6 7, cart web 5 8, auth web 1 2, web - 0 9") == "web .auth .cart ..db"
}

test "a call whose parent is missing heads a tree of its own" {
  expect drawn("web - 0 9, db lost 1 5, disk db 2 3") == "web db .disk"
  expect links("web - 0 9, db lost 1 5") == [:root, :parent_missing]
}

test "a loop is cut once, and what hangs from it stays attached" {
  expect drawn("leaf b 2 3, a b 0 9, b a 1 5") == "b .a .leaf"
  expect links("a a 0 9") == [:in_loop]
}

test "calls with the same id are both kept, and the first gets the children" {
  expect drawn("web - 0 9, a web 1 4, a web 5 8, db a 2 3") == "web .a ..db .a"
}

test "a retry that reuses its call's id loses its children's time" {
  tries = "catalog web 1 21 =item @cat-1, catalog web 25 99 =item @cat-1"
  queries = "db1 catalog 2 20 =select @db-1, db2 catalog 26 98 =select @db-1"
  expect screen_after("w", samples.requests_in_ms(["{page}, {tries}, {queries}"])).rows()
    == ["catalog item 76.0 ms - - 2.00", "db select 18.0 ms - - 2.00", "web /p 6.0 ms - - 1.00"]
}

test "every call is in exactly one tree" (messy: List<Messy>) {
  calls = assemble(messy.map(each_one => each_one.record()))
  listed = outline(calls, tops(calls)).map(row => row.call)
  expect listed.sorted() == List.filled_by(messy.size, at => at)
}

// A slow model. Returns the first record with the id that this one names as its parent.
fn named_parent(messy: [Messy], at: Size) -> Size? {
  messy.find_where(other => other.id == messy[at].parent)
}

// Returns the calls in the loop that this one is part of, which is empty if it's in none.
fn loop_through(messy: [Messy], first: Size) -> List<Size> {
  var trail: List<Size> = [first]
  while trail.size <= messy.size and named_parent(messy, trail[trail.size - 1]) is some(parent) {
    if parent == first { return trail }
    trail.push(parent)
  }

  []
}

test "each loop is cut in one place, and nothing else is cut" (messy: List<Messy>) {
  calls = assemble(messy.map(each_one => each_one.record()))
  for at, call in calls {
    members = loop_through(messy, at)
    if members.is_empty() {
      expect call.link is not :in_loop
    } else {
      expect members.count(member => calls[member].link is :in_loop) == 1
    }
  }
}
