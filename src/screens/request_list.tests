import ../driver { down, screen_after }
import ../samples { shop }

test "r lists a group's requests, from the list of groups or from inside one" {
  listed = screen_after(down + "r", shop())
  expect listed.heading() == ["2 requests for home"]
  expect listed.rows_with_bars()[0].starts_with("r1 4 4.0 ms █")
  expect listed.rows_with_bars()[1].starts_with("r2 4 2.0 ms █")
  expect screen_after(down + "\rr", shop()) == listed
}
