import ./capture { Capture }
import ./samples

test "services are usual if more than half of a page's requests reach them" {
  pages = Capture(samples.requests([
    "cart - 0 9, db cart 1 2",
    "home - 0 9, ads home 1 2, cache home 3 4",
    "home - 0 9, ads home 1 2, cache home 3 4",
    "home - 0 9, cache home 1 2",
    "home - 0 9, db home 1 2",
  ])).pages

  expect pages.keys() == ["home", "cart"] and pages["home"].request_count == 4
  expect pages["home"].contrast(["cache", "home"]) == "the usual 2"
  expect pages["home"].contrast(["ads", "db", "home"]) == "+ads +db -cache"
}
