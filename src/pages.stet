// What's normal for each page, so that a group can be described by how it differs.
import ./request { Request }

pub data Page {
  request_count: Size,
  usual_services: Set<Text>,  // More than half of the page's requests pass through each of these.
}

// Returns the pages by name, with the busiest first.
pub fn survey(requests: [Request]) -> Map<Text, Page> {
  positions = List<Size>.filled_by(requests.size, at => at)
  var pages = positions.group_by(at => Text(requests[at].page())).map((name, members) => {
    var counts = Map<Text, Int>()
    for at in members {
      for service in requests[at].services { counts.increment(service) }
    }

    counts.retain((_, count) => count * 2 > members.size)
    (copy name, Page { request_count: members.size, usual_services: Set.of(counts.keys()) })
  })

  pages.sort_by(((name, page)) => (-page.request_count, name[..]))
  Map.of_pairs(pages)
}

// Describes some services by what they add to the usual ones, and then by what they lack.
pub fn Page.contrast(self, services: [Text]) -> Text {
  present = Set.of(services)
  added = present.difference(@usual_services).keys().sorted().map(service => "+{service}")
  lacking = @usual_services.difference(present).keys().sorted().map(service => "-{service}")
  if added.is_empty() and lacking.is_empty() { return "the usual {services.size}" }
  (added + lacking).join(" ")
}
