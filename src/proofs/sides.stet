// Why there is only one way to split a page's requests.
part of sides

// The requests, the page and the range decide the chosen side, and the baseline the other.
pub proof fn split_is_unique(requests: [Request], range: Range, a: Sides, b: Sides) {
  require a.are_split_by(requests, range) and b.are_split_by(requests, range) and a.page == b.page

  claim a.chosen == b.chosen
  claim if a.baseline == b.baseline { a == b }

  same_members_sorted(a.chosen.members, b.chosen.members, (x, y) => x < y)
  if a.baseline == b.baseline {
    same_members_sorted(a.faster.members, b.faster.members, (x, y) => x < y)
  }
}
