// Why grouping by shape puts together just the requests that are alike.
part of groups

proof fn shapes_match_if_alike(a: Request, b: Request) {
  claim (shape_of(a) == shape_of(b)) == are_alike(a, b)

  if reaches_all_of(a, b) and reaches_all_of(b, a) {
    same_members_sorted(a.services, b.services, (x, y) => x < y)
  }
}
