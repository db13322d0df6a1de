// Why what's claimed of one request's calls carries over to the loaded records.
part of capture

proof fn trees_start_inside(calls: [Call], loaded: [Record]) {
  require all_start_inside(loaded), is_one_request(calls, loaded)
  require tree.is_forest(calls), clocks.none_is_moved(calls)
  claim clocks.all_start_inside(calls)
}

proof fn shifting_keeps_records(after: [Call], before: [Call], loaded: [Record]) {
  require clocks.is_only_shifted(after, before), is_one_request(before, loaded)
  claim is_one_request(after, loaded) and id_of(after) == id_of(before)
  claim every record in loaded { has_record(after, record) == has_record(before, record) }

  prove identical(after.map(other => other.record), before.map(other => other.record))
}
