// Why a call that may be charged for some time may be charged for any part of it.
part of critical_path

proof fn may_charge_part(calls: [Call], top: Size, call: Size, whole: Span, part: Span) {
  require may_charge(calls, top, call, whole), whole.start <= part.start, part.end <= whole.end
  decreases tree.rank_of(calls, call)
  claim may_charge(calls, top, call, part)

  if call != top and tree.parent_of(calls, call) is some(caller) {
    may_charge_part(calls, top, caller, whole, part)
  }
}
