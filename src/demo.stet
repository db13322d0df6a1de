// Makes up a marketplace's traffic, for trying the program without records of your own.
import random
import ./records { Record }

type Plan = call(Callee) | in_turn(List<Plan>) | at_once(List<Plan>) | sometimes(F64, List<Plan>)

type Callee { name: Text, typical_ms: F64, steps: List<Plan>, is_async: Bool = false }

// `name` is a service and an operation.
fn call(name: Str, typical_ms: F64, take steps: List<Plan> = []) -> Plan {
  :call(Callee { name, typical_ms, steps })
}

fn in_background(name: Str, typical_ms: F64) -> Plan {
  :call(Callee { name, typical_ms, steps: [], is_async: true })
}

fn sign_in() -> Plan { call("auth check", 2, [call("sessions get", 2)]) }

fn price() -> Plan {
  call("pricing quote", 4, [
    call("price-cache get", 1),
    :sometimes(0.12, [call("price-db select", 130), call("currency rates", 15)]),
    :at_once([call("promotions match", 18), call("tax estimate", 9)]),
  ])
}

fn stock() -> Plan {
  call("inventory count", 5, [:sometimes(0.06, [call("warehouse poll", 340)])])
}

fn item() -> Plan { call("catalog item", 3, [call("catalog-db select", 24)]) }

// The recommendations are usually the longest call here, but the item and its price take longer
// between them.
fn product_page() -> Plan {
  call("web /product", 10, [
    sign_in(),
    :at_once([
      call("recommend similar", 8, [call("profiles get", 9), call("ranker score", 38)]),
      :in_turn([item(), :at_once([price(), stock()]), call("shipping estimate", 14)]),
      call("reviews top", 4, [call("reviews-db select", 21)]),
      call("sellers get", 12),
    ]),
    in_background("analytics track", 160),
  ])
}

fn search_page() -> Plan {
  call("web /search", 12, [
    sign_in(),
    :at_once([
      call("ads select", 45),
      :in_turn([
        call("search query", 6, [
          :sometimes(0.15, [call("spelling suggest", 70)]),
          :at_once(List.filled(4, call("index scan", 30))),
          call("ranker score", 20),
        ]),
        :at_once(List.filled(3, item())),
      ]),
    ]),
  ])
}

fn checkout_page() -> Plan {
  call("web /checkout", 9, [
    sign_in(),
    call("cart get", 3, [call("cart-db select", 8)]),
    :at_once([price(), stock()]),
    call("payments charge", 8, [
      :sometimes(0.2, [call("fraud review", 420)]),
      call("bank debit", 110),
    ]),
    call("orders create", 5, [call("orders-db insert", 16), in_background("mail receipt", 300)]),
  ])
}

// How far each machine's clock is ahead, in microseconds.
pub table clock_error(machine: Str) -> Int {
  "pricing-2"    => 412_000
  "catalog-db-1" => -1_850_000
  "search-1"     => 73_000
  else           => 0
}

const network_us = 250
const first_start_us = 1_800_000_000_000_000
const share_of_records_lost = 0.002

type Traffic {
  rng: random.Rng,
  records: List<Record> = [],
  request: Size = 0,
  call_count: Size = 0,
}

// Records a plan that begins at `start`, and returns when its caller can go on.
fn Traffic.run(edit self, plan: Plan, parent: Text?, start: Int) -> Int {
  match plan {
    :call(callee) => @run_call(callee, parent, start)
    :in_turn(steps) => @run_in_turn(steps, parent, start)
    :sometimes(chance, steps) => if @rng.chance(chance) {
      @run_in_turn(steps, parent, start)
    } else {
      start
    }
    :at_once(steps) => {
      var end = start
      for step in steps { end = max(end, @run(step, parent, start)) }
      end
    }
  }
}

fn Traffic.run_in_turn(edit self, steps: [Plan], parent: Text?, start: Int) -> Int {
  var now = start
  for step in steps { now = @run(step, parent, now) }
  now
}

fn Traffic.run_call(edit self, callee: Callee, parent: Text?, sent: Int) -> Int {
  (service, some(operation)) = callee.name.cut(' ') else panic("a name has two words")
  @call_count += 1
  id = "c{@call_count}"
  machine = "{service}-{@rng.between(1, 2)}"
  work = (callee.typical_ms * 1000 * (0.35 * @rng.normal()).exp()).to_int() else panic("it's small")
  start = sent + network_us
  end = @run_in_turn(callee.steps, id, start + work / 2) + work / 2

  if not @rng.chance(share_of_records_lost) {
    @records.push(Record {
      request: "req-{@request.zero_pad(4)}",
      id,
      parent,
      service,
      operation,
      start_us: start + clock_error(machine),
      machine,
      duration_us: end - start,
      is_async: callee.is_async,
    })
  }

  if callee.is_async { sent } else { end + network_us }
}

// Returns the same records every time.
pub fn traffic(request_count: Size) -> List<Record> {
  pages = [
    product_page(),
    product_page(),
    product_page(),
    search_page(),
    search_page(),
    checkout_page(),
  ]
  var made = Traffic { rng: random.new(1) }
  for request in 1..=request_count {
    (made.request, made.call_count) = (request, 0)
    _ = made.run(pages[request % pages.size], none, first_start_us + request * 50_000)
  }

  made.records
}
