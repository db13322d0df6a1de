const header = "request,id,parent,service,operation,machine,start_us,duration_us\n"

fn problem(text: Str) -> Text {
  _ = parse(text) catch e { return "{e}" }
  "no problem"
}

test "a row becomes a record" {
  expect parse(header + "r1,b,a,cart,\"get, all\",cart-1,1000,250\n") == [
    Record {
      request: "r1",
      id: "b",
      parent: "a",
      service: "cart",
      operation: "get, all",
      machine: "cart-1",
      start_us: 1000,
      duration_us: 250,
      is_async: none,
    },
  ]
}

test "a blank parent is none" {
  expect parse(header + "r1,a,,web,/home,web-1,0,5\n")[0].parent is none
}

test "columns are found by name, and async may be blank" {
  records = parse(
    "async,zone,duration_us,start_us,machine,operation,service,parent,id,request\n"
      + "true,eu,5,7,m,send,mail,a,b,r1\n,eu,5,7,m,get,cart,a,c,r1\n"
  )
  expect records.map(record => record.is_async) == [true, none]
  expect records[0].start_us == 7 and records[0].service == "mail"
}

test "a damaged row is refused, with its line and column" {
  expect problem(header + "r1,a,,web,/home,web-1,0,-5\n")
    == "duration_us: can't be negative, on line 2"
  expect problem(header + "r1,a,,,/home,web-1,0,5\n") == "service: can't be blank, on line 2"
  expect problem(header + "r1,a,,web,/home,web-1,noon,5\n")
    == "start_us: must be a whole number, on line 2"
  expect problem(header + "r1,a,,web,/home,web-1,0,5\nr1,b,a,ca").contains("line 3")
  expect problem("request,id\n").starts_with("parent: ")
}
