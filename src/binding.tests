import /share/samples { endpoint, message, request }

fn caller() -> Endpoint { endpoint("192.0.2.1:32853") }

test "a request is told its source" {
  expect respond(request(), caller()) == message("0101", "0020 0008 0001a147 e112a643")
}

test "an indication, a reply, an error or another method gets no reply" {
  expect respond(message(each("0011", "0101", "0111", "0003")), caller()) is none
}
