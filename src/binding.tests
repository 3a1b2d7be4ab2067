import /share/samples { endpoint, message, request, rfc_request }

fn caller() -> Endpoint { endpoint("192.0.2.1:32853") }

const reflection = "0020 0008 0001a147 e112a643"
const error_420 = "0009 0015 00000414 556e6b6e 6f776e20 41747472 69627574 65000000"

test "a request is told its source" {
  expect respond(request(), caller()) == message("0101", reflection)
}

test "an indication, a reply, an error or another method gets no reply" {
  expect respond(message(each("0011", "0101", "0111", "0003")), caller()) is none
}

test "optional attributes and credentials are ignored" {
  attributes = each("8000 0000", "ffff 0001 61000000", "0006 0003 616e6e00")
  expect respond(request(attributes), caller()) == message("0101", reflection)
}

test "an address in the request doesn't change the answer" {
  expect respond(request("0020 0008 00010000 00000000"), caller()) == message("0101", reflection)
}

test "an unknown required attribute is named in an error" {
  name = each("0000", "0002", "0024", "0027", "7fff")
  expect respond(request("{name} 0001 61000000"), caller())
    == message("0111", "{error_420} 000a 0002 {name} 0000")
}

test "each unknown required attribute is named once" {
  expect respond(request("7001 0000 8022 0000 0024 0000 7001 0000"), caller())
    == message("0111", "{error_420} 000a 0004 0024 7001")
}

// These checksums were worked out with zlib.
test "a request with a checksum gets a reply with one" {
  expect respond(request("8028 0004 fdf6ae02"), caller())
    == message("0101", "{reflection} 8028 0004 7d281f59")
  expect respond(rfc_request(), caller())
    == message("0111", "{error_420} 000a 0002 0024 0000 8028 0004 bd47dc87")
}

test "a request with a wrong checksum gets no reply, not even an error" {
  expect respond(request("{each("", "7001 0000")} 8028 0004 00000000"), caller()) is none
}
