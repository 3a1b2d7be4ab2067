import /share/samples { message, rfc_reply, sample_id }

test "a request only has a CHANGE-REQUEST if it asks for a change" {
  expect request(Change {}, sample_id) == samples.request()
  expect request(Change { other_port: true }, sample_id) == samples.request("0003 0004 00000002")
  expect request(Change { other_address: true, other_port: true }, sample_id)
    == samples.request("0003 0004 00000006")
}

test "an intact success or error with the identifier is an answer" {
  success = each(rfc_reply(), message("0101"))
  expect read_answer(success, sample_id) == Answer.success(success)
  expect read_answer(message("0111"), sample_id) is some(:error)
}

test "nothing else is an answer" {
  expect read_answer(message(each("0101", "0111")), [7; 12]) is none
  expect read_answer(message(each("0001", "0011", "0103")), sample_id) is none
  expect read_answer(message("0101", each("8028 0004 00000000", "0020 0008")), sample_id) is none
  expect read_answer(rfc_reply()[..each(0, 19, 20, 40)], sample_id) is none
}
