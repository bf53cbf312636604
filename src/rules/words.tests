test "nobody writes to the historian in another's name" {
  expect broken_by("ann", State {}, db => db.messages.put("ann", "Hello")) is none
  expect broken_by(each("bo", "historian"), State {}, db => db.messages.put("ann", "Hello"))
    == "nobody writes in another's name"
}

test "nobody asks for a copy in another's name" {
  request = CopyRequest { note: "Please" }
  expect broken_by("bo", drawn(), db => db.copy_requests.put((1, "bo"), request)) is none
  expect broken_by("ann", drawn(), db => db.copy_requests.put((1, "bo"), request))
    == "nobody writes in another's name"
}

test "only the historian erases someone's message to her" {
  var before = State {}
  before.messages.put("ann", "Hello")
  expect broken_by("historian", before, db => db.messages.remove("ann")) is none
  expect broken_by(each("bo", ""), before, db => db.messages.remove("ann"))
    == "only the historian erases a message"
}

test "only the historian names someone else" {
  expect broken_by(each("ann", "historian"), State {}, db => db.names.put("ann", "Ann")) is none
  expect broken_by("bo", State {}, db => db.names.put("ann", "Ann"))
    == "only the historian names someone else"
}
