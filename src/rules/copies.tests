// Ann keeps the diary. Bo and Cy have asked for copies of it, and Bo for one of the watch.
fn asked(stage: CopyStage) -> State {
  var db = drawn()
  keys: List<(Int, Text)> = [(1, "bo"), (1, "cy"), (2, "bo")]
  for key in keys {
    db.copy_requests.put(key, CopyRequest { note: "Please", stage })
  }

  db
}

test "only whoever keeps an item answers a request for a copy" {
  rule = "only whoever keeps an item answers a request for a copy"
  ((item, keeper), caller) =
    (each((1, "ann"), (2, "historian")), each("ann", "bo", "cy", "historian", ""))
  answered = CopyRequest { note: "Please", stage: each(:sent, :refused), reply: "With love" }
  expected: Text? = if caller == keeper { none } else { rule }
  expect broken_by(caller, asked(:waiting), db => db.copy_requests.put((item, "bo"), answered))
    == expected
}

test "a request for a copy is answered once" {
  answered = CopyRequest { note: "Please", stage: each(:sent, :refused), reply: "Again" }
  expect broken_by("ann", asked(:sent), db => db.copy_requests.put((1, "bo"), answered))
    == "a request for a copy is answered once"
}

test "an asker doesn't write the reply, and a keeper doesn't reword or renew the request" {
  rule = "only whoever keeps an item answers a request for a copy"
  again = CopyRequest { note: "Please" }
  expect broken_by("bo", asked(:refused), db => db.copy_requests.put((1, "bo"), again)) is none
  expect broken_by("ann", asked(:refused), db => db.copy_requests.put((1, "bo"), again)) == rule

  forged = CopyRequest { note: "Please", reply: "Have the original" }
  expect broken_by("bo", drawn(), db => db.copy_requests.put((1, "bo"), forged)) == rule
  reworded = CopyRequest { note: "Never mind", stage: :refused }
  expect broken_by("ann", asked(:waiting), db => db.copy_requests.put((1, "bo"), reworded))
    == "nobody writes in another's name"
}

const erasing_rule =
  "a request is erased only by its asker, or once it's settled and the item passes on"

test "while an item stays where it is, only the asker erases a request" {
  before = asked(each(:waiting, :sent))
  expect broken_by("bo", before, db => db.copy_requests.remove((1, "bo"))) is none
  expect broken_by(
    each("ann", "cy", "historian", ""),
    before,
    db => db.copy_requests.remove((1, "bo")),
  ) == erasing_rule
}

// Returns the rule that's broken if Ann erases these requests as she passes the diary on to Bo.
fn broken_by_declining(before: State, erased: [(Int, Text)]) -> Text? {
  broken_by("ann", before, db => {
    db.custody.put(1, Custody { keeper: 3, since: Moment.epoch(), former_keepers: [2] })
    for key in erased { db.copy_requests.remove(key) }
  })
}

test "when an item passes on, waiting requests go with it, and answered ones don't" {
  expect broken_by_declining(asked(:waiting), [(1, "bo")]) is none
  expect broken_by_declining(asked(:waiting), [(1, "bo"), (1, "cy")]) == erasing_rule
  expect broken_by_declining(asked(:sent), [(1, "bo"), (1, "cy")]) is none
  expect broken_by_declining(asked(:sent), [(1, "bo"), (1, "cy"), (2, "bo")]) == erasing_rule
  expect broken_by_declining(asked(:sent), [(1, "bo")])
    == "an answered request doesn't pass on with the item"
}

test "only the asker notes a mail about a request, and only an answer erases the note" {
  rule = "only the asker notes a mail about a request, and only an answer erases the note"
  key: (Int, Text) = (1, "bo")
  mail = CopyMail { at: Moment.epoch(), keeper: 2 }
  var before = asked(:waiting)
  expect broken_by("bo", before, db => db.copy_mails.put(key, mail)) is none
  expect broken_by("cy", before, db => db.copy_mails.put(key, mail)) == rule
  backdated = CopyMail { ..mail, at: Moment.epoch() - 24h }
  expect broken_by("bo", before, db => db.copy_mails.put(key, backdated)) == rule

  before.copy_mails.put(key, mail)
  expect broken_by("bo", before, db => {
    db.copy_requests.remove(key)
    db.copy_mails.remove(key)
  }) == rule

  expect broken_by("ann", before, db => {
    db.copy_requests.put(key, CopyRequest { note: "Please", stage: :sent })
    db.copy_mails.remove(key)
  }) is none
}
