// Each kind of notice, and the mail that it becomes. None quotes a ranking or a private message.
import json { Json }
import time
import server/members { Member }
import ./state { Place, State }

// These are saved while they wait, so a case can't be dropped or change its values.
pub type News =
  // Accounts and places
  | message_waiting
  | placed
  | unplaced
  | disabled
  | enabled(at: Moment)
  | entries_close(at: Moment, seal: Text)
  // Keepers
  | not_drawn
  | answer_by(deadline: Moment, items: List<Int>, occasion: Occasion)
  | lapsed(items: List<Int>)
  | no_keeper_left(items: List<Int>, loss: Loss)
  // Originals and copies
  | to_send(items: List<Int>)
  | sent(item: Int)
  | copy_asked(title: Text)
  | copy_answered(title: Text)
  // Nothing makes these any more, but an earlier version may have left some waiting.
  | drawn(titles: List<Text>)
  | passed_to_you(title: Text)
  | came_back(title: Text)
  | unclaimed(items: List<Int>)

// Why a keeper is being told their deadline.
pub table Occasion | subject: Str                | opening: Str {
  drawn            | "The draw has been made"    | "This is what you've been drawn for:"
  declined         | "An item has passed to you" | "This was declined, and you were the next person drawn:"
  lapsed           | "An item has passed to you" | "This wasn't answered in time, and you were the next person drawn:"
  enabled          | "A new deadline to answer"  | "Your account has been enabled, so you have at least 21 days from then to answer for this:"
  reminder         | "A reminder to answer"      | "You have yet to answer for this:"
  new_limit        | "A deadline to answer"      | "Keepers now have 21 days to answer, and you have yet to answer for this:"
  set_by_historian | "A new deadline to answer"  | "The historian has set a new deadline for you to answer for this:"
}

// How a keeper lost an item. Giving it up later counts as declining it.
pub table Loss | occasion: Occasion {
  declined     | :declined
  lapsed       | :lapsed
}

pub News is Json
pub Occasion is Json
pub Loss is Json

pub data Mail {
  subject: Text,
  text: Text,

  // A mail that has been held up could otherwise arrive after the one that replaces it.
  is_out_of_date: Bool = false,

  // Someone who is disabled can't sign in to see where they stand, so they have to be mailed that.
  reaches_disabled: Bool = false,
}

// This is worked out at each try to send it, from how things stand then.
pub fn News.mail_to(self, reader: Member, db: State, now: Moment) -> Mail {
  place = db.places.get(reader.id)
  match self {
    // Accounts and places
    :message_waiting => Mail {
      subject: "A message for the historian",
      text: "Someone has written to you. It's on the People screen.",
    }
    :placed => Mail {
      subject: "Your place in the family tree",
      text: if reader.disabled {
        "The historian has given you your place. You can see the tree and the items once your account is enabled."
      } else {
        "The historian has given you your place, so you can now see the tree and the items."
      },
      is_out_of_date: place is none,
      reaches_disabled: true,
    }
    :unplaced => Mail {
      subject: "Your place has been taken back",
      text: "The historian has taken back your place in the tree, so you aren't in the draw. If that's a mistake, please write to her.",
      is_out_of_date: place is not none,
      reaches_disabled: true,
    }
    :disabled => Mail {
      subject: "Your account has been disabled",
      text: "The historian has disabled your account, so you can't sign in. {standing(place)} If that's a mistake, please tell her before entries close.",
      is_out_of_date: not reader.disabled,
      reaches_disabled: true,
    }
    :enabled(at) => Mail {
      subject: "You can sign in again",
      text: "The historian has enabled your account, so you can sign in again.\n\n{closing_time(closes_at(db), now)}",
      is_out_of_date: place is not some(own) or db.enabled_at.get(own.person) != at,
    }
    :entries_close(at, seal) => Mail {
      subject: "The closing time for entries",
      text: "{closing_time(at, now)}\n\nKeep this seal, to check the draw with afterward:\n{seal}",
      is_out_of_date: place is none or db.draw()?.closes_at != at,
      reaches_disabled: true,
    }

    // Keepers
    :not_drawn => not_drawn()
    :answer_by(deadline, items, occasion) => {
      left = unanswered(db, place?.person, items, deadline)
      Mail {
        subject: occasion.subject,
        text: "{occasion.opening}\n\n{titles(db, left)}\n\nPlease accept or decline before {time.format_http(deadline)}. The site shows that in your own time. Whatever you haven't answered by then passes on.",
        is_out_of_date: deadline <= now or left.is_empty(),
      }
    }
    :lapsed(items) => Mail {
      subject: "Your time to answer has run out",
      text: "You didn't accept or decline by your deadline, so this has lapsed, and passed on:\n\n{titles(db, items)}\n\nYou can still ask for a copy.",
    }
    :no_keeper_left(items, loss) => no_keeper_left(titles(db, items), loss)

    // Originals and copies
    :to_send(items) => Mail {
      subject: "An original to send",
      text: "There's now someone to send this to:\n\n{titles(db, items)}\n\nYour home screen says who, and has any note from them.",
      is_out_of_date: items.all(item => db.recipient(item) is none),
    }
    :sent(item) => Mail {
      subject: "An original is on its way",
      text: "This has been marked as sent to you:\n\n{titles(db, [item])}\n\nYour home screen has any note from the sender. Please confirm there when it arrives.",
    }
    :copy_asked(title) => Mail {
      subject: "A request for a copy",
      text: "A relative has asked you for a copy of “{title}”.",
    }
    :copy_answered(title) => Mail {
      subject: "An answer to your request",
      text: "Your request for a copy of “{title}” has been answered.",
    }

    // Left waiting by an earlier version
    :drawn(won) if won.is_empty() => not_drawn()
    :drawn(won) => Mail {
      subject: "The draw has been made",
      text: "Please accept or decline what you've been drawn for:\n\n{won.join("\n")}",
    }
    :passed_to_you(title) => Mail {
      subject: "An item has passed to you",
      text: "“{title}” was declined, and you were the next person drawn. Please accept or decline it.",
    }
    :came_back(title) => no_keeper_left(title, :declined)
    :unclaimed(items) => no_keeper_left(titles(db, items), :lapsed)
  }
}

fn not_drawn() -> Mail {
  Mail {
    subject: "The draw has been made",
    text: "You weren't drawn for an item, but you can ask any keeper for a copy.",
  }
}

// Items are declined one at a time, but several can lapse together.
fn no_keeper_left(listed: Str, loss: Loss) -> Mail {
  Mail {
    subject: "An item has come back to you",
    text: match loss {
      :declined => "“{listed}” was declined, and there's nobody left to keep it. Any requests for copies of it are now yours to answer."
      :lapsed => "This wasn't answered in time, and there's nobody left to keep it:\n\n{listed}\n\nAny requests for copies are now yours to answer."
    },
  }
}

// ## Parts of a mail

fn standing(place: Place?) -> Text {
  held = place else return "You have no place in the tree, so you aren't in the draw."
  if held.confirmed_line is none { return "You have yet to confirm your descent." }
  "If you've entered the draw, you're still in it."
}

fn closes_at(db: State) -> Moment { db.draw()?.closes_at else panic("entries have opened") }

// An outage can hold a mail until entries have closed.
fn closing_time(at: Moment, now: Moment) -> Text {
  if at <= now { return "Entries closed at {time.format_http(at)}." }
  "Confirm your descent and rank what you'd care for before {time.format_http(at)}. The site shows that in your own time."
}

fn titles(db: State, items: [Int]) -> Text {
  items
    .map(item => {
      Text(db.items.get(item)?.description.title else panic("the catalog is frozen"))
    })
    .join("\n")
}

// Those of the items that this person still has to answer by this deadline.
fn unanswered(db: State, person: Int?, items: [Int], deadline: Moment) -> List<Int> {
  items.filter(item => {
    db.custody.get(item) is some(held) and held.keeper == person and db.deadline(held) == deadline
  })
}
