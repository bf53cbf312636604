// Words that more than one screen uses.
import locale
import ../../src/handover { Whereabouts }
import ../../src/items { Item }
import ../../src/register { Entry }

// ## Times, in the reader's own zone

pub fn in_full(at: Moment) -> Text { locale.date_time(at, date_style: :full) }
pub fn with_zone(at: Moment) -> Text { locale.date_time(at, date_style: :long, time_style: :long) }

// ## Where an item stands, once the draw has been made

// For the catalog, which names the keeper here.
pub fn whereabouts(item: Item) -> Text {
  keeper = item.keeper else return with_no_keeper(item.original is none)
  if keeper.is_accepted { "Kept by {keeper.name}" } else { "Drawn for {keeper.name}" }
}

// For the register, which names the keeper beside it.
pub fn standing(entry: Entry) -> Text {
  if entry.keeper is none { return with_no_keeper(entry.is_in_place) }
  if entry.is_in_place { return "Received" }
  if entry.is_accepted { "Accepted" } else { "Awaiting acceptance" }
}

fn with_no_keeper(is_in_place: Bool) -> Text {
  if is_in_place { "Remains with the historian" } else { "Returning to the historian" }
}

pub fn where_original_is(original: Whereabouts) -> Text {
  if original.is_sent {
    "The original is on its way from {original.holder}."
  } else {
    "The original is with {original.holder}."
  }
}
