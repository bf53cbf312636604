// How the historian describes an item. A form shows the message that follows each `where`.

pub table Kind | label: Str {
  letters      | "Letters"
  diary        | "Diary"
  portrait     | "Portrait"
  photographs  | "Photographs"
  document     | "Document"
  heirloom     | "Heirloom"
}

pub type Title = Text
  where not it.is_blank() and it.char_count() <= 120, "Enter a title of up to 120 characters."

// Family papers are often dated loosely, as in "about 1890" or "1914–18", so this is free text.
pub type Dates = Text where it.char_count() <= 40, "Keep the dates to 40 characters."

pub type Paragraph = Text where it.char_count() <= 2_000, "Keep this to 2,000 characters."

pub data Description {
  title: Title,
  kind: Kind = :letters,
  dates: Dates = "",
  story: Paragraph = "",
}

// Such as "Letters, 1914–18".
pub fn Description.summary(self) -> Text {
  if @dates.is_blank() { @kind.label } else { "{@kind.label}, {@dates}" }
}

// A list shows an item's photograph by a copy of at most this size.
pub const max_small_copy_bytes = 50_000
