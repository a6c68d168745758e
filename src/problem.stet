// Why a run, or a feed's served pages, were refused.

import ./values { InvalidField }

pub type Problem =
  | invalid_feed(InvalidField)
  | invalid_entry(id: Text, invalid: InvalidField)
  | duplicate_id(Text)
  | damaged_record(reason: Text)
  // The record was made for the feed with this id.
  | other_feed(Text)
  // The feed's URL ends in the name of a sealed page.
  | name_taken(Text)
  | time_out_of_range

pub Problem is Shown {
  fn text(self) -> Text {
    match self {
      :invalid_feed(invalid) => "the feed's {invalid}"
      :invalid_entry(id, invalid) => "entry {id}: its {invalid}"
      :duplicate_id(id) => "two entries have the id {id}"
      :damaged_record(reason) => "the record can't be read: {reason}"
      :other_feed(id) => "the record belongs to another feed, {id}"
      :name_taken(name) => "the feed's url ends in {name}, which is a sealed page"
      :time_out_of_range => "the time of the run must be within the years 0 to 9999"
    }
  }
}

pub type PageProblem =
  // A link leads to the sealed page with this name, which wasn't passed.
  | missing(Text)
  // The name is a sealed page's, or none for the current page.
  | damaged(name: Text?, reason: Text)

pub PageProblem is Shown {
  fn text(self) -> Text {
    match self {
      :missing(name) => "the sealed page {name} is missing"
      :damaged(some(name), reason) => "the sealed page {name} is damaged: {reason}"
      :damaged(none, reason) => "the current page is damaged: {reason}"
    }
  }
}
