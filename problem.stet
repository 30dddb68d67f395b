// Why a call failed. After any of these but :unconfirmed, the card shows what it did before.
pub type Problem =
  | pulled
  | unconfirmed  // It was pulled during the final write, so it shows all of the changes or none.
  | not_formatted
  | already_formatted
  | damaged
  | bad_name(Text)
  | duplicate_name(Text)
  | card_too_small(Shortage)
  | pages_too_small
  | no_such_file(Text)
  | wrong_kind(Text)
  | no_such_record(Text, Int)
  | wrong_record_size(Text, Size)  // This has the size that the file's records are.
  | count_out_of_range(Text)
  | over_allowance(Shortage)
  | too_few_spare_pages(Shortage)
  | card_changed  // Another tap was committed while this one was open, or it's another card.
  | nothing_to_load
  | repeated_file(Text)
  | wrong_record_count(Text, Size)  // This has the number of records that the file has.
  | another_load(u32)               // This has the id of the load that's under way.
  | being_loaded(Text)
  | cannot_track_load
  | load_finishing(u32)  // This has the id of the load that a wipe could set back.

pub data Shortage { needed: Int, available: Int }

Problem is Shown {
  fn text(self) -> Text {
    match self {
      :pulled => "the card was pulled away, and nothing changed"
      :unconfirmed => "the card was pulled away, and has either all of the changes or none"
      :not_formatted => "the card isn't formatted"
      :already_formatted => "the card is already formatted"
      :damaged => "the card's own records are damaged"
      :bad_name(name) => "the name '{name}' is empty or has a slash"
      :duplicate_name(name) => "'{name}' is in the layout twice"
      :card_too_small(pages) =>
        "the layout needs {pages.needed} pages, and the card has {pages.available}"
      :pages_too_small => "the card's pages are too small to keep track of so many of them"
      :no_such_file(path) => "there's no file {path}"
      :wrong_kind(path) => "{path} is another kind of file"
      :no_such_record(path, index) => "{path} has no record {index}"
      :wrong_record_size(path, size) => "a record of {path} has to be {size} bytes"
      :count_out_of_range(path) => "{path} can't go below 0 or above 4,294,967,295"
      :over_allowance(writes) =>
        "the update needs {writes.needed} page writes, and the tap allows {writes.available}"
      :too_few_spare_pages(pages) =>
        "the update needs {pages.needed} spare pages, and the card has {pages.available}"
      :card_changed => "another tap changed the card during this one"
      :nothing_to_load => "a load needs at least one file"
      :repeated_file(path) => "{path} is in the load twice"
      :wrong_record_count(path, count) =>
        "a load of {path} has to have {count.with_noun("record", "records")}"
      :another_load(id) => "another load is under way, with the id {id}"
      :being_loaded(path) => "{path} can't be written while it's being loaded"
      :cannot_track_load => "the card's pages are too small to keep track of a load"
      :load_finishing(id) =>
        "a wipe could set back the load with the id {id}, so finish or cancel that first"
    }
  }
}
