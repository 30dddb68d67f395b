// Why a call failed. After any of these but :unconfirmed, the card shows what it did before.
pub type Problem =
  | pulled
  | unconfirmed  // It was pulled during the final write, so it shows all of the changes or none.
  | not_formatted
  | already_formatted
  | damaged
  | card_too_small(Shortage)
  | pages_too_small

pub data Shortage { needed: Int, available: Int }

Problem is Shown {
  fn text(self) -> Text {
    match self {
      :pulled => "the card was pulled away, and nothing changed"
      :unconfirmed => "the card was pulled away, and has either all of the changes or none"
      :not_formatted => "the card isn't formatted"
      :already_formatted => "the card is already formatted"
      :damaged => "the card's own records are damaged"
      :card_too_small(pages) =>
        "the layout needs {pages.needed} pages, and the card has {pages.available}"
      :pages_too_small => "the card's pages are too small to keep track of so many of them"
    }
  }
}
