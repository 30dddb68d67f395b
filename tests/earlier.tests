// Makes cards as `format` did when it took any number of spare pages. Those are still in use.

import tapcard { Folder }

import ../chip { Chip, Geometry, PageSize }
import ../files/directory
import ../files/layout
import ../simulated { Card }
import ../storage/root { map_pages_for, root_pages }
import ../storage/volume

// Returns a card with exactly that many spare pages.
pub fn earlier_card(folders: [Folder], page_size: PageSize, spare_pages: Size) -> Card {
  listing = directory.encode(folders)
  files = layout.arrange(folders, listing.size, page_size)
  page_count = root_pages + map_pages_for(files.pages, page_size) + files.pages + spare_pages
  var card = Card.new(Geometry { page_size, page_count })
  with Chip = edit card { volume.format(files.first_contents(listing, page_size)) }
  card
}
