# Reviews

## 2027-01-09, after wipes were added
Two bugs, neither of which loses data on an undamaged card that's read with its own geometry. "The crew's card" is `crew_card()` in tests/crew.tests.

### Bugs
1. **A wipe makes a card with damaged commit records all zeros, where it should refuse.**
   - Input: on the crew's card, flip the lowest bit of memory bytes 31 and 63, which are in the two commit records. Then call `wipe(6)` until it's done. A card that has been wiped before needs only one wrong bit: wipe the crew's card until it's done, flip that bit of byte 63, and call `wipe(99)`.
   - Right answer: `:damaged`, with nothing written. NOTES.md's last line says so of "a card whose commit records, map, directory or load are damaged", and that such a card has to be erased first. It also says that decaying pages aren't covered, so the owner may prefer to change that line.
   - What it did: the first took 10 taps, and the second answered `{ writes: 38, is_done: true }`. Neither gave a warning, and all 4,096 bytes were then zeros. Reads already failed with `:not_formatted`, but until the wipe, the records were still in the pages to be recovered.
   - A sound card goes the same way if its provider reports another geometry. The crew's card, read as 64 pages of 64 bytes, was all zeros after one `wipe(999)`.
2. **Counting a trip can take 7 writes, and README.md says "up to 3".** This is minor, since it stays within its allowance.
   - Input: on the card of six files and 8 spares in tests/cost.tests, make one update that sets the first byte of stops 0, 10, 20, 30, 40, 50 and 60 to 1. That takes 1 write. Then add 1 to `trips/total`, with an allowance of 9.
   - Right answer: at most 3 writes, by README.md's table: "1 write, and now and then up to 3 after other kinds of tap". With an allowance of 3, the same tap takes 3.
   - What it did: 7 writes. With an allowance of 6, it took 6, and the next trip took 4. Editing only the first four of those stops gave 4.

### Known gaps that could hurt a user, for the owner to decide
- **A reader that wipes after every tap can keep a load from ever finishing.** Load `both_routes(12)` (tests/wipes.tests) onto that test's layout with an allowance of 6 or 8, and wipe until it's done after each tap. After 1,000 taps and over 12,000 writes it still answered `:pages_left(0)`, and the old route still showed. README.md warns of this, but also says to wipe "whenever there are writes to spare, at any reader".
- **Everyday taps can keep a small wipe from ever finishing.** Replace route 1 with route 101 on the crew's card, and then take turns between a tap that logs a random check and counts a trip, and one `wipe(2)`. After 3,000 turns, 51 of the 60 old stops were still there. It never answered done. An allowance of 3 took 72 turns, 4 took 27, and 6 took 13.
- **After a wipe, one wrong bit in the current commit record loses every file,** as the card then reads as `:not_formatted`. Before a wipe, the same fault lost only the last tap, which is all that NOTES.md says of it.
- **An earlier version's card with no spare page can't be wiped** once a record has been changed in the commit record. It's refused, with nothing written, and the old bytes stay.
- **A pulled wipe can bring in an unconfirmed tap.** With a commit record that was whole but for its first byte, which should have been 0, a wipe that was pulled after one byte failed with `:pulled`, and the trips went from 254 to 255. This is NOTES.md's two tears in a row, and needed a card made by hand.
- **Two crews' cards can pass for each other in one tap.** Cards that were formatted alike and given routes 1 and 101 have the very same commit records. An `inspect` that changed cards midway returned a stop from each, with no failure. NOTES.md accepts this, and `Chip`'s contract rules it out after a pull.

### What else was tried, and held
- About 300,000 random histories of writes, appends, adds, loads, cancels and wipes, through the public calls alone. They had every page size, cards from the smallest accepted up to 256 pages, and pulls near the end of a tap. Files, allowances and refusals agreed with a plain model, and every wipe and load finished once it was left to.
- Each history was run again with other values for every byte that ended up replaced or dropped, and the two wiped cards were compared byte for byte. About 44,000 had a load under way. All matched but five, whose runs had parted at a load's tap, as they can when a page happens to hold the wanted bytes in only one. The comparison caught a leak that was planted in a copy of the code.
- Odd names, an empty folder, an empty layout, records that are copies of the card's own pages, the extremes of `add` and of an allowance, a wipe inside an update, and one bad read at each of a wipe's first eight.
- README.md's first example from a new project, and the benchmark. Its slowest tap took about 6 ms.
