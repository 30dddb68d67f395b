# Reviews

## 2027-01-09, after wipes were added
Two bugs, neither of which loses data on an undamaged card that's read with its own geometry. "The crew's card" is `crew_card()` in tests/crew.tests.

### Bugs
1. **A wipe makes a card with damaged commit records all zeros, where it should refuse.**
   - Input: on the crew's card, flip the lowest bit of memory bytes 31 and 63, which are in the two commit records. Then call `wipe(6)` until it's done. A card that has been wiped before needs only one wrong bit: wipe the crew's card until it's done, flip that bit of byte 63, and call `wipe(99)`.
   - Right answer: `:damaged`, with nothing written. NOTES.md's last line says so of "a card whose commit records, map, directory or load are damaged", and that such a card has to be erased first. It also says that decaying pages aren't covered, so the owner may prefer to change that line.
   - What it did: the first took 10 taps, and the second answered `{ writes: 38, is_done: true }`. Neither gave a warning, and all 4,096 bytes were then zeros. Reads already failed with `:not_formatted`, but until the wipe, the records were still in the pages to be recovered.
   - A sound card goes the same way if its provider reports another geometry. The crew's card, read as 64 pages of 64 bytes, was all zeros after one `wipe(999)`.
2. **Counting a trip can take 7 writes, and README.md says "up to 3".** This is minor, since it stays within its allowance.
   - Input: on the card of six files and 8 spares in tests/cost.tests, make one update that sets the first byte of stops 0, 10, 20, 30, 40, 50 and 60 to 1. That takes 1 write. Then add 1 to `trips/total`, with an allowance of 9.
   - Right answer: at most 3 writes, by README.md's table: "1 write, and now and then up to 3 after other kinds of tap". With an allowance of 3, the same tap takes 3.
   - What it did: 7 writes. With an allowance of 6, it took 6, and the next trip took 4. Editing only the first four of those stops gave 4.

### Known gaps that could hurt a user, for the owner to decide
- **A reader that wipes after every tap can keep a load from ever finishing.** Load `both_routes(12)` (tests/wipes.tests) onto that test's layout with an allowance of 6 or 8, and wipe until it's done after each tap. After 1,000 taps and over 12,000 writes it still answered `:pages_left(0)`, and the old route still showed. README.md warns of this, but also says to wipe "whenever there are writes to spare, at any reader".
- **Everyday taps can keep a small wipe from ever finishing.** Replace route 1 with route 101 on the crew's card, and then take turns between a tap that logs a random check and counts a trip, and one `wipe(2)`. After 3,000 turns, 51 of the 60 old stops were still there. It never answered done. An allowance of 3 took 72 turns, 4 took 27, and 6 took 13.
- **After a wipe, one wrong bit in the current commit record loses every file,** as the card then reads as `:not_formatted`. Before a wipe, the same fault lost only the last tap, which is all that NOTES.md says of it.
- **An earlier version's card with no spare page can't be wiped** once a record has been changed in the commit record. It's refused, with nothing written, and the old bytes stay.
- **A pulled wipe can bring in an unconfirmed tap.** With a commit record that was whole but for its first byte, which should have been 0, a wipe that was pulled after one byte failed with `:pulled`, and the trips went from 254 to 255. This is NOTES.md's two tears in a row, and needed a card made by hand.
- **Two crews' cards can pass for each other in one tap.** Cards that were formatted alike and given routes 1 and 101 have the very same commit records. An `inspect` that changed cards midway returned a stop from each, with no failure. NOTES.md accepts this, and `Chip`'s contract rules it out after a pull.

### What else was tried, and held
- About 300,000 random histories of writes, appends, adds, loads, cancels and wipes, through the public calls alone. They had every page size, cards from the smallest accepted up to 256 pages, and pulls near the end of a tap. Files, allowances and refusals agreed with a plain model, and every wipe and load finished once it was left to.
- Each history was run again with other values for every byte that ended up replaced or dropped, and the two wiped cards were compared byte for byte. About 44,000 had a load under way. All matched but five, whose runs had parted at a load's tap, as they can when a page happens to hold the wanted bytes in only one. The comparison caught a leak that was planted in a copy of the code.
- Odd names, an empty folder, an empty layout, records that are copies of the card's own pages, the extremes of `add` and of an allowance, a wipe inside an update, and one bad read at each of a wipe's first eight.
- README.md's first example from a new project, and the benchmark. Its slowest tap took about 6 ms.

## 2027-01-09, a second look
This looked where the review above didn't: damage outside the commit records, readers other than the simulated card, other page sizes, earlier versions, and one call inside another. It found two bugs, each a new case of one above. On an undamaged card that's used as README.md says, it found no lost data and no wrong answer.

### Bugs
1. **A wipe answers done on a card whose map or load is damaged. It then destroys current records, or leaves old ones.**
   - Input for the map: on the crew's card, flip the bit of value 32 in memory byte 3468, and call `wipe(99)`.
   - Input for a load: on the crew's card, call `update_to(route(101))`, and make three taps of `load(6, 7, [route(101)[0], route(181)[1]])`. Flip the bit of value 16 in memory byte 2486, which is in the load's plan, and call `wipe(999)`.
   - Right answer: `:damaged`, with nothing written, by NOTES.md's last line. Rule 12 also says that a wipe that's done leaves no replaced record. NOTES.md says too that decaying pages aren't covered, so the owner may prefer to change that last line.
   - What it did with the map: it answered `{ writes: 21, is_done: true }`, and zeroed the only copy of stops 6 and 7. Stop 6 read as bytes of 255 before and after, with no failure, but until the wipe both were still in the pages to be recovered. In all, 65 single wrong bits let a wipe do such harm to that card.
   - What it did with the load: it answered done, and stops 30 and 31 of route 1, which had been replaced, were still in the memory. 20 single wrong bits do that.
2. **Counting a trip can take 40 writes on a card with larger pages.** This is minor, since it stays within its allowance.
   - Input: format 256 pages of 256 bytes with `fixed("s", 128, 256)` and a counter. In 80 updates of 1 write each, set the first byte of records 0 to 79 to 1. Then add 1 to the counter, with an allowance of 99.
   - Right answer: "only a few pages, however long the card has been in use", by NOTES.md's rule 5.
   - What it did: 40 writes, and 1 for each later trip. A 4 KB card of 64-byte pages took 8, after 16 such edits to `fixed("s", 32, 64)`.

### Known gaps that could hurt a user, for the owner to decide
- **Copying between two cards can silently spoil the target.** Open an update on the crew's card. Inside it, under a `with Chip` for a card that has route 101, call `tap.write` on stop 3. The update succeeded, and stop 2, which nobody wrote, became the other card's stop 2. Copying all 60 stops that way succeeded with 0 writes, and copied nothing. It's the same when the two cards' commit records differ. README.md says to finish reading one card first, but not that the mistake goes unreported.
- **A reader that's reached over a socket can't provide `Chip`.** Its operations aren't declared as ones that wait, so a provider that calls `net.Conn.add`, `io.File.read_at` or `io.File.sync` doesn't compile. One that keeps to blocking calls, `read_exact` and `write_at`, worked and was released. README.md only says "For a real card, provide the three operations".
- **One wrong bit in the current commit record can show one file's bytes in another.** On the crew's card, write stop 3 as bytes of 200, and then of 201. Write the name as bytes of 77, after `pull_after(12, :new_bytes)`, which fails with `:pulled`. Then flip the lowest bit of memory byte 63. Stops 2 and 3 both read as bytes of 77, with no failure. NOTES.md says only that the commit before comes back.
- **With pages of 16 bytes, a counter never comes back to one write once the layout fills more than 96.** 1,000 trips took 1,006 writes at 96 pages, and 3,000 at 97. The crew's layout is past that, and a check with a trip averaged up to 5.7 writes, against 2.7 on pages of 32. README.md gives the limits of 112 and 144 pages, but not this one.
- **One pulled tap at a reader from before loads can stop a loading card from counting trips.** After three taps of a load of route 101, the package as of 1d47ba9 logged a check and a trip, and was pulled during a write. Updates and `load_status` then failed with `:damaged`. When it wasn't pulled, the load was silently dropped. README.md warns against such readers, but not that everyday taps may fail afterward.

### What else was tried, and held
- 300,000 random histories of 80 steps, from a separate project, on every page size and on 4 to 256 pages. They mixed formats, erases and new layouts with updates, loads, cancels and wipes, and had about 4 million pulled writes, often one after another. The files always agreed with a plain model.
- In those, about 3.5 million calls of every kind were made inside an open update. The outer one never returned a wrong record or committed over a change.
- Each of about 2.9 million refusals for the allowance was tried again with `needed` and with one less, and `needed` was always the least. About 1,000 updates were then refused for spare pages. A larger allowance never turned a success into a refusal.
- 2,000 cards were passed between today's package and those of d3242ce, 1d47ba9 and b980f1c, with pulls, wipes, and finished or cancelled loads. Every one kept the right stops.
- Every single wrong bit outside the commit records, with and without a load, followed by loads, an update, a cancel and a wipe. None caused a panic.
- The demo, and a card whose directory has a name of 30,000 bytes and 3,400 files. A tap on that took about 40 ms.
