# Notes

## Rules that must always hold
1. A card that's pulled away at any moment shows all of that tap's changes or none. A load's files all show their old contents until it finishes, and then all show exactly the new.
2. A full rolling history drops exactly its oldest record, and one that isn't full drops nothing.
3. A tap changes only what it was asked to, and a count never wraps around. So a load never loses or undoes what another tap did to the other files, and a wipe changes no file and ends no load, however it's pulled.
4. A tap never writes more pages than its allowance, and a call that's refused has written nothing. A tap of a load or a wipe that's neither refused nor pulled gets further or finishes.
5. An update is accepted if its cheapest staging fits, and whatever its allowance, writes at most 2 pages more than that. So an everyday one writes only a few pages, however long the card has been in use.
6. Most of the card is left for the crew's own data.
7. On a card that `format` accepts, a tap of one write, append or add is never refused for spare pages, however long the card has been in use, however often it was pulled, and even during a load. Nor is finishing or cancelling a load that has begun.
8. With its usual allowance, a load finishes whatever wipes come between its taps.
9. When a wipe answers done, nothing of a replaced or dropped record can be read from the card's pages, even if a load is under way.
10. A wipe never writes zeros over a page of zeros. It writes nothing to a card with no readable commit record, unless that card is erased.
11. An edit that reads another card never spoils the target, and is never silently lost.

## Other rules
These are the ones that neither SPEC.md nor README.md gives.

### Files and formatting
- The folders are laid out once, when the card is formatted, and they don't nest.
- A name is any text that isn't empty and has no slash. Names are compared byte for byte.
- A file has at most 32,768 records. A record has to be exactly its file's record size, and nothing is padded or cut. A cyclic file's records can't be rewritten.
- A fixed file's records start as zeros, a cyclic file starts empty, and a counter starts at 0 and holds up to 4,294,967,295.
- Formatting has no allowance, and refuses a card that's already formatted. If it's interrupted, the card is blank or complete.
- For each `write`, `append` or `add`, on any record of any file, count the pages that it can change and the pages of the map that list those. The least number of spare pages is the largest such sum, or 0 if there are no files. It has no exceptions, even for a small file that could get by with fewer. A page that has both an append's record and its file's position counts once.
- `format` keeps the least number or `spare_pages`, whichever is more, and pages that the files don't need are spare too. If the card can't hold that many, it fails with `:card_too_small`, even if the card is already formatted or its pages are too small. Its `needed` is the pages in use plus that many.
- A card that an earlier version formatted with fewer than the least number still opens, and may refuse even one call.
- Every call on a cyclic file whose stored position is out of range fails with `:damaged`, unless it's refused for its arguments. The other files still work.

### Updates and pulls
- An update that leaves every byte as it was writes nothing, and succeeds with an allowance of 0.
- Each call that reads a file takes 2 more reads to see that the card hasn't changed. An update reads each page that it edited once more, and during a load, takes 2 more reads for each page of the plan.
- A receipt says `:spare_pages` for a file if any page that the tap wrote for it was copied, even for a neighbor's sake.
- The first tap that needs spare pages after a torn commit record takes one more write, to clear that record. If only tidying needs them, that's one of its 2 extra writes.
- Only the page that's being written can tear, and it may then hold anything. Pages that decay, or read differently from one tap to the next, aren't covered.
- After two unlucky tears in a row, an unconfirmed tap may show up late, and whole. A commit record that was torn just short of whole can be completed by a later torn write to its page, even the one that clears it, and even if that later tap fails with `:pulled`.
- Writes aren't spread for wear. Each commit page is written on every other tap that changes something.

### A card that changes during a tap
- Any commit inside an open tap changes the card under it: an update's, a load's tap, a cancel that ends a load, or a wipe that moves a page. A wipe that only writes zeros doesn't.
- The open tap's `record`, `records`, `record_count` and `count` then fail with `:card_changed`, and so does its update, even if it changes nothing. An `inspect` that reads nothing more still succeeds.
- That misses a change that leaves the very same commit record, as a multiple of 256 inner updates, an erase and a format, or another card with a like history can. The tap may then read wrong bytes or write to the wrong file, or to such a card if it's still at the reader for the commit. Catching those isn't worth a new format or more reads.
- An edit that read another card may itself succeed. Its update then fails with `:card_changed`, unless the pages that it read are the same on both cards. That takes the place of a refusal that those pages could have caused, but not of a pull or of the caller's own failure.
- A call that has to read a card of another geometry than its tap's fails with `:card_changed`.

### Loads
- Any card within README.md's limits can take a load without being formatted again, and suits any version once the load has ended.
- With no load under way, one that `update` would accept is done in that tap. So a finished load that's repeated writes nothing.
- A load's files may come in any order, and it's still the same load. A 32-bit checksum tells apart two that have the same id and files.
- A load with bad files or records is refused for those, even if another load is under way.
- A load only begins if its first tap can also put one of its pages on the card. A first tap that can't finish the load is refused with `:cannot_track_load` if the card can't keep track of one, then with `:too_few_spare_pages`, whose `needed` is all that it borrows and leaves, and only then for its allowance.
- When a load or a wipe fails with `:over_allowance`, `needed` is the least that gets it further. For a wipe that's 1 or 2.
- The spares that a reader asks a load to leave count only on the tap that begins it. They don't stop a load that finishes in one tap.
- A write to a file that's being loaded is refused even if it would change nothing.
- A cancel takes 1 write, or none if there's no load.
- If the card's own record of a load is damaged, updates, loads and `load_status` may fail with `:damaged`, or the load may pass for another. Reading the files and cancelling still work.

### Wipes
- Any card that's in use can be wiped. A wipe keeps no record of its progress. It takes 1 write for each spare page that isn't zeros yet, and 1 for the earlier commit record. A new card's spares aren't zeros, so its first wipe is the longest. A wipe straight after one that's done writes nothing, and succeeds with an allowance of 0.
- If a record's change rode in the commit record, a wipe moves its page to a spare, commits that, and clears the old place. A tap moves at most as many pages as the card has spares, so even a large allowance may need another tap.
- A sound card that's given with too small a page size can pass for an erased one, and be wiped.
- A wipe fails with `:damaged` if the card's map, directory or load makes no sense. Cancel the load or erase the card, and then wipe it.
- A card that an earlier version formatted with no spare page refuses a wipe with `:too_few_spare_pages` if a page has to move. Erasing it first still works.
- During a load, a wipe clears the borrowed pages that aren't filled yet, and each filled one that could hold a copy of a neighboring file's records. The load writes those again, and a tap that does only that answers 0 pages left, however many remain.
- While a load has 0 pages left, a wipe that would clear a page that may be the load's own is refused with `:load_finishing`, whatever its allowance. No other wipe is refused for a load.
- A load shares no page if it changes no shared page, even if its files have some, and then it loses nothing to a wipe, and refuses none. One that an earlier version began may still refuse a wipe.
