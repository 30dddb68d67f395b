# Notes

## Open questions about the spec
- **Which loads "share no page", so that no wipe is refused for them?** It's taken to mean any that changes no shared page, even if its files have some. The card only knows that of a load that this version began, so one from an earlier version may still refuse a wipe if its files have shared pages.

## Rules that must always hold
1. A card that's pulled away at any moment shows all of that tap's changes or none.
2. A full rolling history drops exactly its oldest record, and one that isn't full drops nothing.
3. A tap never writes more pages than its allowance. An update that can't fit is refused before anything is written.
4. A tap changes only what it was asked to, and a count never wraps around.
5. A tap is accepted if its cheapest staging fits, and whatever its allowance, writes at most 2 pages more than that. So an everyday one writes only a few pages, however long the card has been in use.
6. Most of the card is left for the crew's own data.
7. On a card that `format` accepts, a tap of one write, append or add is never refused for spare pages, however long the card has been in use and however often it was pulled.
8. A layout that's refused leaves the card as it was.
9. A load's files all show their old contents until it finishes, and then all show exactly the new, however often the card is pulled.
10. A load never loses or undoes what another tap did to the other files.
11. A load's tap gets further, finishes, or is refused before anything is written. Once a load has begun, neither finishing nor cancelling it is refused for spare pages, and rule 7 still holds for the other files.
12. When a wipe answers done, nothing of a replaced or dropped record can be read from the card's pages, even if a load is under way.
13. A wipe leaves every file's contents as they were, however it's pulled, and doesn't end a load.
14. A wipe's tap gets further, answers done, or is refused before anything is written. It never writes zeros over a page of zeros.
15. An edit that reads another card never spoils the target, and is never silently lost.
16. A wipe writes nothing to a card with no readable commit record, unless it's erased.
17. With its usual allowance, a load finishes whatever wipes come between its taps.

## Other rules
- The folders are laid out once, when the card is formatted, and they don't nest.
- The reader gives the allowance for each tap, as a number of page writes.
- A tap only writes more than its cheapest staging to tidy up, so that a counter alone comes back to one write. Clearing a torn commit record for that counts as one of its 2 extra writes.
- Only the page that's being written can tear, and it may then hold anything. Pages that decay, or read differently from one tap to the next, aren't covered: one wrong bit in the current commit record silently brings back the one before it.
- After two unlucky tears in a row, an unconfirmed tap may show up late, and whole. A commit record that was torn just short of whole can be completed by a later torn write to its page, even the one that clears it, and even if that later tap fails with `:pulled`.
- A record has to be exactly its file's record size. Nothing is padded or cut.
- A fixed file's records start as zeros, a cyclic file starts empty, and a counter starts at 0 and holds up to 4,294,967,295.
- A cyclic file's records can't be rewritten. A file has at most 32,768 records.
- Every call on a cyclic file whose stored position is out of range fails with `:damaged`, unless it's refused for its arguments. The other files still work.
- A receipt says `:spare_pages` for a file if any page that the tap wrote for it was copied, even for a neighbor's sake.
- A name is any text that isn't empty and has no slash. Names are compared byte for byte.
- An update that leaves every byte as it was writes nothing, and succeeds with an allowance of 0.
- A call on a tap that fails has changed nothing, so the caller may catch its problem and go on.
- The first tap that needs spare pages after a torn commit record takes one more write, to clear that record.
- If one update is committed inside another, the outer one is refused with `:card_changed`, even if it changes nothing.
- Once another update has been committed, an open tap's `record`, `records`, `record_count` and `count` fail with `:card_changed`. An `inspect` that reads nothing more still succeeds.
- Both of those miss a change that leaves the very same commit record, as a multiple of 256 inner updates, an erase and a format, or another card with a like history can. The tap may then read wrong bytes or write to the wrong file, or to such a card if it's still at the reader for the commit. Catching those isn't worth a new format or more reads.
- An edit that read another card may itself succeed. Its update then fails with `:card_changed`, unless the pages that it read are the same on both cards. That takes the place of a refusal that those pages could have caused, but not of a pull or of the caller's own failure.
- A call that has to read a card of another geometry than its tap's fails with `:card_changed`.
- Formatting has no allowance, and refuses a card that's already formatted. If it's interrupted, the card is blank or complete.
- The least number of spare pages has no exceptions, even for a small file that could get by with fewer. An append's pages are its record's and the one with its file's position, and a page that's both counts once.
- A layout that doesn't fit with its spare pages fails with `:card_too_small`, even if the card is already formatted or its pages are too small.
- Erasing, replacing a record and dropping a history's oldest leave the old bytes in the card's pages, until a reader asks for a wipe.
- Writes aren't spread for wear. Each commit page is written on every other tap that changes something.
- A load's tap or a cancel that's committed inside an open tap changes the card under it, as an update would.
- A load's files may come in any order, and it's still the same load.
- A load with bad files or records is refused for those, even if another load is under way.
- A first tap that can't finish the load is refused if the card can't keep track of one, then for spare pages, and only then for its allowance.
- A load only begins if its first tap can also put one of its pages on the card.
- The spares that a reader asks a load to leave count only on the tap that begins it. They don't stop a load that finishes in one tap.
- A write to a file that's being loaded is refused even if it would change nothing.
- If the card's own record of a load is damaged, updates, loads and `load_status` may fail with `:damaged`, or the load may pass for another. Reading the files and cancelling still work.
- A wipe keeps no record of its progress, so other taps may come between its own, and can give it more to do. If they leave as much as it clears, it never ends.
- A wipe also clears the commit record before the current one, so it takes a write after any tap that changed something.
- A card with no spare page at all, which only an earlier version could format, refuses a wipe with `:too_few_spare_pages` if a page has to move. Erasing it first still works.
- A wipe keeps a load, but clears any page that the load has written and that could hold a copy of a neighboring file's records. The load writes those again.
- While a load has 0 pages left, a wipe that would clear a page that may be the load's own is refused with `:load_finishing`, whatever its allowance. No other wipe is refused for a load. An abandoned load holds that wipe up until it's cancelled.
- A load's tap that only writes pages again after a wipe answers 0 pages left, however many of those remain.
- A wipe that moves a page changes the card under an open tap, as an update would. One that only writes zeros doesn't.
- A card with no readable commit record is wiped only if both commit pages are zeros, as erasing leaves them. Any other fails with `:damaged`. So one that was never formatted, or whose erase or formatting was pulled, may have to be erased first.
- A wipe also fails with `:damaged` if the card's map, directory or load makes no sense. Cancel the load or erase the card, and then wipe it.
- A wipe only refuses damage that it can see, and trusts the geometry that it's given. After a wrong bit in the map, in a load's plan or in just the current commit record, it may answer done, and have cleared current records or left old ones.
