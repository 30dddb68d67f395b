# Notes

## Open questions about the spec
- **Is it worth more reads to catch every update that's nested in another?** The outer one is refused if the current commit record has changed, and that record counts commits in one byte. So it isn't refused if a multiple of 256 inner updates, or an erase and a format, bring back the very same record, and it may then damage files. Catching that takes a new format, or about 6 more reads on top of an everyday tap's 12. We kept the speed.
- **What does a write leave if the card is pulled during it?** The spec doesn't say. We assume the worst for that one page, which may hold anything, and that every other page keeps what it held. A chip whose pages decay, or read differently from one tap to the next, isn't covered.
- **Who sets the write allowance?** We let the reader give it for each tap, as a number of page writes, since the reader knows how long its taps last.
- **Can files be added to a card that's in use?** We assume not. The folders are laid out once, when the card is formatted, and they don't nest.

## Rules that must always hold
1. A card that's pulled away at any moment shows all of that tap's changes or none.
2. A full rolling history drops exactly its oldest record, and one that isn't full drops nothing.
3. A tap never writes more pages than its allowance. An update that can't fit is refused before anything is written.
4. A tap changes only what it was asked to, and a count never wraps around.
5. A tap takes the cheapest staging, so an everyday one writes only a few pages, however long the card has been in use.
6. Most of the card is left for the crew's own data.

## Other rules
- A record has to be exactly its file's record size. Nothing is padded or cut.
- A fixed file's records start as zeros, a cyclic file starts empty, and a counter starts at 0 and holds up to 4,294,967,295.
- A cyclic file's records can't be rewritten. A file has at most 32,768 records.
- Every call on a cyclic file whose stored position is out of range fails with `:damaged`, unless it's refused for its arguments. The other files still work.
- A receipt says `:spare_pages` for a file if any page that the tap wrote for it was copied, even for a neighbor's sake.
- A name is any text that isn't empty and has no slash. Names are compared byte for byte.
- A tap that leaves every byte as it was writes nothing, and succeeds with an allowance of 0.
- A call on a tap that fails has changed nothing, so the caller may catch its problem and go on.
- The first tap that needs spare pages after a torn commit record takes one more write, to clear that record.
- A commit record that was torn just short of whole can be completed by a later torn write. The card then shows all of that earlier, unconfirmed tap.
- If one update is committed inside another, the outer one is refused with `:card_changed`, even if it changes nothing. The first open question has the one exception.
- Once another update has been committed, an open tap's `record`, `records`, `record_count` and `count` fail with `:card_changed`, with that same exception. An `inspect` that reads nothing more still succeeds.
- Formatting has no allowance, and refuses a card that's already formatted. If it's interrupted, the card is blank or complete.
- Erasing, and dropping a history's oldest record, don't scrub the old bytes from the card's pages.
- Writes aren't spread for wear. Each commit page is written on every other tap that changes something.
