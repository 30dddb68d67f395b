# Notes

## Open questions about the spec
- **Is it worth a new format to catch every change to a card under an open tap?** The tap is refused if the current commit record has changed, but that record counts commits in one byte and doesn't say which card it's on. So it isn't refused if a multiple of 256 inner updates, an erase and a format, or another card with a like history gives the very same record. It may then read wrong bytes, mix two records or write to the wrong file. A card id and a longer count would catch all three, and leave less room for patches. About 6 more reads on an everyday tap's 12 would only protect the commit. We kept the format and the speed.
- **May a tap write more than the cheapest staging, to tidy up?** Today it does, if it has allowance left, so that a counter alone comes back to one write. In a random mix of counts, checks and route edits, that took up to 3% more writes than never tidying, and a count took up to 3.
- **What does a write leave if the card is pulled during it?** The spec doesn't say. We assume the worst for that one page, which may hold anything, and that every other page keeps what it held. A chip whose pages decay, or read differently from one tap to the next, isn't covered: one wrong bit in the current commit record silently brings back the one before it.
- **Is it acceptable that an unconfirmed tap can show up late?** A commit record that was torn just short of whole can be completed by a later torn write to its page, even the one that clears it. The card then shows all of that earlier tap, though the later one may have failed with `:pulled`. It takes two unlucky tears in a row, and with two commit pages no order of writes rules it out.
- **Who sets the write allowance?** We let the reader give it for each tap, as a number of page writes, since the reader knows how long its taps last.
- **Can files be added to a card that's in use?** We assume not. The folders are laid out once, when the card is formatted, and they don't nest.

## Rules that must always hold
1. A card that's pulled away at any moment shows all of that tap's changes or none.
2. A full rolling history drops exactly its oldest record, and one that isn't full drops nothing.
3. A tap never writes more pages than its allowance. An update that can't fit is refused before anything is written.
4. A tap changes only what it was asked to, and a count never wraps around.
5. A tap is accepted if its cheapest staging fits, and only writes more than that to tidy up. So an everyday one writes only a few pages, however long the card has been in use.
6. Most of the card is left for the crew's own data.
7. On a card that `format` accepts, a tap of one write, append or add is never refused for spare pages, however long the card has been in use and however often it was pulled.
8. A layout that's refused leaves the card as it was.

## Other rules
- A record has to be exactly its file's record size. Nothing is padded or cut.
- A fixed file's records start as zeros, a cyclic file starts empty, and a counter starts at 0 and holds up to 4,294,967,295.
- A cyclic file's records can't be rewritten. A file has at most 32,768 records.
- Every call on a cyclic file whose stored position is out of range fails with `:damaged`, unless it's refused for its arguments. The other files still work.
- A receipt says `:spare_pages` for a file if any page that the tap wrote for it was copied, even for a neighbor's sake.
- A name is any text that isn't empty and has no slash. Names are compared byte for byte.
- A tap that leaves every byte as it was writes nothing, and succeeds with an allowance of 0.
- A call on a tap that fails has changed nothing, so the caller may catch its problem and go on.
- The first tap that needs spare pages after a torn commit record takes one more write, to clear that record.
- If one update is committed inside another, the outer one is refused with `:card_changed`, even if it changes nothing. The first open question has the exceptions.
- Once another update has been committed, an open tap's `record`, `records`, `record_count` and `count` fail with `:card_changed`, with those same exceptions. An `inspect` that reads nothing more still succeeds.
- Formatting has no allowance, and refuses a card that's already formatted. If it's interrupted, the card is blank or complete.
- The least number of spare pages has no exceptions, even for a small file that could get by with fewer. An append's pages are its record's and the one with its file's position, and a page that's both counts once.
- A layout that doesn't fit with its spare pages fails with `:card_too_small`, even if the card is already formatted or its pages are too small.
- Erasing, and dropping a history's oldest record, don't scrub the old bytes from the card's pages.
- Writes aren't spread for wear. Each commit page is written on every other tap that changes something.
