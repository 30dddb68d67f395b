# Notes

## Open questions about the spec
- **What does a write leave if the card is pulled during it?** The spec doesn't say. We assume the worst for that one page, which may hold anything, and that every other page keeps what it held. A chip whose pages decay, or read differently from one tap to the next, isn't covered.
- **Who sets the write allowance?** We let the reader give it for each tap, as a number of page writes, since the reader knows how long its taps last.
- **Can files be added to a card that's in use?** We assume not. The folders are laid out once, when the card is formatted, and they don't nest.

## Rules that must always hold
1. A card that's pulled away at any moment shows all of that tap's changes or none.
2. A full rolling history drops exactly its oldest record, and one that isn't full drops nothing.
3. A tap never writes more pages than its allowance. An update that can't fit is refused before anything is written.
4. A tap changes only what it was asked to, and a count never wraps around.
5. A tap takes the cheapest staging, so an everyday one writes only a few pages, however long the card has been in use.
6. Most of the card is left for the crew's own data.
