# Notes

## Open questions about the spec
- **How much does a step remove?** The spec only says "the stated amount". A step removes 1, or 2 at a weight of 4 or more, and the party's table states it for each traveler.
- **Which squares are "alongside" the stove?** The two just above and below it on the map. Each loses 1 at every step, unless it's open water already.
- **How does a guide fetch a child?** A child never crosses alone. The guide takes one at a time, hand in hand, so their weights add up and they go at the shorter stride. A party has one guide, and nobody else goes back.
- **What counts as a bottleneck?** Any squares whose ice can't last for those still waiting, even if they aren't side by side. So every dead end gets a warning at once, which makes the puzzles easier than if only narrow places did. It also means that a warning can bracket most of a worn bridge, since it marks every bottleneck that counting finds. It could mark just the one that it explains.

## Rules that must always hold
1. Nobody steps on ice thinner than their weight, or further than their stride, and any route that keeps to that is allowed.
2. Each step removes exactly the stated amount, the stove melts just the squares alongside, and no other ice changes.
3. Ice never grows back except by undo, and undo puts back exactly what was there.
4. A child only crosses with the guide, and a crossing moves nobody but those who make it.
5. A bottleneck warning appears only when those still waiting really can't all get past it.
6. If they can't all get across any more, I'm told.
7. Every bridge can be crossed, and following the hints gets everyone over.

## Other rules
- A stride is counted along plus across, so a diagonal takes 2. A long step wears only the square where it lands.
- A move is a whole crossing, from bank to bank. Nobody waits on the ice, and a route may step on a square twice.
- The stove stays with its carrier.
- A warning doesn't stop play. A won bridge takes no more crossings until one is undone.
- If someone has no route at all, the warning names the thin ice in their way. It names open water only if thicker ice wouldn't help.
- Where counting finds several bottlenecks that share no square, all are marked, and the first is explained.
- In a dead end, `hint` says how many crossings to undo.
- Any bridge can be opened at any time, and one that's left stays as it was. Nothing is saved between runs.
- Commands and names ignore case, commas may separate squares, and an empty line shows the ice again.
- `exit` means `quit`, `rules` and `?` mean `help`, `undo all` means `restart`, and `bridge` by itself means `bridges`.
