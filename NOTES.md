# Notes

## Open questions about the spec
- **How much does a step remove?** The spec only says "the stated amount". A step removes 1, or 2 at a weight of 4 or more, and the party's table states it for each traveler.
- **Which squares are "alongside" the stove?** The two just above and below it on the map. Each loses 1 at every step, unless it's open water already.
- **How does a guide fetch a child?** A child never crosses alone. The guide takes one at a time, hand in hand, so their weights add up and they go at the shorter stride. A party has one guide, and nobody else goes back.

## Rules that must always hold
1. Nobody steps on ice thinner than their weight, or further than their stride, and any route that keeps to that is allowed.
2. Each step removes exactly the stated amount, the stove melts just the squares alongside, and no other ice changes.
3. Ice never grows back except by undo, and undo puts back exactly what was there.
4. A child only crosses with the guide, and a crossing moves nobody but those who make it.
5. A bottleneck warning appears only when those still waiting really can't all get past it.
6. If they can't all get across any more, I'm told.
7. Every bridge can be crossed, and following the hints gets everyone over.
