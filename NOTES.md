# Notes

## Open questions about the spec
None.

## Rules that must always hold
1. Nobody steps on ice thinner than their weight, or further than their stride, and any route that keeps to that is allowed. That goes for a file's crossings too.
2. Each step removes exactly the stated amount, the stove melts just the squares alongside, and no other ice changes.
3. Ice never grows back on any listed bridge, and none loses a crossing, except by `undo` or `restart`, which put back exactly what was there.
4. A child only crosses with the guide, and a crossing moves nobody but those who make it.
5. A bottleneck warning appears only when those still waiting really can't all get past it.
6. If they can't all get across any more, I'm told so, or else that the game can't tell.
7. Every bridge, built in or loaded, can be crossed, and following the hints from its start, or from any suggested crossing, gets everyone over.
8. Loading what I saved gives back exactly the same bridge, position and crossings to undo.
9. A load leaves every other bridge as it was, a refused one changes nothing, and no file stops the program.
10. A save replaces only a bridge file with the same starting ice and party, and never with an earlier point of the same game. One that fails leaves the old file whole.
11. Every line is answered within five seconds. Giving up is rare, the same on every machine, and never happens on the nine bridges.
12. In a dead end, a hint undoes the fewest crossings that reach a position from which the game knows a way across, and never more: it passes a position only if the game, standing there, would warn or say that it can't tell. Where its limit stops it, it says that more may have to be undone just if a hint there would suggest no crossing.
13. No crossing makes a warning go away.

## Other rules
These are the ones that neither SPEC.md nor README.md gives.

**Crossings**
- A step removes 1, or 2 at a weight of 4 or more.
- The stove melts 1 from each square alongside a step, and stays with its carrier.
- The guide takes one child at a time, hand in hand, so their weights add up and they go at the shorter stride.
- A stride is counted along plus across, so a diagonal takes 2. A long step wears only the square where it lands.
- Nobody waits on the ice, and a route may step on a square twice.
- A warning doesn't stop play. A won bridge takes no more crossings until one is undone.

**Warnings and hints**
- A bottleneck is any squares whose ice can't last for those still waiting, even if they aren't side by side.
- If someone has no route at all, the warning names the thin ice in their way. It names open water only if thicker ice wouldn't help.
- Where counting finds several bottlenecks that share no square, all are marked, and the first is explained.
- A warning is kept only where a later position can't be judged. It names all that was in brackets, column by column from the west, in the "Whatever the order and the routes" words.
- Once a hint has suggested a crossing, later hints keep to its plan for as long as the player does.

**Commands**
- Commands and names ignore case, commas may separate squares, and an empty line shows the ice again.
- `exit` means `quit`, `rules` and `?` mean `help`, `undo all` means `restart`, and `bridge` by itself means `bridges`.
- The file for `load` or `save` is the rest of the line, and may have spaces and commas. A folder, a pipe or a device is refused.

**Files**
- A bridge file is UTF-8, with or without a byte-order mark or CR LF, and 64 KB is 65,536 bytes. Blank lines are skipped. Rows, walkers, children and crossings keep their order, and the crossings may end in a dead end or a win.
- A file's case is ignored, but its text is shown as written. Spaces around a title or a story are dropped, and neither may be empty. A control character there, or in a file's name, is kept and saved, but shown as �.
- A refused load gives the first that applies of: a malformed line, something that's lacking or can't be read, a party that can't get across from the start, and a refused crossing.
- A line that repeats or exceeds what came before, such as a second title, a name that's taken or a row of another length, is the malformed one. So is a `cross` line that's empty or begins with a command word, but any other fault in it is a refused crossing.
- "The same starting ice and party" means the same ice and the same travelers in the same order, whatever the case of their names. The title, the story and the file's name don't count. The same crossings have the same travelers on the same routes, in the same order, whatever the case or commas.
- A bridge whose place a file takes keeps its number, and gets the file's title, story, spelling of names and further crossings. If a file is added at the end though some bridges have its starting ice and party, the game says that the first of them has been played differently.
- A file that `save` replaces has to be well formed, though its crossings needn't be legal. It holds "this game, played further" if it has all of the open game's crossings and then more, legal or not.
