# Notes

## Open questions about the spec
None.

## Rules that must always hold
1. Nobody steps on ice thinner than their weight, or further than their stride, and any route that keeps to that is allowed. That goes for a file's crossings too.
2. Each step removes exactly the stated amount, the stove melts just the squares alongside, and no other ice changes.
3. Ice never grows back on any listed bridge, and none loses a crossing, except by `undo` or `restart`, which put back exactly what was there.
4. A child only crosses with the guide, and a crossing moves nobody but those who make it.
5. A bottleneck warning appears only when those still waiting really can't all get past it.
6. If they can't all get across any more, I'm told so, or else that the game can't tell.
7. Every bridge, built in or loaded, can be crossed, and following the hints from its start, or from any suggested crossing, gets everyone over.
8. Loading what I saved gives back exactly the same bridge, position and crossings to undo.
9. A load leaves every other bridge as it was, a refused one changes nothing, and no file stops the program.
10. A save replaces only a bridge file with the same starting ice and party, and never with an earlier point of the same game. One that fails leaves the old file whole.
11. Every line is answered within five seconds. Giving up is rare, the same on every machine, and never happens on the nine bridges.
12. In a dead end, a hint undoes the fewest crossings that reach a position from which the game knows a way across, and never more: it passes a position only if the game, standing there, would warn or say that it can't tell. Where its limit stops it, it says that more may have to be undone just if a hint there would suggest no crossing.
13. No crossing makes a warning go away.

## Other rules
- A step removes 1, or 2 at a weight of 4 or more.
- At each step, the stove melts 1 from the squares just above and below it on the map. It stays with its carrier.
- The guide takes one child at a time, hand in hand, so their weights add up and they go at the shorter stride. Nobody else goes back.
- A stride is counted along plus across, so a diagonal takes 2. A long step wears only the square where it lands.
- A move is a whole crossing, from bank to bank. Nobody waits on the ice, and a route may step on a square twice.
- A bottleneck is any squares whose ice can't last for those still waiting, even if they aren't side by side.
- A warning doesn't stop play. A won bridge takes no more crossings until one is undone.
- If someone has no route at all, the warning names the thin ice in their way. It names open water only if thicker ice wouldn't help.
- Where counting finds several bottlenecks that share no square, all are marked, and the first is explained.
- A warning that's kept from an earlier position names all that was in brackets there, column by column from the west.
- Any bridge can be opened at any time, and one that's left stays as it was. Nothing is kept between runs but what `save` writes.
- Commands and names ignore case, commas may separate squares, and an empty line shows the ice again.
- `exit` means `quit`, `rules` and `?` mean `help`, `undo all` means `restart`, and `bridge` by itself means `bridges`.
- For `load` and `save`, "the same starting ice and party" means the same ice and the same travelers in the same order, whatever the case of their names. The title, the story, the crossings and the file's name don't count. A file that `save` replaces has to be well formed, though its crossings needn't be legal.
- A control character in a title, a story or a file's name is kept and saved, but shown as �.
- A bridge file is UTF-8, with or without a byte-order mark or CR LF, and 64 KB is 65,536 bytes. Spaces around a title or a story are dropped, and neither may be empty.
- A line that repeats or exceeds what came before, such as a second title, a name that's taken or a row of another length, is the malformed one. So is a `cross` line that's empty or begins with a command word, but any other fault in it is a refused crossing.
- `load` and `save` refuse a folder, a pipe or a device.
