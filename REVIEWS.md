# Reviews

## 2027-01-07, at 8089ad5
**No bug found.**

### What I tried, on the built program
- The ticket's six cases, and its story: The Stove saved halfway and loaded in a new run, then `bridges`, `next` and a second load.
- About 80,000 random bridges of every size, and 28,000 random games on the nine. A separate model checked the ice after each crossing, and judged 40,000 small positions by trying every move. Each game was saved, restarted, loaded and at least partly undone.
- The hints in those games. None undid past a position where the game had shown neither a warning nor "I can't tell". On large bridges, following them after one or two random crossings won all 2,378 times.
- Long games of wasted trips. The slowest answer was a hint of 2.6 s.
- Files in upper case, with a byte-order mark, CR LF or UTF-16, doubled, or cut at every byte. Titles with control characters or 79 emoji, and travelers called `all`, `stove`, `cross` and `ice`.
- Saving through symbolic, hard, dangling and looping links, to odd and 255-byte names, and from two runs at once. A line of 128 MB, and the program piped into itself.
- Not tried: files that the player has no permission for, since I ran as root.

### For the owner to decide
Each of these keeps to README.md and NOTES.md, but could hurt a player.
1. **A load drops unsaved play without a word, even on a bridge that isn't open.** Type `bridge 3` and `save s0`, win the bridge, and type `bridge 1` and `load s0`. The win is gone, and `undo` says "There's nothing to undo." The ticket asks for no extra message. This is the first open question in NOTES.md.
2. **A save replaces a game that had got further.** With bridge 3 at its start, and a win on it in the file `won`, type `save won` by mistake for `load won`. It says "Saved The Stove to won, with 0 crossings.", and the saved win is gone.
3. **A hint can stop short, and the next one doesn't help.** On Haze, in test/bridge_files.py, it says `undo 17`. After that, the screen and `hint` both say only "I can't tell if they can still get across." The nearest known way across is 20 more crossings back. I met this on one other bridge, in about 2,700 games of wasted trips, and never in other play. This is the second open question in NOTES.md.
4. **A small, plain bridge can be too hard to judge.** The file below is refused with "it's too hard to judge.", after a quarter of a second of the five allowed, so its author doesn't learn what's wrong. With five columns and not seven, the game says that the party can't get across, and that one column is enough to stop it.

        title T
        guide Ada 1 1 stove
        walker Bo 1 2
        walker Cy 4 1
        child Di 3 3
        child Ed 3 3
        child Flo 2 2
        ice 7 7 7 7 7 7 7
        ice 7 7 7 7 7 7 7

## 2027-01-07, a second review, at fa95999
**No bug found.**

### What I tried, on the built program
- The words of 320,000 warnings in random games, against a separate model. The brackets always matched the squares named. In those that come of counting, so did who is stopped, how often the guide goes back, the wear and the ice to spare.
- 249,000 random crossings on bridges 4 to 9, with detours, repeated squares and wasted trips. The game never said that it can't tell, and took at most 0.16 s.
- 59,000 bridges of the kinds that a person draws: flat, mirrored, striped, checkered, hourglass and maze. None stopped the program.
- About 40 minutes of searching for slow answers, by keeping each change to a bridge or a game that made it slower. The slowest load took 1.8 s, and the slowest hint 3.2 s, of the five allowed. Both had eight travelers who all differ in weight or stride, and the hint came after 23 wasted trips.
- 3,600 files with a stray character at each place in turn, such as a lone CR, a NUL or a Unicode space. Each was refused, or else came back the same from a save and a load.
- Files that differ from bridge 1 only in the order and case of their lines, in the stove, or in who guides. Only the first took its place.
- Huge and negative numbers, half-typed crossings, and saving over an empty file. A file of mode 444 keeps its mode when it's replaced.
- Still not tried: being refused permission for a file, since I too ran as root.

### For the owner to decide
These go on from the list above, and also keep to README.md and NOTES.md.

5. **The game can forget a dead end that it has just shown.** Load the file below. It warns of a bottleneck at e3 and f3, and `hint` says `undo 1`. Type `ada b5 c5 e5 g5`, and the warning is gone: the screen and `hint` both say only "I can't tell if they can still get across." No crossing leads out of a dead end, so `undo 2` would be the helpful answer. I met this once in 8,100 random crossings made after a warning on large bridges, and four times in one game of wasted trips.

        title T
        guide Ada 2 2
        walker Bo 6 1 stove
        walker Cy 6 2
        walker Di 1 2
        child Ed 1 2
        walker Flo 5 1
        walker Gus 5 1
        ice 9 8 ~ 8 7 9 9
        ice 8 5 5 9 6 7 6
        ice 6 9 ~ ~ 6 7 8
        ice 6 8 8 8 9 7 5
        ice 6 9 5 9 8 6 7
        cross di a5 c5 c5 d4 e4 g4
        cross cy b5 d5 f5
        cross gus a2 b2 c2 d2 e2 f2 g2

6. **A save drops a title or a story that was written since the load.** Type `load m`, give the file `m` a new title and a story in an editor, and type `save m`. The old title is back and the story is gone, with only the usual "Saved".
7. **Drawn bridges are too hard to judge more often than README.md's 1 in 1,000 for random ones.** With 2 to 8 random travelers, on 3 by 2 squares or more, it was 8 in 1,000, and 24 in 1,000 for mazes. This is gap 4, measured.
8. **A warning that wasn't narrowed down can name nearly the whole bridge, and doesn't say so.** One from my search for slow answers names 38 of the 44 squares that have ice, in the same words as an exact one.
