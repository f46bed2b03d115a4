# Reviews

## 2027-01-07, at 8089ad5
**No bug found.**

### What I tried, on the built program
- The ticket's six cases, and its story: The Stove saved halfway and loaded in a new run, then `bridges`, `next` and a second load.
- About 80,000 random bridges of every size, and 28,000 random games on the nine. A separate model checked the ice after each crossing, and judged 40,000 small positions by trying every move. Each game was saved, restarted, loaded and at least partly undone.
- The hints in those games. None undid past a position where the game had shown neither a warning nor "I can't tell". On large bridges, following them after one or two random crossings won all 2,378 times.
- Long games of wasted trips. The slowest answer was a hint of 2.6 s.
- Files in upper case, with a byte-order mark, CR LF or UTF-16, doubled, or cut at every byte. Titles with control characters or 79 emoji, and travelers called `all`, `stove`, `cross` and `ice`.
- Saving through symbolic, hard, dangling and looping links, to odd and 255-byte names, and from two runs at once. A line of 128 MB, and the program piped into itself.
- Not tried: files that the player has no permission for, since I ran as root.

### For the owner to decide
Each of these keeps to README.md and NOTES.md, but could hurt a player.
1. **A load drops unsaved play without a word, even on a bridge that isn't open.** Type `bridge 3` and `save s0`, win the bridge, and type `bridge 1` and `load s0`. The win is gone, and `undo` says "There's nothing to undo." The ticket asks for no extra message. This is the first open question in NOTES.md.
2. **A save replaces a game that had got further.** With bridge 3 at its start, and a win on it in the file `won`, type `save won` by mistake for `load won`. It says "Saved The Stove to won, with 0 crossings.", and the saved win is gone.
3. **A hint can stop short, and the next one doesn't help.** On Haze, in test/bridge_files.py, it says `undo 17`. After that, the screen and `hint` both say only "I can't tell if they can still get across." The nearest known way across is 20 more crossings back. I met this on one other bridge, in about 2,700 games of wasted trips, and never in other play. This is the second open question in NOTES.md.
4. **A small, plain bridge can be too hard to judge.** The file below is refused with "it's too hard to judge.", after a quarter of a second of the five allowed, so its author doesn't learn what's wrong. With five columns and not seven, the game says that the party can't get across, and that one column is enough to stop it.

        title T
        guide Ada 1 1 stove
        walker Bo 1 2
        walker Cy 4 1
        child Di 3 3
        child Ed 3 3
        child Flo 2 2
        ice 7 7 7 7 7 7 7
        ice 7 7 7 7 7 7 7
