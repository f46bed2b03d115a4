# What the Ice Will Bear

This is a route puzzle for the terminal. A party of travelers has to get over a melting ice bridge, and everyone who crosses thins the way for those who follow. You choose who goes when, and which squares they step on. The game shows the ice that's left, and warns you when it's too weak for those still waiting. It comes with nine bridges, and you can make your own.

## Play your first bridge
Build the program with the Stet toolchain, and start it:

    stet build
    tmp/main

After a greeting, it shows the first bridge:

    Bridge 1 of 9: First Ice
    Every crosser thins the way for the next. Who should go first?

     west    a   b   c   d   east
       1 ##  4   5   3   ~  ##
       2 ##  2   4   4   5  ##

                       weight  wear  stride
       Ada    waiting       2     1       1  guide
       Bruno  waiting       4     2       1

Each number on the map is the thickness of a square, and `~` is open water. Nobody can step on ice that's thinner than their weight, and each step takes their wear off the square. A stride of 1 reaches the four squares next to you.

To cross, type a name and the squares to step on, from the west bank to the east. In these examples, you type what follows the `>`, and the rest is the game's answer. Try sending Ada first:

    > ada a1 b1 b2 c2 d2
    Ada crosses.

     west    a   b   c   d   east
       1 ## [3] (4) [3]  ~  ##
       2 ## [2] [3] [3] (4) ##
       (n) just stepped on   [n] bottleneck

                       weight  wear  stride
       Ada    across        2     1       1  guide
       Bruno  waiting       4     2       1

    Bottleneck at a1 and a2! It won't bear Bruno, and there's no way round. Also
    too weak: b2 and c1; c2.
    Type undo to take a crossing back.

Bruno needs ice that's 4 thick, and Ada has worn his only way down to 3. Take her crossing back:

    > undo
    Took back 1 crossing.

     west    a   b   c   d   east
       1 ##  4   5   3   ~  ##
       2 ##  2   4   4   5  ##

                       weight  wear  stride
       Ada    waiting       2     1       1  guide
       Bruno  waiting       4     2       1

Let Bruno go first. Ada is light enough to follow on what he leaves, which wins the bridge:

    > bruno a1 b1 b2 c2 d2
    Bruno crosses.

     west    a   b   c   d   east
       1 ## (2) (3)  3   ~  ##
       2 ##  2  (2) (2) (3) ##
       (n) just stepped on

                       weight  wear  stride
       Ada    waiting       2     1       1  guide
       Bruno  across        4     2       1

    > ada a2 b2 c2 d2
    Ada crosses.

     west    a   b   c   d   east
       1 ##  2   3   3   ~  ##
       2 ## (1) (1) (1) (2) ##
       (n) just stepped on

                      weight  wear  stride
       Ada    across       2     1       1  guide
       Bruno  across       4     2       1

    Everyone is across, in 2 crossings! Type next for another bridge.

On later bridges, someone carries a stove, which melts the squares just above and below each step. There are children too, who cross only with the guide, as in `ada with pip a2 b2 c2 d2`, so the guide has to go back for any who are left.

If you're stuck, `hint` suggests a crossing, or says how many to undo. `bridges` lists the bridges, `bridge 4` opens one at any time and leaves the others as they are, and `restart` takes back all of the open bridge's crossings. `help` gives the rules and every command, and `quit` ends the game.

## Make, load and save a bridge
### Make one
A bridge is a text file. Write this one to `thin.ice`, in the folder where you started the game:

    title Thin Channel
    story Who goes first?
    guide Ada 2 1
    walker Mo 3 1 stove
    child Pip 1 1
    ice 4 5 3 ~
    ice 5 6 6 5

The lines can come in any order, and a file can be up to 64 KB.
- A bridge has one `title`, and may have one `story`. Each can be up to 79 characters long.
- Each traveler is a `guide`, a `walker` or a `child`, and has a name, a weight from 1 to 9, a stride from 1 to 3, and perhaps the `stove`. A party has one guide, at most eight travelers and at most one stove.
- A name has 1 to 12 letters, from a to z. It can't be another traveler's name, a command or the word `with`.
- The `ice` lines are the map before any crossing. There are 1 to 6 rows of the same length, with 1 to 10 squares each. A square is 1 to 9, or `~`.
- A saved game also has a line for each crossing, written as you'd type it, such as `cross mo a2 b2 c2 d2`.

### Load it
`load` opens the bridge in a file, and makes any crossings that the file has:

    > load thin.ice
    Bridge 10 of 10: Thin Channel
    Who goes first?

     west    a   b   c   d   east
       1 ##  4   5   3   ~  ##
       2 ##  5   6   6   5  ##

                      weight  wear  stride
       Ada  waiting        2     1       1  guide
       Mo   waiting        3     1       1  has the stove
       Pip  waiting        1     1       1  child
            with Ada       3     1       1

A load is refused if the file has a mistake in it, if the party can't get across from the start, or if the bridge is too hard to judge. The game then says why, and nothing changes.

A load never costs you a crossing. If the file has the starting ice and party of a listed bridge, and begins with all the crossings that stand there, it takes that bridge's place. Otherwise it's added at the end of the list.

### Save your game
Nothing is kept between runs unless you save it. `save` writes the open bridge, with the crossings that you haven't undone:

    > mo a2 b2 c2 d2
    Mo crosses.

     west    a   b   c   d   east
       1 ##  3'  4'  2'  ~  ##
       2 ## (4) (5) (5) (4) ##
       (n) just stepped on   n' just melted

                      weight  wear  stride
       Ada  waiting        2     1       1  guide
       Mo   across         3     1       1  has the stove
       Pip  waiting        1     1       1  child
            with Ada       3     1       1

    > save thin.ice
    Saved Thin Channel to thin.ice, with 1 crossing.

In a later run, `load thin.ice` picks up from there, and you can still undo Mo's crossing.

A save replaces a file only if that's a bridge file with the same starting ice and party. One that's refused or fails says why, and leaves the old file whole. There are three things to watch for:
- A save is refused if the file holds this game, played further. So to save after an `undo`, use another name.
- **A save does replace a game that was played differently,** even if that game was a win.
- **A save writes the game's title and story** over any that were edited into the file since.

## When a bridge is too hard to judge
The game answers every line within five seconds, so its search for a way across may give up. It counts its work and not the time, so it gives up on the same positions on every machine. That has never been seen on the nine bridges, but it can happen on yours.

If the game can't judge a bridge's start, it refuses to load it. That happens to about 1 random bridge in 1,000, and to 15 in 1,000 of the very largest, with 60 squares and eight travelers. Even a small, plain bridge can be too hard to judge. That was measured at 8 in 1,000 patterned bridges, and 24 in 1,000 mazes.

If it can't judge a later position, it says `I can't tell if they can still get across.` in place of a warning or a hint, and you can play on. That never happens after a warning, or while you follow the hints, because the game remembers both for as long as the crossings that led to them stand. But a file holds neither, so **a load starts afresh** on the bridge that it opens. After a save and a load, the game may be unable to tell where it could before.

A warning may name more squares than it needs to, if it was too hard to narrow them down, or if they were kept from an earlier warning. The warning doesn't say so.

A hint in a dead end has time to go back past 16 hard positions. After a longer run of them it stops short, and adds `You may have to undo more than that, or restart.` That takes a game with many wasted trips.

## What's proved
`stet prove` proves what follows for any bridge and any party, whenever the program answers. It doesn't prove that the program always answers, how soon it does, or how seldom it gives up. It covers what a warning, a hint or a refusal decides. Putting that into words is only tested, and so are the squares, names and numbers in those words.

**Crossings follow the rules.** Until everyone is across, a crossing is accepted exactly when the rules allow it: every step is on the bridge, within the stride, and on ice that bears the weight at that moment. A child goes only with the guide, and only the guide goes back. A crossing removes exactly the stated amounts, from just the squares stepped on and those beside the stove, and it moves nobody else. A refused one changes nothing. The crossings of a loaded game are legal too.

**Ice never grows back except by undo.** Only `undo` and `restart` can leave a listed bridge with thicker ice, or without a crossing that it had, and they put back exactly the earlier position. Apart from a load, a line changes the play on no bridge but the open one.

**The game does what you typed, and shows it.** Each line is answered, until you quit or the input ends. A line that's read as a crossing, an undo or a bridge's number is read as the travelers, squares or number that it names. After `look`, or any line but `hint` that changes something, the map and any warning are printed. The map has each square's thickness in its place. It brackets just the squares that were found to blame for a dead end, and marks any other square exactly when the last crossing stepped on it or melted it.

**Warnings are true.** The game warns only if the party can't all get across. If they can't, it warns, or else says that it can't tell. No crossing makes a warning go away. When a warning says "Whatever the order and the routes", its squares would stop the party even if no other ice wore or melted. None of them could be left out, unless the game gave up on narrowing them down, or kept them from an earlier warning.

**Hints get everyone over.** Following them wins from a bridge's start, or from any suggested crossing, with no warning and no "I can't tell" after any of their crossings. The game forgets a hint's plan, or a warning, only when you undo a crossing that led to it, or load a file into that bridge's place.

**A hint never undoes too far.** It says to undo only in a dead end. If you undo fewer crossings than it says, the game warns or says that it can't tell, and suggests no crossing. A hint never sends you to a position where the game remembers a warning. It adds that you may have to undo more exactly when the game knows no way across from there, and it's then undoing more crossings than its limit on hard positions.

**Loads and saves keep to their place.** Every bridge, built in or loaded, can be crossed, and a file's party is said to be unable to get across only if that's true. A loaded game replaces the first bridge with the same starting ice and party whose crossings it begins with, or else goes at the end. Every other bridge is left as it was, and a refused load changes nothing. No file is written but by a line that's read as a save. A save's check of the old file passes exactly when that reads as a bridge file with the same starting ice and party, and not as this game played further.

### What's checked as it runs
The other warnings, such as the one about Bruno above, come from counting the ice that some squares can spare. Each is checked before it's shown, and a failed check would stop the program. It's proved that if the checks pass:
- No moves in any order get everyone across, even if no other ice wore or melted.
- Those whom the warning names have no way round its squares. If any one square were left out, at least one of them would have a way round the rest.
- If none of them has any route at all, none of the squares bears them. A "way round" may then go over thin ice, or over water if even thin ice gives no way across.
- The same holds for a place that's "also too weak", and those whom it stops, supposing that the places named before it could bear anyone.

## What's only tested
These things are tested, and not proved:
- The rules that the proofs use are the intended ones. A slow player who tries everything (src/model.tests) judges small bridges, and test/random_play.py plays the nine and checks the screens against its own copy of the rules.
- A well-formed line is understood. That's proved for a plain `undo` or `restart`.
- The words of warnings, hints and refusals are right. So are the greeting, the map's legend, the party's table and the line about a bridge that was played differently. No other words of an answer read like a warning. The cases in src/cases compare whole runs, word for word.
- The checks on counted warnings never fail, on thousands of random bridges of every size.
- A warning that's kept names the squares of the nearest earlier one.
- A hint's limit is 16 hard positions. A hint that undoes more than 16 crossings gets out of the dead end, unless there were too many hard positions on the way.
- A file is read as described above, its faults are reported in the right order, and the right parties count as the same. Loading what was saved gives back the same bridge, position and crossings to undo.
- Every save makes its check of the old file, and leaves any other file alone. It leaves the old file or the new when the disk fails, the power goes or two runs save at once.
- Each line takes under five seconds, no file stops the program, and giving up is rare. test/bridge_files.py and test/warnings_and_hints.py try hard, large, odd and random files on the built program.
- The search never gives up on the nine bridges. The costliest position found there by random play takes a fortieth of its allowance.

To check everything, run `stet prove --thorough` and then `stet test --thorough --scripts`. The scripts need `--thorough`, since their time limit is for an optimized build.
