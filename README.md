# What the Ice Will Bear

A route puzzle for the terminal. Get a whole party over a melting ice bridge, where every crosser thins the way for those who follow. There are nine bridges, and you can make your own.

    stet build
    tmp/main

Each square shows its thickness, and `~` is open water. Nobody can step on ice thinner than their weight. Each step wears some away, the stove melts the squares alongside, and children cross only with the guide, who has to go back for each one. Type a name and the squares to step on. On the first bridge, `ada a1 b1 b2 c2 d2` is a mistake, and the game says why:

     west    a   b   c   d   east
       1 ## [3] (4) [3]  ~  ##
       2 ## [2] [3] [3] (4) ##
       (n) just stepped on   [n] bottleneck

                       weight  wear  stride
       Ada    across        2     1       1  guide
       Bruno  waiting       4     2       1

    Bottleneck at a1 and a2! It won't bear Bruno, and there's no way round. Also
    too weak: b2 and c1; c2.

`undo` takes a crossing back, `hint` suggests one, and `help` has the rules and the other commands.

## Bridge files
    title Thin Channel
    story Who goes first?
    guide Ada 2 1
    walker Mo 3 1 stove
    child Pip 1 1
    ice 4 5 3 ~
    ice 5 6 6 5
    cross mo a2 b2 c2 d2

Lines come in any order, and blank ones are skipped. Rows, walkers, children and crossings keep their order. Case is ignored, but text is shown as written. A file is at most 64 KB.
- There's one title, and perhaps one story, each of up to 79 characters.
- A traveler has a name, a weight (1 to 9), a stride (1 to 3) and perhaps `stove`. A party has one guide, at most eight travelers and at most one stove. Names are 1 to 12 letters, a to z, all different, and never a command word or `with`.
- The ice is as it was before any crossing. It has 1 to 6 equal rows of 1 to 10 squares, each 1 to 9 or `~`.
- A crossing is written as you'd type it. The crossings may end in a dead end or a win.

`load FILE` makes the file's crossings and opens its bridge. A load is never an undo. The file takes the place of a listed bridge, built in or loaded, only if it has the same starting ice and party, and its crossings begin with all of those that stand there. The first such bridge keeps its number, and gets the file's title, story, spelling of names and further crossings. If there's none, the file is added at the end, and if some bridge has the same starting ice and party, the game names the first:

    Bridge 1 has been played differently, so I left it as it is.

The same party has the same travelers in the same order, whatever the case of their names. The same crossings have the same travelers on the same routes, in the same order, whatever the case or commas.

FILE is the rest of the line, and may have spaces and commas. A refused load changes nothing. It gives the first that applies of: a malformed line, something that's lacking or can't be read, a party that can't get across from the start, and a refused crossing.

`save FILE` writes the open bridge, with the crossings that haven't been undone. It replaces a file only if that's a bridge file with the same starting ice and party. It's refused if the file holds this game, played further: all of the open game's crossings and then more, legal or not. So to save after an `undo`, use another name. A save that's refused or fails says why, and leaves the old file whole.

**A save still replaces a game that was played differently,** even if that was a win.

## Hard bridges
Every line is answered within five seconds, so the search may give up. It counts its work and not the time, so it gives up on the same positions on every machine.
- If the start can't be judged, the load is refused as too hard to judge. That happens to about 1 random bridge in 1,000, and to 15 in 1,000 of the very largest, with 60 squares and eight travelers.
- If a later position can't be, play goes on, with `I can't tell if they can still get across.` in place of a warning or a hint. That never happens after a warning, or while you follow the hints.
- Once the game has warned, it warns at every position that follows. Where it can't judge one, it keeps the brackets of the nearest earlier warning, and names those squares in the "Whatever the order and the routes" words.
- Once a hint has suggested a crossing, the hints keep to its plan, and following them gets everyone over.
- The game remembers a warning or a hint as long as the crossings that led to it stand, even while another bridge is open. **A load starts afresh** on the bridge that it opens, since a file holds neither. So after a save and a load, the game may be unable to tell where it could before.
- A warning may name more squares than it needs, if it's too hard to find the fewest, or they're kept from an earlier warning.
- In a dead end, a hint undoes the fewest crossings that reach a position with a known way across. It goes back past a position only if the game, standing there, would warn or say that it can't tell. It has time to pass 16 hard positions, so after a longer run of them it stops short, and adds `You may have to undo more than that, or restart.` That takes a game with many wasted trips.

## What's proved
These hold for any bridge and any party, whenever the program answers. It isn't proved that it always does, how soon, or how seldom it gives up. What a warning, a hint or a refusal decides is proved as below, but putting it into words is only tested. That includes the squares, names and numbers in those words.

**Crossings**
- Until everyone is across, a crossing is accepted exactly when the rules allow it: every step is on the bridge, within the stride, and on ice that bears the weight at that moment. A child only goes with the guide, and only the guide goes back.
- A crossing removes exactly the stated amounts, from just the squares stepped on and those beside the stove. It moves nobody else, and the bridge keeps its length and width. A refused one changes nothing.
- In every game, even one from a file, legal crossings lead from the bridge's start to where it stands.

**Typed lines**
- Each line is answered as it was typed, until `quit`, `exit` or the end of the input.
- A line that's read as a crossing is read as the travelers and the squares that it names. One that's read as `undo 3` or `bridge 2` takes back just that many crossings, or opens just that bridge, if there are that many.
- Only `undo` and `restart` can leave any listed bridge with thicker ice, or without a crossing that it had. No line changes a bridge's starting ice, and nothing changes between lines.
- Apart from a load, a line changes the play on no bridge but the open one: by one legal crossing, or by an undo, which puts back exactly the earlier position.
- After `look`, or any line but `hint` that changes something, the map and any warning are printed. A hint changes only what the game remembers.
- The map shows each square's thickness in its own row and column. Square brackets appear only in a dead end, on just the squares that were found to blame. Any other square is marked exactly when the last crossing stepped on it or melted it.

**Loading and saving**
- Only a load adds or replaces a bridge. It leaves every other bridge as it was, and a refused one changes nothing.
- A loaded game opens in place of the first bridge with the same starting ice and party whose crossings it begins with, or at the end if there's none. Which parties count as the same is only tested, and so is the line about a bridge that was played differently.
- No file is written but by a line that's read as a save. That loading it gives back the same game is only tested.
- A save's check of an old file passes exactly when that reads as a bridge file with the same starting ice and party, and not as this game played further. That every save makes the check is only tested.

**Warnings and hints**
- Every bridge, built in or loaded, can be crossed. A file is said to have a party that can't get across only if that's true.
- Following the hints gets everyone over, from a bridge's start or from any suggested crossing, with no warning and no "I can't tell" after any of their crossings.
- No crossing makes a warning go away. A warning or a hint's plan is forgotten only by undoing a crossing that led to it, or by a load into that bridge's place. That the squares which are kept are the nearest earlier warning's is only tested.
- If no order and no routes get everyone across, there's a warning, or else the game says that it can't tell.
- A warning that says "Whatever the order and the routes" is true: its squares would stop the party even if no other ice wore or melted. None of them could be left out, unless the game gave up on narrowing them down, or kept them from an earlier warning. It doesn't say when it has.
- A crossing that a hint picks is legal, and leaves a way for everyone. A hint says to undo only in a dead end.
- A hint never undoes too far. Undo fewer crossings than it says, and the game warns or says that it can't tell, and suggests no crossing.
- A hint adds that you may have to undo more exactly when the game knows no way across from where it sends you. It's then undoing more crossings than its limit on hard positions. That the limit is 16 is only tested.
- A hint never sends you back to a position where the game remembers a warning.

## What's checked as it runs
The other warnings come from counting the ice that some squares can spare. Each is checked before it's shown, and a failed check would stop the program. It's proved that if the checks pass:
- No moves in any order get everyone across, even if no other ice wore or melted.
- Those whom the warning names have no way round its squares. Leave any one square out, and at least one of them would have a way round the rest.
- If none of them has any route at all, none of the squares bears them. A "way round" may then go over thin ice, or over water if even thin ice gives no way across.
- The same holds for a place that's "also too weak", and those whom it stops, supposing that the places named before it could bear anyone.

## What's only tested
- That the checks above never fail, on thousands of random bridges of every size.
- That loading what was saved gives back the same bridge, position and crossings to undo, on random games. So are the rest of reading a file, and the order of the refusals.
- That a hint which undoes more than 16 crossings gets out of the dead end, unless there were too many hard positions on the way.
- That a save leaves any other file alone, and leaves the old file or the new when the disk fails, the power goes or two runs save at once.
- That each line takes under five seconds, that no file stops the program, and that giving up is rare. test/bridge_files.py tries hard, large, odd and random files on the built program. It needs an optimized build, as in `stet test --thorough --scripts`.
- That the search never gives up on the nine bridges. The costliest position found there by random play takes a fortieth of its allowance.
- That a well-formed line is understood, apart from a plain `undo` or `restart`.
- The words of warnings, hints and refusals, and that no other words of a reply read like a warning. So are the greeting, the map's legend and the party's table.
- That the rules which the proofs use are the intended ones. A player who tries everything (src/model.tests) judges small bridges. test/random_play.py plays the built program on the real ones, and on past any warning. From what it prints, it checks the ice, the stated wear, the marks, undo, the hints, the names and numbers in warnings, and whether each endgame should have one.
