# What the Ice Will Bear

A route puzzle for the terminal. Get a whole party over a melting ice bridge, where every crosser thins the way for those who follow. There are nine bridges.

    stet build
    tmp/main

Each square shows its thickness, and `~` is open water. Nobody can step on ice thinner than their weight. Each step wears some away, the stove melts the squares alongside, and children cross only with the guide, who has to go back for each one. Type a name and the squares to step on. On the first bridge, `ada a1 b1 b2 c2 d2` is a mistake, and the game says why:

     west    a   b   c   d   east
       1 ## [3] (4) [3]  ~  ##
       2 ## [2] [3] [3] (4) ##
       (n) just stepped on   [n] bottleneck

                       weight  wear  stride
       Ada    across        2     1       1  guide
       Bruno  waiting       4     2       1

    Bottleneck at a1 and a2! It won't bear Bruno, and there's no way round. Also
    too weak: b2 and c1; c2.

`undo` takes a crossing back, `hint` suggests one, and `help` has the rules and the other commands.

## What's proved
These hold for any bridge and any party, whenever the program answers. It isn't proved that it always does, or how soon.

**Crossings**
- Until everyone is across, a crossing is accepted exactly when the rules allow it: every step is on the bridge, within the stride, and on ice that bears the weight at that moment. A child only goes with the guide, and only the guide goes back.
- A crossing removes exactly the stated amounts, from just the squares stepped on and those beside the stove. It moves nobody else, and the bridge keeps its length and width. A refused one changes nothing.

**Typed lines**
- Each line is answered as it was typed, until `quit`, `exit` or the end of the input.
- Unless a line's first word is `undo` or `restart`, it leaves no ice thicker on any bridge, and nothing changes between lines.
- A line changes no bridge but the open one: by one legal crossing, or by an undo, which puts back exactly the earlier position.
- A line that's read as a crossing is read as the travelers and the squares that it names. One that's read as `undo 3` or `bridge 2` takes back just that many crossings, or opens just that bridge, if there are that many.
- After `look`, or any line that changes something, the reply has the map and any warning, and is printed. The map shows each square's thickness in its own row and column. It has brackets only in a dead end, on just the squares that were found to blame, and of the rest it marks just those that the last crossing stepped on or melted.

**Warnings and hints**
- If no order and no routes get everyone across, there's a warning.
- A warning that's found by search, which says "Whatever the order and the routes", is true. Its squares would stop the party even if no other ice wore or melted, and that's no longer so if any one is left out.
- A crossing that a hint picks is legal, and leaves a way for everyone. A hint says to undo only in a dead end, and by the fewest crossings that get out of it.

## What's checked as it runs
The other warnings come from counting the ice that some squares can spare. Each is checked before it's shown, and a failed check would stop the program. It's proved that if the checks pass:
- No moves in any order get everyone across, even if no other ice wore or melted.
- At least one of those whom it catches has a way over the bridge, none of them has a way round the squares, and it takes every one of the squares to stop them all. If none has any route at all, that way is traced over thin ice too, or failing that over water, and none of the squares bears them. A place that's "also too weak" is judged as if the ones before it bore anyone.

## What's only tested
- That the checks above never fail, on thousands of random bridges of every size.
- That each of the nine bridges can be crossed, and that following the hints gets everyone over.
- That a well-formed line is understood, apart from a plain `undo` or `restart`.
- The words of warnings, hints and refusals, including the squares, names and numbers in them, and that no other words of a reply read like a warning. So are the greeting, the map's legend and the party's table.
- That the rules which the proofs use are the intended ones. A player who tries everything (src/model.tests) judges small bridges. test/random_play.py plays the built program on the real ones, and on past any warning. From what it prints, it checks the ice, the stated wear, the marks, undo, the hints, the names and numbers in warnings, and whether each endgame should have one.
