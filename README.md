# What the Ice Will Bear

A route puzzle for the terminal. Get a whole party over a melting ice bridge, where every crosser thins the way for those who follow. There are nine bridges.

    stet build
    tmp/main

Each square shows its thickness, and `~` is open water. Nobody can step on ice thinner than their weight. Each step wears some away, the stove melts the squares alongside, and children cross only with the guide, who has to go back for each one. Type a name and the squares to step on. On the first bridge, `ada a1 b1 b2 c2 d2` is a mistake, and the game says why:

     west    a   b   c   d   east
       1 ## [3] (4) [3]  ~  ##
       2 ## [2] [3] [3] (4) ##
       (n) just stepped on   [n] bottleneck

                       weight  wear  stride
       Ada    across        2     1       1  guide
       Bruno  waiting       4     2       1

    Bottleneck at a1 and a2! It won't bear Bruno, and there's no way round. Also
    too weak: b2 and c1; c2.

`undo` takes a crossing back, `hint` suggests one, and `help` has the rules and the other commands.

## What's proved
- Until everyone is across, a crossing is accepted exactly when the rules allow it: every step is within the stride, on ice that bears the weight at that moment. A child only goes with the guide, and only the guide goes back.
- A crossing removes exactly the stated amounts, from just the squares stepped on and those beside the stove, and moves nobody else. A refused one changes nothing.
- No command but undo (which `restart` also is) makes ice thicker on any bridge, and undo puts back exactly the earlier position.
- A plan that the solver finds is legal and gets everyone across.

## What's checked as it runs
Most warnings come from counting the ice that some squares can spare, and name the travelers who are stopped. Each is checked before it's shown, and it's proved that if the check passes, no moves in any order get everyone across. A failed check would stop the program.

## What's only tested
- The warnings that say "Whatever the order and the routes" come from a search of every order and route. That these are true, that no dead end goes without a warning, and that a warning names the right squares are tested on small bridges against a player who tries everything (src/model.tests). test/random_play.py also judges endgames on the real bridges.
- A hint is the first move of the solver's plan, and following the hints crosses every bridge.
- Reading commands, drawing the map and wording the messages.
