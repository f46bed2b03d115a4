// The answer to `help`. It's written out, so that a change to the program's own copy is noticed.

pub const text = """
  Get the whole party from the west bank to the east.

  - A number is the thickness of the ice, and ~ is open water.
  - Nobody can step on ice that's thinner than their weight.
  - Each step wears away 1, or 2 at a weight of 4 or more.
  - A stride of 1 reaches the four squares next to you. A stride of 2 reaches
    two such moves away, so it can go diagonally or clear a gap, and so on.
    The banks are firm, and lie just past the first and last columns.
  - At each step, the stove melts 1 from the squares just above and below it.
  - A child crosses only with the guide, one at a time. Their weights add up,
    and they go at the shorter stride. Only the guide can go back.

  ada a1 b1 b2 ...        cross, stepping on these squares from bank to bank
  ada with pip a1 b1 ...  cross with a child
  ada e2 d2 c2 ...        go back, if Ada is across
  undo, undo 3, restart   take back one crossing, three, or all of them
  hint                    suggest a crossing, or say how far back to undo
  look                    show the ice again
  bridges                 list the bridges
  next, bridge 2          go to another, leaving this one as it is
  load FILE               open the bridge in a file, in place of the first one
                          with the same starting ice and party whose crossings
                          the file begins with, or else as a new one
  save FILE               write this bridge and its crossings to a new file,
                          or over one with the same starting ice and party,
                          unless it holds this game, played further
  help, quit

  A bridge file has these lines, in any order:

  title Thin Channel      up to 79 characters
  story Who goes first?   the same, and it may be left out
  guide Ada 2 1           a name, a weight (1 to 9) and a stride (1 to 3)
  walker Mo 3 1 stove     up to eight travelers in all, and one stove
  child Pip 1 1           names have 1 to 12 letters, and aren't commands
  ice 4 5 3 ~             1 to 6 equal rows of 1 to 10 squares,
  ice 5 6 6 5             as they were before any crossing
  cross mo a2 b2 c2 d2    each crossing so far, as you'd type it

  A file is at most 64 KB, and loads only if its party can get across from the
  start. A few bridges are too hard to judge in time, and those don't load. If
  a later position is too hard, I'll say that I can't tell, and you can play on.

  Once I've warned, I keep warning. Once a hint has suggested a crossing, the
  hints get everyone over. That lasts while the crossings that led there stand,
  but a load starts afresh. If a hint hasn't found how far to undo, it says so.
  """
