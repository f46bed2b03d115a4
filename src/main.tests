import sim
import tasks
import server/scenarios { becomes_true, check_concurrent, run_command, start_command }
import server/scenarios { CommandResult, read_file, write_file }
import ./helpers { long_way, thin_channel }

test "it plays until quit or the end of the input" with scenarios {
  scenarios.run(main, autostart: false, () => {
    won = run_command("", input: "bruno a1 b1 b2 c2 d2\r\nada a2 b2 c2 d2")
    expect won.exit_code == 0 and won.stdout.contains("Everyone is across")

    left = run_command("", input: "quit\nlook\n")
    expect left.exit_code == 0 and left.stdout.ends_with("Safe travels.\n\n")
    expect run_command("--nonsense").exit_code == 2
  })
}

test "it answers each line as it's typed" with scenarios {
  scenarios.run(main, autostart: false, () => {
    process = start_command("", has_terminal: true)
    process.type_text("undo\n")
    expect becomes_true(1s, () => process.terminal_output().contains("nothing to undo"))
    process.type_text("quit\n")
    expect process.wait_for_exit(1s) == 0
  })
}

test "of two runs that save different bridges to one file, only one does" with scenarios {
  scenarios.run(main, autostart: false, () => {
    check_concurrent("", "", first_input: "save a.ice", second_input: "next\nsave a.ice")
  })
}

test "of two runs that save one game, the one that got further has the last word" with scenarios {
  scenarios.run(main, autostart: false, () => {
    sim.set_max_delay(20ms)  // A run that's kept waiting for two seconds gives up its save.
    inputs = ["save a.ice", "bruno a1 b1 b2 c2 d2\nsave a.ice"]
    _ = simulate(only: [], () => tasks.map(inputs, input => run_command("", input: input)))
    expect read_file("a.ice") is some(saved) and saved.ends_with("cross bruno a1 b1 b2 c2 d2\n")
  })
}

const opening = """
  WHAT THE ICE WILL BEAR
  Get everyone to the east bank. Nobody can step on ice thinner than their weight.
  Type a name and the squares to step on, as in: ada a1 b1 b2 ...
  Type help for the rules and the other commands.

  Bridge 1 of 9: First Ice
  Every crosser thins the way for the next. Who should go first?

   west    a   b   c   d   east
     1 ##  4   5   3   ~  ##
     2 ##  2   4   4   5  ##

                     weight  wear  stride
     Ada    waiting       2     1       1  guide
     Bruno  waiting       4     2       1
  """

// Checks all that a run prints after its opening screen.
fn expect_run(input: Str, replies: Str) {
  expect run_command("", input: input)
    == CommandResult { exit_code: 0, stdout: "{opening}\n\n{replies}\n\n" }
}

test "a hint undoes one crossing, though the way across from there is hard to find" with scenarios {
  scenarios.run(main, autostart: false, () => {
    write_file("long.ice", long_way)
    expect_run(
      "load long.ice\nhint\nundo 1\n",
      """
        Bridge 10 of 10: Long Way

         west    a   b   c   d   e   f   g   h   i   east
           1 ##  4   4   6   6   7   9   8  [4] [4] ##
           2 ##  4   5   4   7   8   ~   ~   ~   6  ##
           3 ##  8   4   7   5   4   4   5   8   ~  ##
           4 ## (3) (6) (3) (7) (3) (6) (6) [4] (2) ##
           5 ##  9   7   ~   3   3   8  [3] [5]  5  ##
           (n) just stepped on   [n] bottleneck

                          weight  wear  stride
           Ada  waiting        2     1       1  guide
           Bo   waiting        4     2       1
           Cy   waiting        3     1       1
           Di   across         5     2       2
           Ed   waiting        1     1       1  child
                with Ada       3     1       1
           Flo  waiting        2     1       2  child, has the stove
                with Ada       4     2       1
           Gus  across         1     1       2  child
                with Ada       3     1       1

        Bottleneck at g5, h1 and h4! There's no way round it for Bo, Cy, Ada with Ed
        and Ada with Flo. They would wear away 6, and it can spare only 5 before it's
        too thin for them. Also too weak: h5 and i1.
        Type undo to take a crossing back.

        They can't all get across from here. Try: undo 1

        Took back 1 crossing.

         west    a   b   c   d   e   f   g   h   i   east
           1 ##  4   4   6   6   7   9   8   4   4  ##
           2 ##  4  (5) (4)  7   8   ~   ~   ~   6  ##
           3 ##  8   4   7  (5)  4  (4)  5   8   ~  ##
           4 ##  4   7   4   8   4   7  (7)  5  (3) ##
           5 ##  9   7   ~   3   3   8   3   5   5  ##
           (n) just stepped on

                          weight  wear  stride
           Ada  across         2     1       1  guide
           Bo   waiting        4     2       1
           Cy   waiting        3     1       1
           Di   across         5     2       2
           Ed   waiting        1     1       1  child
                with Ada       3     1       1
           Flo  waiting        2     1       2  child, has the stove
                with Ada       4     2       1
           Gus  across         1     1       2  child
                with Ada       3     1       1
        """,
    )
  })
}

test "a warning is kept where the next position is too hard to judge" with scenarios {
  set_time_limit(120s)
  scenarios.run(main, autostart: false, () => {
    write_file(
      "dead.ice",
      """
        title Dead End
        guide Ada 2 2
        walker Bo 6 1 stove
        walker Cy 6 2
        walker Di 1 2
        child Ed 1 2
        walker Flo 5 1
        walker Gus 5 1
        ice 9 8 ~ 8 7 9 9
        ice 8 5 5 9 6 7 6
        ice 6 9 ~ ~ 6 7 8
        ice 6 8 8 8 9 7 5
        ice 6 9 5 9 8 6 7
        cross di a5 c5 c5 d4 e4 g4
        cross cy b5 d5 f5
        cross gus a2 b2 c2 d2 e2 f2 g2

        """,
    )
    expect_run(
      "load dead.ice\nada b5 c5 e5 g5\nhint\nundo 2\n",
      """
        Bridge 10 of 10: Dead End

         west    a   b   c   d   e   f   g   east
           1 ##  9   8   ~   8   7   9   9  ##
           2 ## (6) (3) (3) (7) (4) (5) (4) ##
           3 ##  6   9   ~   ~  [6] [7]  8  ##
           4 ##  6   8   8   7   8   7   4  ##
           5 ##  5   7   3   7   8   4   7  ##
           (n) just stepped on   [n] bottleneck

                          weight  wear  stride
           Ada  waiting        2     1       2  guide
           Bo   waiting        6     2       1  has the stove
           Cy   across         6     2       2
           Di   across         1     1       2
           Flo  waiting        5     2       1
           Gus  across         5     2       1
           Ed   waiting        1     1       2  child
                with Ada       3     1       2

        Bottleneck at e3 and f3! Whatever the order and the routes, the ice there gives
        out before everyone is past.
        Type undo to take a crossing back.

        Ada crosses.

         west    a   b   c   d   e   f   g   east
           1 ##  9   8   ~   8   7   9   9  ##
           2 ##  6   3   3   7   4   5   4  ##
           3 ##  6   9   ~   ~  [6] [7]  8  ##
           4 ##  6   8   8   7   8   7   4  ##
           5 ##  5  (6) (2)  7  (7)  4  (6) ##
           (n) just stepped on   [n] bottleneck

                          weight  wear  stride
           Ada  across         2     1       2  guide
           Bo   waiting        6     2       1  has the stove
           Cy   across         6     2       2
           Di   across         1     1       2
           Flo  waiting        5     2       1
           Gus  across         5     2       1
           Ed   waiting        1     1       2  child
                with Ada       3     1       2

        Bottleneck at e3 and f3! Whatever the order and the routes, the ice there gives
        out before everyone is past.
        Type undo to take a crossing back.

        They can't all get across from here. Try: undo 2

        Took back 2 crossings.

         west    a   b   c   d   e   f   g   east
           1 ##  9   8   ~   8   7   9   9  ##
           2 ##  8   5   5   9   6   7   6  ##
           3 ##  6   9   ~   ~   6   7   8  ##
           4 ##  6   8   8   7   8   7   4  ##
           5 ##  5  (7)  3  (7)  8  (4)  7  ##
           (n) just stepped on

                          weight  wear  stride
           Ada  waiting        2     1       2  guide
           Bo   waiting        6     2       1  has the stove
           Cy   across         6     2       2
           Di   across         1     1       2
           Flo  waiting        5     2       1
           Gus  waiting        5     2       1
           Ed   waiting        1     1       2  child
                with Ada       3     1       2
        """,
    )
  })
}

test "the crossing that a hint suggested leaves no doubt" with scenarios {
  set_time_limit(120s)
  scenarios.run(main, autostart: false, () => {
    write_file("long.ice", long_way)
    expect_run(
      "load long.ice\nundo\nhint\ncy a4 b4 c4 d4 d5 e5 f5 f4 g4 h4 i4\n",
      """
        Bridge 10 of 10: Long Way

         west    a   b   c   d   e   f   g   h   i   east
           1 ##  4   4   6   6   7   9   8  [4] [4] ##
           2 ##  4   5   4   7   8   ~   ~   ~   6  ##
           3 ##  8   4   7   5   4   4   5   8   ~  ##
           4 ## (3) (6) (3) (7) (3) (6) (6) [4] (2) ##
           5 ##  9   7   ~   3   3   8  [3] [5]  5  ##
           (n) just stepped on   [n] bottleneck

                          weight  wear  stride
           Ada  waiting        2     1       1  guide
           Bo   waiting        4     2       1
           Cy   waiting        3     1       1
           Di   across         5     2       2
           Ed   waiting        1     1       1  child
                with Ada       3     1       1
           Flo  waiting        2     1       2  child, has the stove
                with Ada       4     2       1
           Gus  across         1     1       2  child
                with Ada       3     1       1

        Bottleneck at g5, h1 and h4! There's no way round it for Bo, Cy, Ada with Ed
        and Ada with Flo. They would wear away 6, and it can spare only 5 before it's
        too thin for them. Also too weak: h5 and i1.
        Type undo to take a crossing back.

        Took back 1 crossing.

         west    a   b   c   d   e   f   g   h   i   east
           1 ##  4   4   6   6   7   9   8   4   4  ##
           2 ##  4  (5) (4)  7   8   ~   ~   ~   6  ##
           3 ##  8   4   7  (5)  4  (4)  5   8   ~  ##
           4 ##  4   7   4   8   4   7  (7)  5  (3) ##
           5 ##  9   7   ~   3   3   8   3   5   5  ##
           (n) just stepped on

                          weight  wear  stride
           Ada  across         2     1       1  guide
           Bo   waiting        4     2       1
           Cy   waiting        3     1       1
           Di   across         5     2       2
           Ed   waiting        1     1       1  child
                with Ada       3     1       1
           Flo  waiting        2     1       2  child, has the stove
                with Ada       4     2       1
           Gus  across         1     1       2  child
                with Ada       3     1       1

        Try: cy a4 b4 c4 d4 d5 e5 f5 f4 g4 h4 i4

        Cy crosses.

         west    a   b   c   d   e   f   g   h   i   east
           1 ##  4   4   6   6   7   9   8   4   4  ##
           2 ##  4   5   4   7   8   ~   ~   ~   6  ##
           3 ##  8   4   7   5   4   4   5   8   ~  ##
           4 ## (3) (6) (3) (7)  4  (6) (6) (4) (2) ##
           5 ##  9   7   ~  (2) (2) (7)  3   5   5  ##
           (n) just stepped on

                          weight  wear  stride
           Ada  across         2     1       1  guide
           Bo   waiting        4     2       1
           Cy   across         3     1       1
           Di   across         5     2       2
           Ed   waiting        1     1       1  child
                with Ada       3     1       1
           Flo  waiting        2     1       2  child, has the stove
                with Ada       4     2       1
           Gus  across         1     1       2  child
                with Ada       3     1       1
        """,
    )
  })
}

test "a hint that stops short says so" with scenarios {
  set_time_limit(120s)
  scenarios.run(main, autostart: false, () => {
    write_file(
      "haze.ice",
      """
        title Haze
        guide Ada 1 3
        child Bo 2 2
        child Co 1 3
        walker Do 2 1
        walker Eo 5 1 stove
        child Fo 3 1
        walker Go 4 1
        walker Ho 3 1
        ice 4 6 6 9 4 8 8 7 8
        ice 7 7 7 7 ~ 5 5 8 4
        ice ~ 9 2 7 9 9 8 ~ 9
        ice 6 6 8 9 9 5 9 5 4
        ice 7 5 7 9 4 7 ~ 5 7
        ice 9 4 5 4 6 6 5 9 5
        cross ada c5 e4 g4
        cross ada g4 d4 c6
        cross ada c6 e6 h6
        cross ada g6 d6 c6
        cross ada c6 d6 g6
        cross ada g6 d6 c6
        cross ada b5 d6 g6
        cross ada g6 e6 b6
        cross ada b6 e6 h6
        cross ada h6 e6 b6
        cross ada b6 e6 h6
        cross ada g4 d4 c3
        cross ada c3 e4 g3
        cross ada h6 e6 c5
        cross ada c5 f5 h4
        cross ada g1 d1 b1
        cross ada c4 e5 h5
        cross ada h5 e5 b5
        cross ada b5 e5 h5
        cross ada h5 e5 b5
        cross ada c4 f4 h5
        cross ada g4 d4 b5
        cross ada a4 d4 g4
        cross ada h6 f5 c5
        cross ada c5 f5 h6
        cross ada h6 f5 c5
        cross ada c5 f5 h6
        cross ada i4 f4 c4
        cross ada c4 f4 i4
        cross ada i4 f4 c4
        cross ada c4 f4 i4
        cross ada h4 e4 c4
        cross ada c4 e4 h4
        cross ada h4 e4 b4
        cross ada b4 e4 h4
        cross ada g4 e4 b4
        cross ada b4 e4 g4
        cross ada g4 e4 b4
        cross ada b4 d4 g4
        cross ada g1 e1 b1

        """,
    )
    expect_run(
      "load haze.ice\nhint\n",
      """
        Bridge 10 of 10: Haze

         west    a   b   c   d   e   f   g   h   i   east
           1 ##  4  (4)  6   8  (3)  8  (6)  7   8  ##
           2 ##  7   7   7  [7]  ~  [5] [5]  8   4  ##
           3 ##  ~   9   ~  [7]  9   9   7   ~   9  ##
           4 ##  5   ~   ~   4   ~   ~   ~   ~   ~  ##
           5 ##  7   ~   ~   9   ~   2   ~   ~   7  ##
           6 ##  9   ~   ~   ~   ~   6   ~   ~   5  ##
           (n) just stepped on   [n] bottleneck

                          weight  wear  stride
           Ada  waiting        1     1       3  guide
           Do   waiting        2     1       1
           Eo   waiting        5     2       1  has the stove
           Go   waiting        4     2       1
           Ho   waiting        3     1       1
           Bo   waiting        2     1       2  child
                with Ada       3     1       2
           Co   waiting        1     1       3  child
                with Ada       2     1       3
           Fo   waiting        3     1       1  child
                with Ada       4     2       1

        Bottleneck at d2! There's no way round it for Eo, Go and Ada with Fo. They
        would wear away 6, and it can spare only 4 before it's too thin for them. Also
        too weak: d3; f2 and g2.
        Type undo to take a crossing back.

        They can't all get across from here. Try: undo 17
        You may have to undo more than that, or restart.
        """,
    )
  })
}
