// Its last crossing is a mistake, and the way across from before that is hard to find.

pub const file: Str = embed "../../../test/bridges/long_way.ice"

pub const after_mistake = """
   west    a   b   c   d   e   f   g   h   i   east
     1 ##  4   4   6   6   7   9   8  [4] [4] ##
     2 ##  4   5   4   7   8   ~   ~   ~   6  ##
     3 ##  8   4   7   5   4   4   5   8   ~  ##
     4 ## (3) (6) (3) (7) (3) (6) (6) [4] (2) ##
     5 ##  9   7   ~   3   3   8  [3] [5]  5  ##
     (n) just stepped on   [n] bottleneck

                    weight  wear  stride
     Ada  waiting        2     1       1  guide
     Bo   waiting        4     2       1
     Cy   waiting        3     1       1
     Di   across         5     2       2
     Ed   waiting        1     1       1  child
          with Ada       3     1       1
     Flo  waiting        2     1       2  child, has the stove
          with Ada       4     2       1
     Gus  across         1     1       2  child
          with Ada       3     1       1

  Bottleneck at g5, h1 and h4! There's no way round it for Bo, Cy, Ada with Ed
  and Ada with Flo. They would wear away 6, and it can spare only 5 before it's
  too thin for them. Also too weak: h5 and i1.
  Type undo to take a crossing back.
  """

pub const before_mistake = """
   west    a   b   c   d   e   f   g   h   i   east
     1 ##  4   4   6   6   7   9   8   4   4  ##
     2 ##  4  (5) (4)  7   8   ~   ~   ~   6  ##
     3 ##  8   4   7  (5)  4  (4)  5   8   ~  ##
     4 ##  4   7   4   8   4   7  (7)  5  (3) ##
     5 ##  9   7   ~   3   3   8   3   5   5  ##
     (n) just stepped on

                    weight  wear  stride
     Ada  across         2     1       1  guide
     Bo   waiting        4     2       1
     Cy   waiting        3     1       1
     Di   across         5     2       2
     Ed   waiting        1     1       1  child
          with Ada       3     1       1
     Flo  waiting        2     1       2  child, has the stove
          with Ada       4     2       1
     Gus  across         1     1       2  child
          with Ada       3     1       1
  """

pub const after_cy = """
   west    a   b   c   d   e   f   g   h   i   east
     1 ##  4   4   6   6   7   9   8   4   4  ##
     2 ##  4   5   4   7   8   ~   ~   ~   6  ##
     3 ##  8   4   7   5   4   4   5   8   ~  ##
     4 ## (3) (6) (3) (7)  4  (6) (6) (4) (2) ##
     5 ##  9   7   ~  (2) (2) (7)  3   5   5  ##
     (n) just stepped on

                    weight  wear  stride
     Ada  across         2     1       1  guide
     Bo   waiting        4     2       1
     Cy   across         3     1       1
     Di   across         5     2       2
     Ed   waiting        1     1       1  child
          with Ada       3     1       1
     Flo  waiting        2     1       2  child, has the stove
          with Ada       4     2       1
     Gus  across         1     1       2  child
          with Ada       3     1       1
  """
