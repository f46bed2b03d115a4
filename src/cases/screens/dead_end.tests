// It ends where a search finds a bottleneck, one crossing before a position that's too hard.

pub const file: Str = embed "../../../test/bridges/dead_end.ice"

pub const loaded = """
   west    a   b   c   d   e   f   g   east
     1 ##  9   8   ~   8   7   9   9  ##
     2 ## (6) (3) (3) (7) (4) (5) (4) ##
     3 ##  6   9   ~   ~  [6] [7]  8  ##
     4 ##  6   8   8   7   8   7   4  ##
     5 ##  5   7   3   7   8   4   7  ##
     (n) just stepped on   [n] bottleneck

                    weight  wear  stride
     Ada  waiting        2     1       2  guide
     Bo   waiting        6     2       1  has the stove
     Cy   across         6     2       2
     Di   across         1     1       2
     Flo  waiting        5     2       1
     Gus  across         5     2       1
     Ed   waiting        1     1       2  child
          with Ada       3     1       2
  """

pub const after_ada = """
   west    a   b   c   d   e   f   g   east
     1 ##  9   8   ~   8   7   9   9  ##
     2 ##  6   3   3   7   4   5   4  ##
     3 ##  6   9   ~   ~  [6] [7]  8  ##
     4 ##  6   8   8   7   8   7   4  ##
     5 ##  5  (6) (2)  7  (7)  4  (6) ##
     (n) just stepped on   [n] bottleneck

                    weight  wear  stride
     Ada  across         2     1       2  guide
     Bo   waiting        6     2       1  has the stove
     Cy   across         6     2       2
     Di   across         1     1       2
     Flo  waiting        5     2       1
     Gus  across         5     2       1
     Ed   waiting        1     1       2  child
          with Ada       3     1       2
  """

pub const before_gus = """
   west    a   b   c   d   e   f   g   east
     1 ##  9   8   ~   8   7   9   9  ##
     2 ##  8   5   5   9   6   7   6  ##
     3 ##  6   9   ~   ~   6   7   8  ##
     4 ##  6   8   8   7   8   7   4  ##
     5 ##  5  (7)  3  (7)  8  (4)  7  ##
     (n) just stepped on

                    weight  wear  stride
     Ada  waiting        2     1       2  guide
     Bo   waiting        6     2       1  has the stove
     Cy   across         6     2       2
     Di   across         1     1       2
     Flo  waiting        5     2       1
     Gus  waiting        5     2       1
     Ed   waiting        1     1       2  child
          with Ada       3     1       2
  """
