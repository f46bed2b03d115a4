// Its one crossing leads to a position that's too hard to judge.

pub const file: Str = embed "../../../test/bridges/mist.ice"

pub const after_cy = """
   west    a   b   c   d   e   f   g   h   i   j   east
     1 ##  ~   ~   4'  6'  5'  5'  6'  ~   ~   4' ##
     2 ## (7) (3) (3) (5) (3) (3) (6) (5) (7) (3) ##
     3 ##  4'  6'  4'  ~   8'  ~   8'  6'  5'  6' ##
     4 ##  6   8   7   6   ~   ~   8   9   7   9  ##
     5 ##  9   6   ~   ~   8   9   ~   9   8   6  ##
     6 ##  8   7   8   ~   8   5   5   9   5   9  ##
     (n) just stepped on   n' just melted

                    weight  wear  stride
     Ada  waiting        1     1       1  guide
     Bo   waiting        1     1       2
     Cy   across         5     2       3  has the stove
     Di   waiting        1     1       2
     Ed   waiting        2     1       1  child
          with Ada       3     1       1
     Flo  waiting        1     1       1  child
          with Ada       2     1       1
  """

pub const ed_stranded = """
   west    a   b   c   d   e   f   g   h   i   j   east
     1 ##  ~   ~   4   6   5   5   6   ~   ~   4  ##
     2 ## (6) (2) [2] (4) (2) (2) (5) (4) (6) (2) ##
     3 ##  4   6   4   ~   8   ~   8   6   5   6  ##
     4 ##  6   8   7   6   ~   ~   8   9   7   9  ##
     5 ##  9   6   ~   ~   8   9   ~   9   8   6  ##
     6 ##  8   7   8   ~   8   5   5   9   5   9  ##
     (n) just stepped on   [n] bottleneck

                    weight  wear  stride
     Ada  waiting        1     1       1  guide
     Bo   across         1     1       2
     Cy   across         5     2       3  has the stove
     Di   waiting        1     1       2
     Ed   waiting        2     1       1  child
          with Ada       3     1       1
     Flo  waiting        1     1       1  child
          with Ada       2     1       1

  Bottleneck at c2! It won't bear Ada with Ed, and there's no way round.
  Type undo to take a crossing back.
  """
