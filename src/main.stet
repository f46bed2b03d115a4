// What the Ice Will Bear: a route puzzle that reads and prints whole lines.
import ./bridges { bridges }
import ./game { Game }
import ./view

fn main() {
  game = Game(bridges[0].start)
  for line in view.map(game) + view.roster(game.position.party) { Console.print(line) }
}
