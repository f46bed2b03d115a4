// A game that begins with another's crossings has no thicker ice, however its names are spelled.
part of game

proof fn same_crossings_wear_alike(later: Game, earlier: Game, made: Size) {
  require later.bridge.start.has_same_ice_and_party(earlier.bridge.start),
    extends_crossings(later, earlier)
  require made <= earlier.turns.size
  claim is_no_thicker(later.position_after(made).ice, earlier.position_after(made).ice)
  claim weighs_the_same(later.position_after(made).party, earlier.position_after(made).party)

  if made > 0 { same_crossings_wear_alike(later, earlier, made - 1) }
}

proof fn only_thins(game: Game, made: Size) {
  require made <= game.turns.size
  claim is_no_thicker(game.position.ice, game.position_after(made).ice)
  decreases game.turns.size - made

  if made < game.turns.size { only_thins(game, made + 1) }
}
