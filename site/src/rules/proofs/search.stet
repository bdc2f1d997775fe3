// Proves that crossing off pictures gives the same answers as trying every order of moves.
part of search

// Whether the aim can be reached, whatever is done by a player who doesn't pursue it.
pub spec fn is_forced(game: Game, aim: Aim) -> Bool {
  decreases spaces_left(game)

  if game.is_over() { return aim.is_met_by(game.board.layout) }
  if aim.is_pursued_by(game.to_move) {
    any move: Move { game.after(move) is some(next) and is_forced(next, aim) }
  } else {
    every move: Move {
      if game.after(move) is some(next) { is_forced(next, aim) }
    }
  }
}

pub spec fn is_sure(game: Game, aim: Aim, move: Move) -> Bool {
  game.after(move) is some(next) and is_forced(next, aim) == aim.is_pursued_by(game.to_move)
}

// Whether a picture is full, has outlines that meet, and has every tile of this layout.
spec fn completes(picture: Layout, layout: Layout) -> Bool {
  picture.plate == layout.plate and picture.outlines_meet() and every space: Space {
    picture.tiles[space] is not none
      and (layout.tiles[space] is none or layout.tiles[space] == picture.tiles[space])
  }
}

spec fn Endings.list(self, picture: Layout, aim: Aim) -> Bool {
  if aim.is_met_by(picture) { @met.has(picture) } else { @missed.has(picture) }
}

spec fn Endings.cover(self, layout: Layout, aim: Aim) -> Bool {
  every picture: Layout {
    if completes(picture, layout) { @list(picture, aim) }
  }
}

// A picture's own tile is never refused on the way to it.
proof fn takes_the_pictures_tile(board: Board, picture: Layout, move: Move) {
  require completes(picture, board.layout)
  require board.layout.tiles[move.space] is none and has_tile(picture, move)
  claim board.misfit(move) is none and completes(picture, board.layout.after(move))

  after = board.layout.after(move)
  part_of_a_picture_meets(picture, after)
  prove every space: Space {
    if after.tiles[space] is none { after.has_a_tile_for(space) }
  } by {
    if picture.tiles[space] is some(tile) {
      pictures_tile_fits(picture, after, Move { space, tile })
    }
  }
}

proof fn part_of_a_picture_meets(picture: Layout, layout: Layout) {
  require completes(picture, layout)
  claim layout.outlines_meet()
}

proof fn pictures_tile_fits(picture: Layout, layout: Layout, move: Move) {
  require completes(picture, layout) and has_tile(picture, move)
  claim layout.fits(move.space, move.tile)
}

proof fn earlier_pictures_include_later(layout: Layout, move: Move) {
  require layout.tiles[move.space] is none
  claim every picture: Layout {
    if completes(picture, layout.after(move)) {
      completes(picture, layout) and has_tile(picture, move)
    }
  }
}

// If all the pictures agree, it doesn't matter how the game is played.
proof fn pictures_decide(game: Game, aim: Aim, is_met: Bool) {
  require every picture: Layout {
    if completes(picture, game.board.layout) { aim.is_met_by(picture) == is_met }
  }

  claim is_forced(game, aim) == is_met
  decreases spaces_left(game)

  if game.is_over() {
    // A full board is one of its own pictures.
    prove completes(game.board.layout, game.board.layout)
  } else {
    prove every move: Move {
      if game.after(move) is some(next) { is_forced(next, aim) == is_met }
    } by {
      if game.after(move) is some(next) { pictures_decide(next, aim, is_met) }
    }

    has_a_move(game)
  }
}

pub proof fn forcing_a_win_is_winning(game: Game, player: Player) {
  claim is_forced(game, :win(player)) == can_win(game, player)
  decreases spaces_left(game)

  prove every move: Move {
    if game.after(move) is some(next) { is_forced(next, :win(player)) == can_win(next, player) }
  } by {
    if game.after(move) is some(next) { forcing_a_win_is_winning(next, player) }
  }
}

pub proof fn no_upset_is_settled(game: Game, totals: Totals) {
  claim is_forced(game, :upset(totals)) != always_ends_with(game, totals)
  decreases spaces_left(game)

  prove every move: Move {
    if game.after(move) is some(next) {
      is_forced(next, :upset(totals)) != always_ends_with(next, totals)
    }
  } by {
    if game.after(move) is some(next) { no_upset_is_settled(next, totals) }
  }
}
