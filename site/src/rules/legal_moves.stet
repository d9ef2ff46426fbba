// Lists the moves that the rules allow, for the computer to weigh.
import ./cloth { Cloth, Tool }
import ./game { Game, Move }
import ./grid
import ./motifs { Motif }

// Every move that the player may make. Two may have the same effect.
pub fn legal_moves(game: Game) -> List<Move> {
  claim every move: Move { result.has(move) == (game.refusal_of(:press(move)) is none) }

  if game.phase() is not :working(_) { return [] }
  var moves = List<Move>()
  for at, motif in Motif.all {
    invariant every move: Move {
      moves.has(move)
        == (Int(move.motif) < at and game.has_stamp(move.motif) and changes(move, game.cloth))
    }

    if game.has_stamp(motif) { moves.append(moves_with(motif, game.cloth)) }
  }

  moves
}

// Every way of pressing one stamp that would change the cloth.
fn moves_with(motif: Motif, cloth: Cloth) -> List<Move> {
  claim every move: Move {
    result.has(move) == (move.motif == motif and changes(move, cloth))
  }

  var moves = List<Move>()
  for turns in 0..4 {
    for spot in 0..grid.patch_count {
      invariant lists_up_to(moves, motif, cloth, turns, spot)

      under = motif.footprint(turns, spot)
      for tool in Tool.all {
        if under.any(at => cloth[at].takes(tool)) { moves.push(Move { tool, motif, turns, spot }) }
      }
    }
  }

  moves
}

spec fn changes(move: Move, cloth: Cloth) -> Bool {
  any spot in move.footprint() { cloth[spot].takes(move.tool) }
}

spec fn lists_up_to(moves: [Move], motif: Motif, cloth: Cloth, turns: Int, spot: Int) -> Bool {
  every move: Move {
    is_tried = move.turns < turns or (move.turns == turns and move.spot < spot)
    moves.has(move) == (move.motif == motif and is_tried and changes(move, cloth))
  }
}
