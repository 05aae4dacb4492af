// What it means to win, with no mention of values.

import ../solver { Player }
import ./known_values { replaced }

// Whatever the other player does, this one can make the game end with that one unable to move.
pub spec fn can_win<Piece: Key + Copy>(
  moves_of: fn(Piece) -> List<List<Piece>>,
  pieces: [Piece],
  player: Player,
) -> Bool {
  opaque

  any limit: Turns { can_win_within(moves_of, pieces, player, limit.count) }
}

// Unlike an Int in an `any`, this can be larger than 64 bits.
pub spec data Turns { count: Int }

// The first player needs one good move, and the second needs an answer to each. They swap places
// after a move.
pub spec fn can_win_within<Piece: Key + Copy>(
  moves_of: fn(Piece) -> List<List<Piece>>,
  pieces: [Piece],
  player: Player,
  turns: Int,
) -> Bool {
  decreases max(turns, 0)

  match player {
    :first => any at, piece in pieces {
      any leaves in moves_of(piece) {
        turns > 0 and can_win_within(moves_of, replaced(pieces, at, leaves), :second, turns - 1)
      }
    }
    :second => every at, piece in pieces {
      every leaves in moves_of(piece) {
        turns > 0 and can_win_within(moves_of, replaced(pieces, at, leaves), :first, turns - 1)
      }
    }
  }
}
