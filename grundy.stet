// Solves games that fall apart into independent pieces, where both players have the same moves and
// the last to move wins.

pub module

import ./src/solver
import ./src/values

// A Sprague-Grundy number.
pub type Value = values.Value

// Solves any game, given a function that lists the pieces that each move leaves behind.
pub type Solver<Piece> = solver.Solver<Piece>

// `:first` is the player whose turn it is, and `:second` is the other.
pub type Player = solver.Player

// Which piece to play in, and what that leaves.
pub type Move<Piece> = solver.Move<Piece>

// How a solver refuses a game that can repeat a position.
pub type Repeats<Piece> = solver.Repeats<Piece>
