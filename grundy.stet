// Solves games that fall apart into independent pieces, where both players have the same moves and
// the last to move wins.

pub module

import ./src/game_heap
import ./src/heap_game
import ./src/heap_position
import ./src/pattern
import ./src/solver
import ./src/values

// A Sprague-Grundy number.
pub type Value = values.Value

// Solves any game, given a function that lists the pieces that each move leaves behind.
pub type Solver<Piece> = solver.Solver<Piece>

// `:first` is the player whose turn it is, and `:second` is the other.
pub type Player = solver.Player

// Which piece to play in, and what that leaves.
pub type Move<Piece> = solver.Move<Piece>

// How a solver refuses a game that can repeat a position.
pub type Repeats<Piece> = solver.Repeats<Piece>

// A heap game with limited takes, such as a subtraction game or Kayles.
pub type HeapGame = heap_game.HeapGame

// The number of counters in a heap, which is any Int that isn't negative.
pub type HeapSize = heap_game.HeapSize

// Why a heap game's rules were refused.
pub type InvalidRules = heap_game.InvalidRules

// The proven repeating pattern of a heap game's values.
pub type Pattern = pattern.Pattern

// A heap of any size, in a game whose pattern has been proven.
pub type GameHeap = game_heap.GameHeap

// Heaps that are played side by side, from their patterns. Their games may differ.
pub type HeapPosition = heap_position.HeapPosition

// Which heap to play in, how many counters to take, and what that leaves.
pub type HeapMove = heap_position.HeapMove

// How many moves to skip or to return. Any Int that isn't negative is one.
pub type MoveCount = heap_position.MoveCount

// Why a position of heaps refused a move.
pub type IllegalMove = heap_position.IllegalMove

// How a position of heaps says that its count of winning moves doesn't fit in an Int.
pub type TooManyMoves = heap_position.TooManyMoves
