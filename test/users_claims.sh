#!/bin/sh
# A project that imports the package proves the solver's lemmas again for its own game. That can
# reach the prover's limit even when the package's own proofs pass, so this makes a few of them.
set -eu

package=$PWD
projects=$(mktemp -d)
trap 'rm -rf "$projects"' EXIT

# Takes the project's name, its type of piece, and the body of its function that lists the moves.
prove_for_game() {
  stet new "$projects/$1" tool empty
  cd "$projects/$1"
  stet add "$package" games/grundy
  cat > src/main.stet <<END
import games/grundy { Solver }

fn moves_of(piece: $2) -> List<List<$2>> {
  $3
}

fn moves_are_in_the_position(pieces: [$2]) -> Bool {
  claim result

  var solver = Solver<$2>.new(moves_of)
  moves = solver.winning_moves(pieces) catch _ { return true }
  moves.all(move => move.at < pieces.size)
}

fn main() { Console.print("{moves_are_in_the_position([])}") }
END
  stet prove
}

prove_for_game take_one Int 'if piece <= 0 { [] } else { [[piece - 1]] }'
prove_for_game take_one_or_two Int \
  'if piece <= 0 { [] } else if piece == 1 { [[0]] } else { [[piece - 1], [piece - 2]] }'
prove_for_game shrink_a_side '(Int, Int)' '(a, b) = piece
  if a <= 0 or b <= 0 { [] } else { [[(a - 1, b)], [(a, b - 1)]] }'
