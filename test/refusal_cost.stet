// A question that has no answer has to be turned down promptly, so each of these is asked under
// limits on time and memory.

import grundy { HeapGame }
import tasks { Limits }

fn confirm_promptly(what: Str, is_right: concurrent fn() -> Bool) {
  limits = Limits { cpu: :total(10s), memory: 1 << 30 }
  if not tasks.isolated(limits: limits, is_right) { panic("wrong answer for {what}") }
}

fn ask_for_patterns() {
  game = HeapGame.subtraction([1, 1_000_000_000_000])
  for max_terms in [1_000_000_000, 1_000_000_000_000] {
    confirm_promptly("a pattern within {max_terms} terms", () => game.pattern(max_terms) is none)
  }
}

fn main() { ask_for_patterns() }
