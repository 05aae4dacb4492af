// One rule for each count, or for each digit of an octal code, allows just the moves that the
// caller wrote.

import ../heap_game { Rule }
import ../spec/written_rules { are_octal, are_subtraction, digit_for, stands_for }

pub proof fn one_rule_per_count(rules: [Rule], counts: [Int]) {
  require every rule in rules { counts.has(rule.count) and stands_for(rule, 3) }
  require every count in counts {
    any rule in rules { rule.count == count }
  }

  claim are_subtraction(rules, counts)
}

pub proof fn one_rule_per_digit(rules: [Rule], code: [u8]) {
  require every rule in rules { stands_for(rule, digit_for(code, rule.count)) }
  require every count in 0..code.size {
    digit_for(code, count) == 0 or any rule in rules { rule.count == count }
  }

  claim are_octal(rules, code)
}
