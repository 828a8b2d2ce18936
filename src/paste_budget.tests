// Reads a pasted body of 10 characters, and returns how many its text could have.
fn longest_text(edit budget: Budget, searched_lines: Int = 0) -> Int {
  body = budget.open(BodySize { char_count: 10, searched_lines })
  var text = "é".repeat(2 * max_gained_chars)
  expect not budget.admit(edit text, :pasted)
  budget.close(body)
  text.char_count()
}

test "a message's bodies share the spare characters, and each has only its own besides" {
  var budget = Budget.new()
  unused = budget.open(BodySize { char_count: 500, searched_lines: 0 })
  budget.close(unused)
  expect longest_text(edit budget) == 65_536 + 10
  expect longest_text(edit budget) == 10
}

test "past the limit on lines a body gets only what's spare, until the next text that was sent" {
  var budget = Budget.new(), sent = "Pay"
  expect longest_text(edit budget, searched_lines: 8_388_609) == 65_536
  expect longest_text(edit budget) == 0
  expect budget.admit(edit sent, :sent) and sent == "Pay"
  expect longest_text(edit budget, searched_lines: 8_388_608) == 10
}

test "a flowed text's lines count only if it holds pasted bodies" {
  var budget = Budget.new()
  (holds_bodies, longest) = each((false, 65_536 + 10), (true, 65_536))
  budget.count_joined_lines(8_388_609, holds_bodies)
  expect longest_text(edit budget) == longest
}
