import random

const odds = Odds { busy_below: 9830, connections: 1 << 24 }

test "a block has the draws that one generator makes, and leaves it in the same state" {
  var fast = random.new(each(0, 1, -7)), slow = copy fast, draws = List<Draw>.filled(block_size, 0)
  for _ in 0..2 {
    odds.fill(edit draws, edit fast)
    expect draws == List.filled_by(block_size, _ => odds.draw(slow.next()))
  }

  expect fast.next() == slow.next()
}
