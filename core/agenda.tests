import ./board { board_of }
import ./keys { span }
import ./routing
import ./votes { Tally }

// One group, which has passed on each statement this many times.
fn board_with(passes: [u32]) -> Board {
  board_of(passes.size, 1, (statement, _) => Tally { pass: passes[statement] })
}

fn words_with(seen: [Int]) -> List<Tile> {
  var words = List<Tile>()
  for statement in seen {
    words.grow_to(statement / lanes + 1, [0; lanes])
    words[statement / lanes][statement % lanes] = 1
  }

  words
}

test "the fewest votes come first, and then the oldest, on each side of a span's edge" {
  var passes = List.filled(2 * span + 1, u32(30))
  for statement in [3, span - 1, span, 2 * span] { passes[statement] = 20 }
  passes[span + 1] = 19

  (agenda, group) = (Agenda.new(board_with(passes), Rules {}), each(0, none))
  order = [span + 1, 3, span - 1, span, 2 * span, 0]
  for shown, statement in order {
    expect agenda.most_useful(group, words_with(order[..shown]), 1) == statement
  }
}

test "a division's place counts the sharper ones, and older ties, on each side of a span's edge" {
  order = [span + 1, 3, 5, span - 1, span, 2 * span, 4]
  board = board_of(2 * span + 1, 2, (statement, group) => {
    votes: u32 = if statement == span + 1 { 40 } else if statement == 4 { 20 } else { 30 }
    if group == 1 and order.has(statement) {
      Tally { disagree: votes }
    } else {
      Tally { agree: votes }
    }
  })

  opening_statements = each(0..=order.size + 1)
  agenda = Agenda.new(board, Rules { opening_statements })
  for shown in 0..=order.size {
    expect agenda.first_leading(words_with(order[..shown]), 1)
      == order.first_items(opening_statements).get(shown)
  }
}

test "a rank that's too large for a key is left to the full search" {
  board = board_with([u32.max_value(), large_rank + 1, large_rank, large_rank - 1])
  (agenda, group) = (Agenda.new(board, Rules {}), each(0, none))
  expect agenda.most_useful(group, [], 1) == 3
  expect agenda.most_useful(group, words_with([3]), 1) is none
  expect routing.most_useful(board, group, Rules {}, statement => statement != 3) == 2
}

test "the spare lanes of a tile are never chosen" {
  expect Agenda.new(board_with([5, 5]), Rules {}).most_useful(0, words_with([0, 1]), 1) is none
}
