type Small = Int where 0 <= it < 3
type Quota = Int where 1 <= it < 5

fn all_visible(count: Size) -> List<Size> { List.filled_by(count, index => index) }

// Bit i of a participant's mask says whether they've seen statement i.
test "a queue suggests what a full search would" (
  starts: [(Tier, Small); 8],
  quotas: [Quota?; 8],
  seen_masks: List<u8>,
) {
  var plain = starts.map(((tier, rank)) => Priority { tier, rank })
  var queue = Queue.new(all_visible(8), plain, quotas.map(quota => quota.map(votes => Int(votes))))
  for seen in seen_masks {
    unseen = List.filled_by(8, index => index).filter(index => (seen >> index) & 1 == 0)
    if queue.suggest(index => unseen.has(index)) is some(chosen) {
      expect unseen.has(chosen) and unseen.all(other => plain[chosen] <= plain[other])
      plain[chosen].rank += 1
      if quotas[chosen] == plain[chosen].rank { plain[chosen].tier = 1 }
    } else {
      expect unseen.is_empty()
    }
  }
}

test "a statement only lacks votes if the missing ones can't leave it open" {
  rules = Rules { min_votes: 20 }

  // 17 of 20 is enough support, and 16 isn't.
  expect only_lacks_votes(Tally { agree: 17 }, false, rules)
  expect not only_lacks_votes(Tally { agree: 16 }, false, rules)

  // 7 of 20 rules it out, and 8 doesn't.
  expect only_lacks_votes(Tally { disagree: 10, pass: 3 }, false, rules)
  expect not only_lacks_votes(Tally { disagree: 10, pass: 2 }, false, rules)

  expect only_lacks_votes(Tally {}, true, rules)
  expect not only_lacks_votes(Tally {}, true, Rules { min_votes: Int.max_value() })
}

// Passing them one at a time would run far past the test's limit.
test "a statement that reaches its quota passes a long tie in one step" {
  count = 400_000
  quotas = List<Int?>.filled_by(count, index => if index % 2 == 0 { 1 } else { none })
  var queue =
    Queue.new(all_visible(count), List.filled(count, Priority { tier: 0, rank: 0 }), quotas)
  var sent = List.filled(count, 0)
  for _ in 0..count + count / 2 {
    sent[queue.suggest(_ => true) else panic("nothing has been seen")] += 1
  }

  expect sent == List.filled_by(count, index => 1 + index % 2)
}
