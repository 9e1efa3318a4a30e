type Small = Int where 0 <= it < 3

// Bit i of a participant's mask says whether they've seen statement i.
test "a queue suggests what a full search would" (
  starts: [(Tier, Small); 8],
  seen_masks: List<u8>,
) {
  var plain = starts.map(((tier, rank)) => Priority { tier, rank })
  var queue = Queue.new(plain, 0)
  for seen in seen_masks {
    unseen = List.filled_by(8, index => index).filter(index => (seen >> index) & 1 == 0)
    if queue.suggest(index => unseen.has(index)) is some(chosen) {
      expect unseen.has(chosen) and unseen.all(other => plain[chosen] <= plain[other])
      plain[chosen].rank += 1
    } else {
      expect unseen.is_empty()
    }
  }
}
