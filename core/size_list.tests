type Step = push(u8) | set(u8, u8) | pop

const values: [Size; 6] = [0, 1, 300, 65_535, 65_536, 1 << 40]

test "it holds what a plain list would, before and after it widens" (steps: List<Step>) {
  var sizes = SizeList.new(), plain = List<Size>()
  for step in steps {
    match step {
      :push(pick) => {
        sizes.push(values[pick % 6])
        plain.push(values[pick % 6])
      }
      :set(at, pick) if not plain.is_empty() => {
        index = at % plain.size
        sizes.set(index, values[pick % 6])
        plain[index] = values[pick % 6]
      }
      else => expect sizes.pop() == plain.pop()
    }

    expect List.filled_by(sizes.count(), index => sizes.at(index)) == plain
  }
}
