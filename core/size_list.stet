// A list of sizes that takes two bytes for each, until one of them needs more.

pub type SizeList = narrow(List<u16>) | wide(List<Size>)

pub spec fn SizeList.items(self) -> [Int] {
  opaque
  match self {
    :narrow(items) => items.map(item => Int(item))
    :wide(items) => items.map(item => Int(item))
  }
}

pub fn SizeList.new() -> SizeList {
  claim result.items() == []

  :narrow([])
}

pub fn SizeList.count(self) -> Size {
  claim result == @items().size

  match self {
    :narrow(items) => items.size
    :wide(items) => items.size
  }
}

pub fn SizeList.at(self, index: Size) -> Size {
  proved require index < @items().size

  claim result == @items()[index]

  match self {
    :narrow(items) => items[index]
    :wide(items) => items[index]
  }
}

pub inline fn SizeList.set(edit self, index: Size, value: Size) {
  proved require index < @items().size

  claim @items() == (old self).items().with_item_at(index, value)

  @make_room_for(value)
  match edit self {
    :narrow(items) => items[index] = u16(value)
    :wide(items) => items[index] = value
  }
}

pub inline fn SizeList.push(edit self, value: Size) {
  claim @items() == (old self).items() + [value]

  @make_room_for(value)
  match edit self {
    :narrow(items) => items.push(u16(value))
    :wide(items) => items.push(value)
  }
}

pub fn SizeList.pop(edit self) -> Size? {
  claim if result is some(last) {
    (old self).items() == @items() + [last]
  } else {
    (old self).items() == [] and @items() == []
  }

  match edit self {
    :narrow(items) => Size(try items.pop())
    :wide(items) => items.pop()
  }
}

inline fn SizeList.make_room_for(edit self, value: Size) {
  if value > u16.max_value() and self is :narrow(items) { self = :wide(widened(items)) }
}

fn widened(items: [u16]) -> List<Size> { items.map(item => Size(item)) }
