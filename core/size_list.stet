// A list of sizes that takes two bytes for each, until one of them needs more.

pub type SizeList = narrow(List<u16>) | wide(List<Size>)

pub fn SizeList.new() -> SizeList { :narrow([]) }

pub fn SizeList.count(self) -> Size {
  match self {
    :narrow(items) => items.size
    :wide(items) => items.size
  }
}

pub fn SizeList.at(self, index: Size) -> Size {
  match self {
    :narrow(items) => items[index]
    :wide(items) => items[index]
  }
}

pub inline fn SizeList.set(edit self, index: Size, value: Size) {
  @make_room_for(value)
  match edit self {
    :narrow(items) => items[index] = u16(value)
    :wide(items) => items[index] = value
  }
}

pub inline fn SizeList.push(edit self, value: Size) {
  @make_room_for(value)
  match edit self {
    :narrow(items) => items.push(u16(value))
    :wide(items) => items.push(value)
  }
}

pub fn SizeList.pop(edit self) -> Size? {
  match edit self {
    :narrow(items) => Size(try items.pop())
    :wide(items) => items.pop()
  }
}

inline fn SizeList.make_room_for(edit self, value: Size) {
  if value > u16.max_value() and self is :narrow(items) { self = :wide(widened(items)) }
}

fn widened(items: [u16]) -> List<Size> { items.map(item => Size(item)) }
