// Keeps track of what the moderators have done with each statement.

pub type Status = visible | hidden

// `visible` lists the visible statements, oldest first, so that no search has to pass the others.
pub type Statuses { pub readonly all: List<Status> = [], pub readonly visible: List<Size> = [] }
  claim every statement in @visible { @is_visible(statement) }
  claim every statement, status in @all { status is not :visible or @visible.has(statement) }
  claim every later, statement in @visible {
    every earlier in 0..later { @visible[earlier] < statement }
  }

pub spec fn Statuses.is_visible(self, statement: Int) -> Bool {
  @all.get(statement) is some(:visible)
}

// How many visible statements are older than this one.
pub spec fn Statuses.visible_before(self, statement: Int) -> Int {
  opaque
  range_list(0, statement).count(older => @is_visible(older))
}

pub fn Statuses.new() -> Statuses {
  claim result.all == []

  Statuses {}
}

pub fn Statuses.add_statement(edit self) {
  claim @all == old @all + [:visible]

  @visible.push(@all.size)
  @all.push(:visible)
}

pub fn Statuses.set(edit self, statement: Size, status: Status) {
  proved require statement < @all.size

  claim @all == (old @all).with_item_at(statement, status)

  at = @visible.partition_point(older => older < statement)
  if @all[statement] is :visible { _ = @visible.remove(at) }
  if status is :visible { @visible.insert(at, statement) }
  @all[statement] = status
}
