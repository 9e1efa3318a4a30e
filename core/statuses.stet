// Keeps track of what the moderators have done with each statement.

import ./votes { StatementId }

// A merged statement names the one that it now stands for, which is never a merged one.
pub type Status = visible | hidden | merged(StatementId)

// `visible` lists the visible statements, oldest first, so that no search has to pass the others.
pub type Statuses { pub readonly all: List<Status> = [], pub readonly visible: List<Size> = [] }
  claim every statement in @visible { @is_visible(statement) }
  claim every statement, status in @all { status is not :visible or @visible.has(statement) }
  claim are_oldest_first(@visible)
  claim every status in @all {
    if status is :merged(kept) { @is_unmerged(Int(kept)) }
  }

pub spec fn are_oldest_first(statements: [Size]) -> Bool {
  every later, statement in statements {
    every earlier in 0..later { statements[earlier] < statement }
  }
}

pub spec fn Statuses.is_visible(self, statement: Int) -> Bool {
  @all.get(statement) is some(:visible)
}

pub spec fn Statuses.is_unmerged(self, statement: Int) -> Bool {
  @all.get(statement) is some(:visible | :hidden)
}

// How many visible statements are older than this one.
pub spec fn Statuses.visible_before(self, statement: Int) -> Int {
  opaque
  range_list(0, statement).count(older => @is_visible(older))
}

pub fn Statuses.new() -> Statuses {
  claim result.all == []

  Statuses {}
}

// The statement that has this one's votes, which is itself unless it's merged.
pub fn Statuses.resolve(self, statement: Size) -> Size {
  proved require statement < @all.size

  claim @is_unmerged(result)

  if @all[statement] is :merged(kept) { Int(kept) } else { statement }
}

pub fn Statuses.add_statement(edit self) {
  claim @all == old @all + [:visible]

  @visible.push(@all.size)
  @all.push(:visible)
}

pub fn Statuses.set(edit self, statement: Size, status: Status) {
  proved require @can_set(statement, status)

  claim is_change(@all, old @all, statement, status)

  at = @visible.partition_point(older => older < statement)
  if @all[statement] is :visible { _ = @visible.remove(at) }
  if status is :visible { @visible.insert(at, statement) }
  @all[statement] = status
  if status is :merged(_) {
    for edit other in @all {
      if other == :merged(StatementId(statement)) { other = status }
    }
  }
}

pub spec fn Statuses.can_set(self, statement: Int, status: Status) -> Bool {
  if status is :merged(kept) and (Int(kept) == statement or not @is_unmerged(Int(kept))) {
    return false
  }

  @is_unmerged(statement)
}

// One statement has this status. If that's a merge, so do those that were merged into it. The rest
// are as they were.
pub spec fn is_change(all: [Status], former: [Status], statement: Int, status: Status) -> Bool {
  all.size == former.size and every each, was in former {
    follows = status is :merged(_) and was is :merged(kept) and Int(kept) == statement
    all[each] == if each == statement or follows { status } else { was }
  }
}

// If just the first `count` in the list are older than a statement, a count by hand finds that
// many.
pub proof fn counting_the_visible(statuses: Statuses, statement: Int, count: Int) {
  require statement >= 0, 0 <= count <= statuses.visible.size
  require every at, listed in statuses.visible { (listed < statement) == (at < count) }
  decreases statement

  claim statuses.visible_before(statement) == count

  if statement > 0 {
    if count > 0 and statuses.visible[count - 1] == statement - 1 {
      counting_the_visible(statuses, statement - 1, count - 1)
    } else {
      counting_the_visible(statuses, statement - 1, count)
    }
  }
}
