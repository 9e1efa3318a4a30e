// Keeps the latest count up to date, so that a question doesn't have to wait for a new one.

import ./counter { Counter }
import ./opinion { Opinion, are_countable, votes_in }
import ./statuses { Status, Statuses, is_change }
import ./votes { Tally, Vote, max_count }

// It has each statement's opinions in turn, one for each group. `voters` has how many participants
// have voted on each statement, with a group or without.
//
// `is_as_counted` is true until a vote or a move adjusts a tally, and again once `regroup` has
// counted every vote. The totals are exact either way. It only spares `tallies` a second count.
pub type Board {
  pub readonly group_count: Size,
  pub readonly statement_count: Size,
  opinions: List<Opinion>,
  pub readonly voters: List<u32>,
  pub readonly statuses: Statuses,
  pub readonly is_as_counted: Bool = true,
} where group_count >= 1
  claim @opinions.size == @statement_count * @group_count and @voters.size == @statement_count
  claim @statuses.all.size == @statement_count

// What `on` returns, with no limit on the statement.
pub spec fn Board.opinions_on(self, statement: Int) -> [Opinion] {
  opaque

  claim if 0 <= statement < @statement_count { result.size == @group_count }

  run_of(@opinions, statement, @group_count)
}

pub spec fn Board.voters_on(self, statement: Int) -> u32 { @voters.get(statement) else 0 }

pub spec fn Board.is_visible(self, statement: Int) -> Bool { @statuses.is_visible(statement) }

pub spec fn Board.is_countable(self) -> Bool {
  every statement in 0..@statement_count { are_countable(@opinions_on(statement)) }
}

pub fn Board.new(counter: Counter, take voters: List<u32>, take statuses: Statuses) -> Board {
  require counter.group_count >= 1, voters.size == counter.columns
  require statuses.all.size == counter.columns

  claim result.voters == voters and identical(result.statuses, statuses)
  claim result.statement_count == counter.columns and result.group_count == counter.group_count
  claim every statement in 0..counter.columns {
    are_counted(result.opinions_on(statement), counter, statement)
  }

  (statement_count, group_count) = (counter.columns, counter.group_count)
  var opinions = List<Opinion>()
  opinions.reserve(statement_count.checked_mul(group_count) else out_of_memory())
  for statement in 0..statement_count {
    invariant opinions.size == statement * group_count
    invariant every done in 0..statement {
      are_counted(run_of(opinions, done, group_count), counter, done)
    }

    spec earlier = opinions
    for group in 0..group_count {
      invariant opinions.size == earlier.size + group and opinions[..earlier.size] == earlier
      invariant are_counted(opinions[earlier.size..], counter, statement)

      opinions.push(Opinion.new(counter.tally(statement, group)))
    }
  }

  Board { group_count, statement_count, opinions, voters, statuses }
}

pub spec fn are_counted(opinions: [Opinion], counter: Counter, statement: Int) -> Bool {
  every group, own in opinions {
    every kind: Vote { own.tally.of(kind) == counter.total(statement, group, kind) }
  }
}

pub fn Board.add_statement(edit self) {
  claim @statement_count == old @statement_count + 1 and @voters == old @voters + [0]
  claim @statuses.all == old @statuses.all + [:visible]
  claim every own in @opinions_on(old @statement_count) { own.tally == Tally {} }
  claim every other in 0..old @statement_count {
    @opinions_on(other) == (old self).opinions_on(other)
  }

  @opinions.grow_by(@group_count, Opinion.new(Tally {}))
  @voters.push(0)
  @statuses.add_statement()
  @statement_count += 1
}

pub fn Board.set_status(edit self, statement: Size, status: Status) {
  proved require @statuses.can_set(statement, status)

  claim is_change(@statuses.all, old @statuses.all, statement, status)
  claim every each in 0..@statement_count { @opinions_on(each) == (old self).opinions_on(each) }

  @statuses.set(statement, status)
}

// Replaces a statement's totals with those of a new count.
pub fn Board.set_count(edit self, statement: Size, tallies: [Tally], voters: u32) {
  proved require statement < @statement_count and tallies.size == @group_count

  claim @has_new_count(old self, statement, tallies, voters)

  start = statement * @group_count
  for group, tally in tallies { @opinions[start + group] = Opinion.new(tally) }
  @voters[statement] = voters
}

// One statement has these totals, and the others' are as they were.
pub spec fn Board.has_new_count(
  self,
  former: Board,
  statement: Int,
  tallies: [Tally],
  voters: u32,
) -> Bool {
  @opinions_on(statement).map(own => own.tally) == tallies
    and @voters_on(statement) == voters
    and every other in 0..@statement_count {
      other == statement
        or @opinions_on(other) == former.opinions_on(other)
          and @voters_on(other) == former.voters_on(other)
    }
}

pub inline fn Board.add_voter(edit self, statement: Size) {
  proved require statement < @statement_count and @voters_on(statement) < max_count

  claim @has_gained_voter(old self, statement)

  @voters[statement] += 1
}

// One statement has one more voter, and all else is as it was.
pub spec fn Board.has_gained_voter(self, former: Board, statement: Int) -> Bool {
  every each in 0..@statement_count {
    @voters_on(each) == former.voters_on(each) + Int(each == statement)
      and @opinions_on(each) == former.opinions_on(each)
  }
}

// Each group's opinion of a statement.
pub fn Board.on(self, statement: Size) -> [Opinion] {
  require statement < @statement_count

  claim result == @opinions_on(statement)
  claim never panics

  @opinions[statement * @group_count..][..@group_count]
}

// Takes one vote out of a tally and puts another in, and returns the opinion as it was.
pub inline fn Board.adjust(
  edit self,
  statement: Size,
  group: Size,
  before: Vote?,
  after: Vote?,
) -> Opinion {
  require statement < @statement_count, group < @group_count
  proved require @can_take_out(statement, group, before)

  claim result == (old self).opinions_on(statement)[group]
  claim @is_adjusted(old self, statement, group, before, after)

  @is_as_counted = false
  edit own = @opinions[statement * @group_count + group]
  changed = Opinion.new(own.tally.replacing(before, after))
  former = replace(edit own, changed)
  prove @opinions_on(statement) == (old self).opinions_on(statement).with_item_at(group, changed)
  former
}

// The group's tally has this vote, and the statement has room for another.
pub spec fn Board.can_take_out(self, statement: Int, group: Int?, vote: Vote?) -> Bool {
  opinions = @opinions_on(statement)
  if votes_in(opinions) >= max_count { return false }
  index = group else return true
  opinions.get(index) is some(own) and own.tally.includes(vote)
}

// One tally has lost one vote and gained another, and all else is as it was.
pub spec fn Board.is_adjusted(
  self,
  former: Board,
  statement: Int,
  group: Int,
  before: Vote?,
  after: Vote?,
) -> Bool {
  (now, was) = (@opinions_on(statement), former.opinions_on(statement))
  0 <= group < now.size
    and now.size == was.size
    and votes_in(now) <= votes_in(was) + Int(after is not none)
    and (every kind: Vote {
      now[group].tally.of(kind)
        == was[group].tally.of(kind) - Int(before == kind) + Int(after == kind)
    })
    and (every other in 0..now.size { other == group or now[other] == was[other] })
    and every other in 0..@statement_count {
      other == statement or @opinions_on(other) == former.opinions_on(other)
    }
}

// One of the runs that a list is made of, or nothing if it has no such run.
pub spec fn run_of<T: Exact>(items: [T], number: Int, size: Int) -> [T] {
  start = number * size
  if 0 <= start <= start + size <= items.size { items[start..start + size] } else { [] }
}

// Changing an item of one run leaves the other runs alone.
pub proof fn editing_a_run<T: Exact>(
  items: [T],
  runs: Int,
  size: Int,
  number: Int,
  at: Int,
  item: T,
) {
  require items.size == runs * size, 0 <= number < runs, 0 <= at < size

  claim number * size + at < items.size
  claim every each in 0..runs {
    run = run_of(items, each, size)
    run.size == size
      and identical(
        run_of(items.with_item_at(number * size + at, item), each, size),
        if each == number { run.with_item_at(at, item) } else { run },
      )
  }
}
