// Keeps track of who is in which group.

import ./size_list { SizeList }

// Roster 0 is for those with no group, and each group's is one more than its number.
pub type Rosters {
  members: List<SizeList>,
  roster_of: SizeList = SizeList.new(),
  position_of: SizeList = SizeList.new(),
}

pub fn Rosters.new(group_count: Size) -> Rosters {
  Rosters { members: List.filled(group_count + 1, SizeList.new()) }
}

pub fn Rosters.group_count(self) -> Size { @members.size - 1 }

pub fn Rosters.group_of(self, participant: Size) -> Size? {
  roster = @roster_of.at(participant)
  if roster == 0 { none } else { roster - 1 }
}

// Their order decides who gets which statement in a round of suggestions.
pub fn Rosters.each_member(self, group: Int?, visit: fn(Size)) {
  roster = @members[roster_for(group)]
  for position in 0..roster.count() { visit(roster.at(position)) }
}

pub fn Rosters.add(edit self, group: Int?) {
  roster = roster_for(group)
  @position_of.push(@members[roster].count())
  @members[roster].push(@roster_of.count())
  @roster_of.push(roster)
}

// The last member of the old roster fills the gap.
pub inline fn Rosters.move(edit self, participant: Size, group: Int?) {
  (from, to) = (@roster_of.at(participant), roster_for(group))
  if from == to { return }

  last = @members[from].pop() else panic("everyone is on their own roster")
  if last != participant {
    gap = @position_of.at(participant)
    @members[from].set(gap, last)
    @position_of.set(last, gap)
  }

  @position_of.set(participant, @members[to].count())
  @members[to].push(participant)
  @roster_of.set(participant, to)
}

pub fn Rosters.regroup(edit self, group_count: Size, groups: [Int?]) {
  @members.grow_to(group_count + 1, SizeList.new())
  for participant, group in groups { @move(participant, group) }
  @members.truncate(group_count + 1)
}

pub fn roster_for(group: Int?) -> Size { (group else -1) + 1 }
