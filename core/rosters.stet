// Keeps track of who is in which group.

// Roster 0 is for those with no group, and each group's is one more than its number.
pub type Rosters {
  members: List<List<Size>>,
  roster_of: List<Size> = [],
  position_of: List<Size> = [],
}

pub fn Rosters.new(group_count: Size) -> Rosters {
  Rosters { members: List.filled(group_count + 1, List<Size>()) }
}

pub fn Rosters.group_count(self) -> Size { @members.size - 1 }

pub fn Rosters.group_of(self, participant: Size) -> Size? {
  roster = @roster_of[participant]
  if roster == 0 { none } else { roster - 1 }
}

// Their order decides who gets which statement in a round of suggestions.
pub fn Rosters.each_member(self, group: Int?, visit: fn(Size)) {
  for member in @members[roster_for(group)] { visit(member) }
}

pub fn Rosters.add(edit self, group: Int?) {
  roster = roster_for(group)
  @position_of.push(@members[roster].size)
  @members[roster].push(@roster_of.size)
  @roster_of.push(roster)
}

// The last member of the old roster fills the gap.
pub fn Rosters.move(edit self, participant: Size, group: Int?) {
  (from, to) = (@roster_of[participant], roster_for(group))
  if from == to { return }

  last = @members[from].pop() else panic("everyone is on their own roster")
  if last != participant {
    gap = @position_of[participant]
    @members[from][gap] = last
    @position_of[last] = gap
  }

  @position_of[participant] = @members[to].size
  @members[to].push(participant)
  @roster_of[participant] = to
}

pub fn Rosters.regroup(edit self, group_count: Size, groups: [Int?]) {
  @members.grow_to(group_count + 1, [])
  for participant, group in groups { @move(participant, group) }
  @members.truncate(group_count + 1)
}

pub fn roster_for(group: Int?) -> Size { (group else -1) + 1 }
