// Keeps track of who is in which group.

import ./size_list { SizeList }

// Roster 0 is for those with no group, and each group's is one more than its number.
pub type Rosters {
  members: List<SizeList>,
  roster_of: SizeList = SizeList.new(),
  position_of: SizeList = SizeList.new(),
}
  claim @members.size >= 1 and @position_of.items().size == @roster_of.items().size
  // Everyone is on their own roster, at their own position, and nowhere else.
  claim every participant, roster in @roster_of.items() {
    0 <= roster < @members.size
      and @members[roster].items().get(@position_of.items()[participant]) == participant
  }
  claim every roster, members in @members {
    every position, participant in members.items() {
      @roster_of.items().get(participant) == roster
        and @position_of.items().get(participant) == position
    }
  }

// Each participant's group.
pub spec fn Rosters.groups(self) -> [Int?] {
  opaque

  claim every group in result { is_group(group, @group_count()) }

  @roster_of.items().map(roster => if roster == 0 { none } else { some(roster - 1) })
}

pub spec fn Rosters.is_in(self, participant: Int, group: Int) -> Bool {
  0 <= participant < @groups().size and @groups()[participant] == group
}

// It's one of this many groups, or none.
pub spec fn is_group(group: Int?, group_count: Int) -> Bool {
  if group is some(index) { 0 <= index < group_count } else { true }
}

pub fn Rosters.new(group_count: Size) -> Rosters {
  claim result.group_count() == group_count and result.groups() == []

  Rosters { members: List.filled(group_count + 1, SizeList.new()) }
}

pub fn Rosters.group_count(self) -> Size { @members.size - 1 }

pub fn Rosters.participant_count(self) -> Size {
  claim result == @groups().size

  @roster_of.count()
}

pub fn Rosters.nobody_has_a_group(self) -> Bool {
  claim result == every group in @groups() { group is none }

  // A roster has nobody twice, so it has everyone just if it's that long.
  spec (ungrouped, everyone) = (@members[0].items(), @roster_of.items().size)
  proof pigeonhole_in_range(ungrouped, member => member, 0, everyone)

  prove if every roster in @roster_of.items() { roster == 0 } { everyone <= ungrouped.size } by {
    pigeonhole_in_range(@position_of.items(), position => position, 0, ungrouped.size)
  }

  @members[roster_for(none)].count() == @participant_count()
}

pub fn Rosters.group_of(self, participant: Size) -> Size? {
  proved require participant < @groups().size

  claim result == @groups()[participant]

  roster = @roster_of.at(participant)
  if roster == 0 { none } else { roster - 1 }
}

// Their order decides who gets which statement in a round of suggestions.
pub fn Rosters.members_of(self, group: Int?) -> read SizeList {
  proved require is_group(group, @group_count())

  claim every member in result.items() {
    0 <= member < @groups().size and @groups()[member] == group
  }

  claim every participant, own in @groups() { own != group or result.items().has(participant) }

  @members[roster_for(group)]
}

pub fn Rosters.add(edit self, group: Int?) {
  proved require is_group(group, @group_count())

  claim @groups() == (old self).groups() + [group]
  claim @group_count() == (old self).group_count()

  roster = roster_for(group)
  @position_of.push(@members[roster].count())
  @members[roster].push(@roster_of.count())
  @roster_of.push(roster)
}

// The last member of the old roster fills the gap.
pub inline fn Rosters.move(edit self, participant: Size, group: Int?) {
  proved require participant < @groups().size and is_group(group, @group_count())

  claim @groups() == (old self).groups().with_item_at(participant, group)
  claim @group_count() == (old self).group_count()

  (from, to) = (@roster_of.at(participant), roster_for(group))
  if from == to { return }

  last = @members[from].pop() else never
  if last != participant {
    gap = @position_of.at(participant)
    @members[from].set(gap, last)
    @position_of.set(last, gap)
  }

  @position_of.set(participant, @members[to].count())
  @members[to].push(participant)
  @roster_of.set(participant, to)
}

pub fn Rosters.regroup(edit self, group_count: Size, groups: [Int?]) {
  proved require groups.size == @groups().size
  proved require every group in groups { is_group(group, group_count) }

  claim @groups() == groups and @group_count() == group_count

  @members.grow_to(group_count + 1, SizeList.new())
  for participant, group in groups {
    invariant every done in 0..participant { @groups()[done] == groups[done] }

    @move(participant, group)
  }

  @members.truncate(group_count + 1)
}

fn roster_for(group: Int?) -> Size {
  proved require is_group(group, 1 << 56)

  (group else -1) + 1
}
