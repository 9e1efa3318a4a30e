// A slow, plain model of the whole package, with its moderation, featuring, findings and
// suggestions. It counts every vote for each question, remembers nothing, and only borrows the
// package's types.

import common_ground {
  Division, Findings, Percent, Rules, Standing, StatementId, Status, Tally, Vote,
}

// `rosters` has each group's members, in the order that a round of suggestions serves them.
pub data PlainConsultation {
  group_count: Size,
  statement_count: Size = 0,
  statuses: List<Status> = [],
  featured_id: Int? = none,
  groups: List<Int?> = [],
  ballots: List<List<Vote?>> = [],
  rosters: Map<Int?, List<Int>> = Map(),
}

pub fn PlainConsultation.add_statement(edit self) {
  @statement_count += 1
  @statuses.push(:visible)
  for edit ballot in @ballots { ballot.push(none) }
}

pub fn PlainConsultation.add_participant(edit self, group: Int?) {
  @rosters.get_or_insert(group, []).push(@groups.size)
  @groups.push(group)
  @ballots.push(List<Vote?>.filled(@statement_count, none))
}

pub fn PlainConsultation.merge(edit self, duplicate: Int, kept: Int) {
  @statuses[duplicate] = :merged(StatementId(kept))
  for edit ballot in @ballots {
    if ballot[kept] is none { ballot[kept] = ballot[duplicate] }
    ballot[duplicate] = none
  }
}

pub fn PlainConsultation.merge_conflicts(self, duplicate: Int, kept: Int) -> Int {
  @ballots.count(
    ballot => ballot[duplicate] is some(one) and ballot[kept] is some(other) and one != other
  )
}

// Follows each merge in turn.
pub fn PlainConsultation.stands_for(self, index: Int) -> Int {
  var last = index
  while @statuses[last] is :merged(kept) { last = Int(kept) }
  last
}

pub fn PlainConsultation.status_of(self, index: Int) -> Status {
  kept = @stands_for(index)
  if kept == index { @statuses[index] } else { :merged(StatementId(kept)) }
}

// What the id that was featured now stands for.
pub fn PlainConsultation.featured(self) -> StatementId? {
  StatementId(@stands_for(try @featured_id))
}

pub fn PlainConsultation.move_to(edit self, participant: Int, group: Int?) {
  if group == @groups[participant] { return }
  edit from = @rosters.get_or_insert(@groups[participant], [])
  _ = from.swap_remove(from.find(participant) else panic("everyone is on their group's roster"))
  @rosters.get_or_insert(group, []).push(participant)
  @groups[participant] = group
}

pub fn PlainConsultation.regroup(edit self, group_count: Size, groups: [Int?]) {
  @group_count = group_count
  for participant, group in groups { @move_to(participant, group) }
}

pub fn PlainConsultation.tallies(self) -> List<List<Tally>> {
  var tallies = List.filled(@statement_count, List.filled(@group_count, Tally {}))
  for participant, ballot in @ballots {
    group = @groups[participant] else continue
    for index, vote in ballot {
      match vote else continue {
        :agree => tallies[index][group].agree += 1
        :disagree => tallies[index][group].disagree += 1
        :pass => tallies[index][group].pass += 1
      }
    }
  }

  tallies
}

// How many participants have voted on each statement, with a group or without.
fn PlainConsultation.voters(self) -> List<Int> {
  List.filled_by(@statement_count, index => @ballots.count(ballot => ballot[index] is not none))
}

pub fn PlainConsultation.findings(self, rules: Rules) -> Findings {
  tallies = @tallies()
  ranking = List
    .filled_by(tallies.size, index => standing(index, tallies[index], rules))
    .filter(entry => @is_visible(Int(entry.statement)))
    .sorted_by(entry => -entry.support)
  common_ground = ranking.filter(entry => entry.verdict is :common_ground)
  divided = divisions(tallies, rules).filter(entry => @is_visible(Int(entry.statement)))
  Findings { ranking, common_ground, divisions: divided }
}

fn PlainConsultation.is_visible(self, index: Int) -> Bool { @statuses[index] is :visible }

fn PlainConsultation.featured_due(self, participant: Int) -> StatementId? {
  index = Int(try @featured())
  if @is_visible(index) and @ballots[participant][index] is none { @featured() } else { none }
}

fn PlainConsultation.opening_due(self, participant: Int, rules: Rules) -> StatementId? {
  if @groups.any(group => group is not none) { return none }
  visible = List.filled_by(@statement_count, index => index).filter(index => @is_visible(index))
  openers = visible.first_items(rules.opening_statements)
  StatementId(try openers.first_where(index => @ballots[participant][index] is none))
}

fn PlainConsultation.leading_divisions(self, rules: Rules) -> List<Int> {
  @findings(rules).divisions
    .first_items(rules.opening_statements)
    .map(entry => Int(entry.statement))
}

pub fn PlainConsultation.next_statement(self, participant: Int, rules: Rules) -> StatementId? {
  if @featured_due(participant) is some(statement) { return statement }
  if @opening_due(participant, rules) is some(statement) { return statement }
  queue = queue_for(@tallies(), @voters(), @leading_divisions(rules), @groups[participant], rules)
    .filter(entry => @is_visible(entry.index))
  StatementId((try queue.first_where(entry => @ballots[participant][entry.index] is none)).index)
}

pub fn PlainConsultation.next_statements(self, rules: Rules) -> List<StatementId?> {
  (tallies, leading) = (@tallies(), @leading_divisions(rules))
  var next = List<StatementId?>.filled(@groups.size, none)
  for group, members in @rosters {
    if members.is_empty() { continue }
    var queue =
      queue_for(tallies, @voters(), leading, group, rules).filter(entry => @is_visible(entry.index))
    var to_come = List.filled(tallies.size, 0)
    for member in members {
      next[member] = @featured_due(member) else @opening_due(member, rules)
      if next[member] is not none { continue }
      at = queue.find_where(entry => @ballots[member][entry.index] is none) else continue
      chosen = queue[at]
      last_tie = queue.count(entry => entry.priority <= chosen.priority) - 1
      queue.swap(at, last_tie)
      queue[last_tie].priority.1 += 1
      next[member] = StatementId(chosen.index)
      to_come[chosen.index] += 1
      if group is some(own)
          and will_be_settled(tallies[chosen.index], own, to_come[chosen.index], rules) {
        demote(edit queue, last_tie)
      }
    }
  }

  next
}

// The entry swaps with the last of each tie that it now belongs behind.
fn demote(edit queue: [Entry], from: Size) {
  queue[from].priority.0 = 1
  var at = from
  for later in from + 1..queue.size {
    ends_tie = queue.get(later + 1)?.priority != queue[later].priority
    if ends_tie and queue[later].priority < queue[at].priority {
      queue.swap(at, later)
      at = later
    }
  }
}

fn standing(index: Int, tallies: [Tally], rules: Rules) -> Standing {
  weakest_group = tallies.find_min_by(tally => support(tally)) else panic("there's always a group")
  least = support(tallies[weakest_group])
  Standing {
    statement: StatementId(index),
    verdict: if tallies.any(tally => tally.votes() < rules.min_votes) {
      :too_few_votes
    } else if least < rules.min_support {
      :too_little_support
    } else {
      :common_ground
    },
    support: least,
    weakest_group,
    tallies,
  }
}

fn divisions(tallies: [List<Tally>], rules: Rules) -> List<Division> {
  var found = List<Division>()
  for index, groups in tallies {
    (agreeing_group, ayes) = majority(groups, rules, tally => tally.agree) else continue
    (disagreeing_group, noes) = majority(groups, rules, tally => tally.disagree) else continue
    (statement, sharpness) = (StatementId(index), min(ayes, noes))
    found.push(Division {
      statement,
      sharpness,
      agreeing_group,
      disagreeing_group,
      tallies: groups,
    })
  }

  found.sorted_by(entry => -entry.sharpness)
}

fn majority(tallies: [Tally], rules: Rules, side: fn(Tally) -> Int) -> (Size, Percent)? {
  var best: (Size, Percent)? = none
  for group, tally in tallies {
    own = share(side(tally), tally.votes())
    if tally.votes() >= rules.min_votes and own > (best?.1 else 50) { best = (group, own) }
  }

  best
}

// A priority is a tier, and then a number of votes.
pub data Entry { priority: (Int, Int), index: Int }

// Every statement, most useful first.
pub fn queue_for(
  tallies: [List<Tally>],
  voters: [Int],
  leading: [Int],
  group: Int?,
  rules: Rules,
) -> List<Entry> {
  List
    .filled_by(tallies.size, index => {
      groups = tallies[index]
      priority = if group is some(own) {
        (Int(not is_open(groups, own, rules)), Int(groups[own].votes()))
      } else {
        (leading.find(index) else leading.size, voters[index])
      }

      Entry { priority, index }
    })
    .sorted_by(entry => entry.priority)
}

fn is_open(tallies: [Tally], group: Int, rules: Rules) -> Bool {
  if tallies[group].votes() < rules.min_votes { return true }
  support(tallies[group]) < rules.min_support and not tallies.any(tally => {
    votes = tally.votes()
    votes >= rules.min_votes and 100 - share(votes - tally.agree, votes) < rules.min_support
  })
}

// Whether the statement will stop being open once these votes are in. It tries each way that those
// which it's short of could fall.
pub fn will_be_settled(tallies: [Tally], group: Int, to_come: Int, rules: Rules) -> Bool {
  missing = max(rules.min_votes - tallies[group].votes(), 0)
  if to_come < missing { return false }
  for agreeing in 0..=missing {
    var outcome = copy tallies
    outcome[group].agree += u32(agreeing)
    outcome[group].disagree += u32(missing - agreeing)
    if is_open(outcome, group, rules) { return false }
  }

  true
}

fn support(tally: Tally) -> Percent { share(tally.agree, tally.votes()) }

// Searches for the largest share that passes the Wilson test, with no floats.
fn share(count: Int, votes: Int) -> Percent {
  var passes = 0, too_high = 10_000
  while too_high - passes > 1 {
    middle = (passes + too_high) / 2
    lead = 10_000 * count - middle * votes
    if lead > 0 and i128(lead) * lead >= 4 * votes * middle * (10_000 - middle) {
      passes = middle
    } else {
      too_high = middle
    }
  }

  Percent.units(passes)
}
