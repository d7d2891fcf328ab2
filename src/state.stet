// The stored data. Each change is synced to disk before its response is sent.
part rules, rules/groups, rules/lists, rules/lottery, rules/suites, rules/swaps

import error
import server/saved_state { Tx }
import server/store
import ./access { Role }
import ./schedule { Schedule }
import ./terms { Moves }

const id_letters = ascii_set("abcdefghijklmnopqrstuvwxyz0123456789-_")

// An id that staff choose. It has no capitals, so that there's only one way to spell it.
pub type Id = Text
  where 1 <= it.size <= 64 and it.skip(0, id_letters) == it.size,
    "must be 1 to 64 lower-case letters, digits, hyphens or underscores"

pub type Name = Text where not it.is_blank() and it.size <= 200, "must be 1 to 200 bytes of text"

pub data Enrollment { name: Name, token_hash: Text }
pub data EnrollmentIndexes { token_hash: store.Index<Text> }

pub EnrollmentIndexes is store.Indexes<Text, Enrollment> {
  fn add_keys(edit self, _student: Text, row: Enrollment) { @token_hash.add_unique(row.token_hash) }
}

pub const max_beds = 50
pub type Beds = Int where 1 <= it <= max_beds

// `accessible` means that at least one of its rooms is.
pub data Suite { name: Name, beds: Beds, accessible: Bool }
pub data SuiteIndexes { ordinary: store.Index<Int> }  // those that aren't accessible, by their beds

pub SuiteIndexes is store.Indexes<Text, Suite> {
  fn add_keys(edit self, _id: Text, suite: Suite) {
    if not suite.accessible { @ordinary.add(suite.beds) }
  }
}

pub type Wishes = List<Id>
  where it.size <= 50 and Set.of(it).size == it.size, "must be up to 50 different suites"

// Its key is the group. It's kept apart from the Group, since the draw rewrites all of those in one
// change.
pub data WishList { suites: Wishes, or_any: Bool, set_by: Text }

pub type ListStatus = waiting | granted | unmet

// `number` is its place in the lottery, from 1. A group that's formed after the draw has none.
// A student's bed is their place in a group that has a suite, so they can't have two.
// `list` is none unless it has a WishList.
pub data Group { number: Int? = none, suite: Text? = none, list: ListStatus? = none }

pub data GroupIndexes {
  number: store.Index<Int>,
  suite: store.Index<Text>,
  waiting: store.Index<Int>,  // those whose list has yet to run, by their place
}

pub GroupIndexes is store.Indexes<Text, Group> {
  fn add_keys(edit self, _id: Text, group: Group) {
    if group.number is some(number) { @number.add_unique(number) }
    if group.suite is some(suite) { @suite.add_unique(suite) }
    if group.list == :waiting { @waiting.add(group.place()) }
  }
}

// Late groups share the last place. They then go by id, which is the order that they were started
// in.
pub fn Group.place(self) -> Int { @number else Int.max_value() }

// If one with a number did, students could draw a number each, and then all join the best.
pub fn Group.takes_members(self) -> Bool { @number is none and @suite is none }

// This shows that its turn has started, even if the clock has since been set back.
pub fn Group.has_used_turn(self) -> Bool { @suite is not none or @list is some(:granted | :unmet) }

pub fn Group.list_status(self) -> Text {
  if @list is some(status) { status.name } else { "none" }
}

// A student has at most one of these, since they're its key. `by_swap` is the swap that brought
// them to this group, if one did.
pub data Membership { group: Text, by_swap: Text? = none }
pub data MembershipIndexes { group: store.Index<Text> }

pub MembershipIndexes is store.Indexes<Text, Membership> {
  fn add_keys(edit self, _student: Text, row: Membership) { @group.add(row.group) }
}

// Its key is the student who is invited, and the group.
pub data Invitation { invited_by: Text, expires: Moment }
pub data InvitationIndexes { group: store.Index<Text> }

pub InvitationIndexes is store.Indexes<(Text, Text), Invitation> {
  fn add_keys(edit self, key: (Text, Text), _row: Invitation) { @group.add(key.1) }
}

pub data Approval { by: Text, at: Moment }

pub type SwapStatus = open | done | declined | superseded

// `round` is the State's `swap_round` when it was proposed. One that has expired is still `open`
// here, so ask `State.is_open`.
pub data Swap {
  proposed_by: Text,
  moves: Moves,
  agreed: List<Text>,
  status: SwapStatus,
  round: Int = 0,
}

pub data SwapIndexes {
  proposer: store.Index<Text>,
  student: store.Index<Text>,
  open_agreement: store.Index<(Int, Text)>,  // by round and student
}

pub SwapIndexes is store.Indexes<Text, Swap> {
  fn add_keys(edit self, _id: Text, swap: Swap) {
    @proposer.add(swap.proposed_by)
    for move in swap.moves { @student.add(move.student) }
    if swap.status is :open {
      for student in swap.agreed { @open_agreement.add((swap.round, student)) }
    }
  }
}

pub type State {
  pub students: store.Table<Text, Enrollment, store.InMemory, EnrollmentIndexes> = store.Table(),
  pub suites: store.Table<Text, Suite, store.InMemory, SuiteIndexes> = store.Table(),
  pub schedule: Schedule? = none,
  pub turns: Size? = none,  // how many groups were in the lottery, once it has been drawn
  pub groups: store.Table<Text, Group, store.InMemory, GroupIndexes> = store.Table(),
  pub memberships: store.Table<Text, Membership, store.InMemory, MembershipIndexes> = store.Table(),
  pub invitations: store.Table<(Text, Text), Invitation, store.InMemory, InvitationIndexes> =
    store.Table(),
  pub wish_lists: store.Table<Text, WishList> = store.Table(),
  pub swaps: store.Table<Text, Swap, store.InMemory, SwapIndexes> = store.Table(),
  // Moving on to the next expires every open swap, however many there are.
  pub swap_round: Int = 0,
  approvals: store.Table<Text, Approval> = store.Table(),  // by student
}

pub State is store.Tables

pub const database = saved_state.Database<State>.new()

pub fn State.name_of(self, student: Str) -> Text {
  @students.get(student)?.name else panic("students are never removed")
}

pub fn State.group(self, id: Str) -> Group {
  @groups.get(id) else panic("a group lasts as long as anything refers to it")
}

pub fn State.size_of(self, group: Str) -> Int { @memberships.count_by(it => it.group, group) }

// How many members the group has gained since earlier in the same change.
pub spec fn State.growth(self, before: State, group: Text) -> Int? {
  @memberships.sum_change(before.memberships, row => Int(row.group == group))
}

// Each group's number, or 0 if it has none, in the order of their ids.
pub spec fn State.numbers(self) -> [Int] {
  @groups.entries().map(((_, group)) => group.number else 0)
}

pub fn State.suite_of(self, student: Str) -> Text? {
  @group((try @memberships.get(student)).group).suite
}

pub fn State.is_vacant(self, suite: Str) -> Bool {
  claim result == @has_no_holder(suite)

  @groups.count_by(it => it.suite, suite) == 0
}

pub spec fn State.has_no_holder(self, suite: Text) -> Bool {
  every group: Text { @groups.row(group)?.suite != suite }
}

pub spec fn State.is_only_holder(self, group: Text, suite: Text) -> Bool {
  every other: Text { (@groups.row(other)?.suite == suite) == (other == group) }
}

pub fn State.members_of(self, group: Str) -> List<Text> {
  @memberships.all_with_key(it => it.group, group).keys()
}

pub fn State.remove_invitations(edit self, group: Str, has_ended: fn(Invitation) -> Bool) {
  claim every key: (Text, Text) {
    @invitations.row(key) is none or @invitations.row(key) == (old self).invitations.row(key)
  }

  for (key, invitation) in @invitations.all_with_key(it => it.group, group).to_list() {
    if has_ended(invitation) { @invitations.remove(key) }
  }
}

pub fn State.clear_list(edit self, id: Str) {
  @wish_lists.remove(id)
  @groups.put(id, Group { ..@group(id), list: none })
}

// Returns none until the lottery is drawn. Groups with no number all go after the last that has
// one.
pub fn State.turn_starts(self, group: Group) -> Moment? {
  turns = try @turns
  (try @schedule).after_turns(if group.number is some(number) { number - 1 } else { turns })
}

pub fn State.is_closed(self, now: Moment) -> Bool { @schedule is some(it) and now >= it.closes }

pub fn State.expire_swaps_if_closed(edit self, now: Moment) {
  if @is_closed(now) { @swap_round += 1 }
}

pub fn State.has_expired(self, swap: Swap) -> Bool {
  swap.status is :open and swap.round < @swap_round
}

pub fn State.is_open(self, swap: Swap) -> Bool { swap.status is :open and not @has_expired(swap) }

// ## Approvals, which only the modules that package.stet lists may reach

pub fn State.all_approvals(self) -> read store.Table<Text, Approval> { @approvals }

pub fn State.set_approval(edit self, student: Str, take approval: Approval?) {
  if approval is some(given) { @approvals.put(student, given) } else { @approvals.remove(student) }
}

// Whether the rule about accessible suites lets this group, as it is now, have this suite.
pub fn State.may_live_in(self, group: Str, suite: Suite, now: Moment) -> Bool {
  claim result == @is_eligible(group, suite, now)

  is_released = @schedule is some(schedule) and now >= schedule.accessible_cutoff
  not suite.accessible or is_released or @members_of(group).any(member => @approvals.has(member))
}

pub spec fn State.is_eligible(self, group: Text, suite: Suite, now: Moment) -> Bool {
  is_reserved = suite.accessible and not (@schedule is some(it) and now >= it.accessible_cutoff)
  not is_reserved or @has_approved_member(group)
}

spec fn State.has_approved_member(self, group: Text) -> Bool {
  any student: Text {
    @memberships.row(student)?.group == group and @approvals.row(student) is not none
  }
}

pub spec fn State.differs_only_in_approvals(self, other: State) -> Bool {
  identical(self, State { ..other, approvals: @approvals })
}

pub spec fn State.differs_only_in_memberships(self, other: State) -> Bool {
  identical(self, State { ..other, memberships: @memberships })
}

pub spec fn State.differs_only_in_wish_lists(self, other: State) -> Bool {
  identical(self, State { ..other, wish_lists: @wish_lists })
}
