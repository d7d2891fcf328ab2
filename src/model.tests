// A whole draw of random requests, checked against a plain model that's written from SPEC.md and
// README.md. The rules only say what's refused, so this is what shows that fair requests succeed.
import json
import random
import server/scenarios { Reply, kill, start }
import ./campus {
  choose, consent, coordinator, enroll, go_to, join, march, offer, put_schedule, put_suite, outcome,
  send_invitation, staff, suite_ids, usual_schedule, wish, with_server,
}
import ./schedule { Schedule }

const names: [Str] = ["ann", "bo", "cy", "di", "ed", "flo"]

table Suite | beds: Int | accessible: Bool {
  ash       | 1         | false
  elm       | 1         | true
  fir       | 1         | false
  oak       | 2         | false
  yew       | 2         | true
}

type Progress = waiting | granted | unmet
data Wishes { suites: List<Suite>, or_any: Bool, by: Int, status: Progress = :waiting }

data Team {
  id: Text,
  members: List<Int>,
  number: Int? = none,
  suite: Suite? = none,
  wishes: Wishes? = none,
}

data Invite { to: Int, team: Text, by: Int, sent: Moment }
data Leg { student: Int, from: Suite, to: Suite }
type Status = open | done | declined | superseded | expired
data Deal { id: Text, legs: List<Leg>, agreed: List<Int>, status: Status = :open }

type Model {
  now: Moment,
  schedule: Schedule,
  turns: Int? = none,
  teams: List<Team> = [],
  invites: List<Invite> = [],
  approved: List<Int> = [],
  deals: List<Deal> = [],
}

fn Model.team_at(self, student: Int) -> Int? { @teams.find_where(it => it.members.has(student)) }
fn Model.home(self, student: Int) -> Suite? { @teams[try @team_at(student)].suite }
fn Team.is_open(self) -> Bool { @number is none and @suite is none }
fn Deal.is_open(self) -> Bool { @status is :open }

fn Model.is_too_late(self) -> Bool { @turns is none and @now >= @schedule.groups_due }

// This follows each change of the time or the schedule.
fn Model.expire_deals(edit self) {
  for edit deal in @deals {
    if deal.is_open() and @now >= @schedule.closes { deal.status = :expired }
  }
}

fn Model.suits(self, suite: Suite, residents: [Int]) -> Bool {
  not suite.accessible or @now >= march(6) or residents.any(it => @approved.has(it))
}

fn Model.turn_of(self, team: Team) -> Moment? {
  turns = try @turns
  march(3) + 10m * ((team.number else turns + 1) - 1)
}

// Time stops at each turn on the way. Teams are in the order that they were started.
fn Model.pass_time(edit self, until: Moment) {
  for turn in 0..=names.size {
    starts = march(3) + 10m * turn
    if not @now < starts <= until { continue }
    @now = starts
    for at in 0..@teams.size {
      if @turn_of(@teams[at]) == starts { @run_list(at) }
    }
  }

  @now = until
  @expire_deals()
}

// A member tries each suite by hand.
fn Model.run_list(edit self, at: Int) {
  team = copy @teams[at]
  wishes = team.wishes else return
  tries = wishes.suites + Suite.all.filter(it => wishes.or_any and not it.accessible)
  for suite in tries { _ = @pick(team.members[0], suite) }
  status: Progress = if @teams[at].suite is none { :unmet } else { :granted }
  @teams[at].wishes = Wishes { ..wishes, status }
}

// Each of these says whether the request should succeed, and if so changes the model.

fn Model.found(edit self, student: Int, reply: Reply) -> Bool {
  if @team_at(student) is not none or @is_too_late() { return false }
  @teams.push(Team { id: reply.text_at("id"), members: [student] })
  true
}

fn Model.leave(edit self, student: Int) -> Bool {
  at = @team_at(student) else return false
  if @teams[at].suite is not none { return false }
  if @teams[at].wishes is some(it) and it.by == student and it.status is :waiting {
    @teams[at].wishes = none
  }

  @teams[at].members.retain(it => it != student)
  @teams.retain(it => not it.members.is_empty())
  @invites.retain(it => it.by != student)
  true
}

fn Model.invite(edit self, by: Int, to: Int) -> Bool {
  team = copy @teams[@team_at(by) else return false]
  if not team.is_open() or team.members.has(to) { return false }
  @invites.retain(it => (it.to, it.team) != (to, team.id))
  @invites.push(Invite { to, team: team.id, by, sent: @now })
  true
}

fn Model.accept(edit self, student: Int, team: Str) -> Bool {
  found = @invites.find_where(it => it.to == student and it.team == team) else return false
  at = @teams.find_where(it => it.id == team) else return false
  if @now >= @invites[found].sent + 72h or not @teams[at].is_open() { return false }
  if @team_at(student) is not none or @is_too_late() { return false }
  @teams[at].members.push(student)
  @invites.remove(found)
  true
}

fn Model.pick(edit self, student: Int, suite: Suite) -> Bool {
  at = @team_at(student) else return false
  turns = @turns else return false
  team = copy @teams[at]
  if not march(3) + 10m * ((team.number else turns + 1) - 1) <= @now < @schedule.closes {
    return false
  }

  if team.suite is not none or @teams.any(it => it.suite == suite) { return false }
  if team.members.size != suite.beds or not @suits(suite, team.members) { return false }
  @teams[at].suite = suite
  true
}

fn Model.wish(edit self, take wishes: Wishes) -> Bool {
  at = @team_at(wishes.by) else return false
  if @turn_of(@teams[at]) is some(starts) and starts <= @now { return false }
  @teams[at].wishes = if wishes.suites.is_empty() and not wishes.or_any { none } else { wishes }
  true
}

fn Model.may_agree(self, student: Int, legs: [Leg], stays_open: Bool) -> Bool {
  march(4) <= @now < @schedule.closes
    and legs.any(leg => leg.student == student and @home(student) == leg.from)
    and (not stays_open or @deals.count(it => it.is_open() and it.agreed.has(student)) < 10)
}

fn Model.propose(edit self, student: Int, legs: [Leg], reply: Reply) -> Bool {
  if legs.any(leg => leg.from == leg.to) or not @may_agree(student, legs, stays_open: true) {
    return false
  }

  @deals.push(Deal { id: reply.text_at("id"), legs, agreed: [student] })
  true
}

fn Model.agree(edit self, student: Int, at: Int) -> Bool {
  deal = copy @deals[at]
  if not deal.is_open() { return false }
  if deal.agreed.has(student) { return march(4) <= @now < @schedule.closes }
  stays_open = deal.agreed.size + 1 < deal.legs.size
  if not @may_agree(student, deal.legs, stays_open) { return false }
  if stays_open {
    @deals[at].agreed.push(student)
    return true
  }

  var teams = copy @teams
  for edit team in teams {
    suite = team.suite else continue
    arrivals = deal.legs.filter(leg => leg.to == suite).map(leg => leg.student)
    team.members = team.members.filter(it => not deal.legs.any(leg => leg.student == it)) + arrivals
    if not arrivals.is_empty() and not @suits(suite, team.members) { return false }
  }

  @teams = teams
  @deals[at].status = :done
  for edit other in @deals {
    if other.is_open() and deal.legs.any(leg => other.agreed.has(leg.student)) {
      other.status = :superseded
    }
  }

  true
}

fn Model.decline(edit self, student: Int, at: Int) -> Bool {
  if not @deals[at].is_open() or not @deals[at].legs.any(leg => leg.student == student) {
    return false
  }

  @deals[at].status = :declined
  true
}

// What the student could pick if their turn had come, and if they were approved, which is a secret.
fn Model.choices(self, student: Int) -> List<Suite> {
  Suite.all.filter(suite => {
    var trial = Model { ..self, now: max(@now, march(4)), turns: 0, approved: [student] }
    trial.pick(student, suite)
  })
}

// The first few of these students each take the next one's place, as the model has it.
fn Model.ring(self, students: [Int]) -> List<Leg> {
  homes = students.map(it => @home(it) else Suite.ash)
  List.filled_by(students.size, i => Leg {
    student: students[i],
    from: homes[i],
    to: homes[(i + 1) % students.size],
  })
}

type Action = found | leave | invite | accept | approve | wish | pick | propose | agree | decline

fn act(edit model: Model, clients: [scenarios.TestClient], edit rng: random.Rng, action: Action) {
  var order: List<Int> = [0, 1, 2, 3, 4, 5]
  rng.shuffle(edit order)
  (me, other) = (order[0], order[1])
  (reply, should_succeed) = match action {
    :found => {
      sent = clients[me].post("/group", "")
      (sent, model.found(me, sent))
    }
    :leave => (clients[me].delete("/group"), model.leave(me))
    :invite => (send_invitation(clients[me], names[other]), model.invite(me, other))
    :accept => {
      invite = rng.choice(model.invites) else return
      student = if rng.chance(0.8) { invite.to } else { me }
      (join(clients[student], invite.team), model.accept(student, invite.team))
    }
    :approve => {
      was_approved = model.approved.has(me)
      if was_approved { model.approved.retain(it => it != me) } else { model.approved.push(me) }
      (
        coordinator()
          .call(if was_approved { "DELETE" } else { "PUT" }, "/approvals/{names[me]}", ""),
        true,
      )
    }
    :wish => {
      var suites = copy Suite.all[..]
      rng.shuffle(edit suites)
      suites.truncate(rng.below(4))
      or_any = rng.chance(0.4)
      sent = wish(clients[me], suites.map(it => it.name).join(" "), or_any)
      (sent, model.wish(Wishes { suites, or_any, by: me }))
    }
    :pick => {
      suite = Suite.all[rng.below(Suite.all.size)]
      (choose(clients[me], suite.name), model.pick(me, suite))
    }
    :propose => {
      legs = model.ring(order[..2 + rng.below(2)])
      moves = legs.map(leg => "{names[leg.student]} {leg.from.name} {leg.to.name}").join(", ")
      sent = offer(clients[me], moves)
      (sent, model.propose(me, legs, sent))
    }
    :agree | :decline => {
      if model.deals.is_empty() { return }
      at = max(model.deals.size - 1 - rng.below(4), 0)
      deal = copy model.deals[at]
      student = if rng.chance(0.9) { deal.legs[rng.below(deal.legs.size)].student } else { me }
      sent = clients[student].post("/swaps/{deal.id}/{action.name}", "")
      (sent, if action is :agree { model.agree(student, at) } else { model.decline(student, at) })
    }
  }

  expect reply.status() < 500 and (reply.status() < 300) == should_succeed
  if should_succeed { expect_same_groups(model) }
}

fn expect_same_groups(model: Model) {
  listed = staff().get("/groups")
  expect listed.int_at("items.size") == model.teams.size
  for i, team in model.teams {
    expect listed.text_at("items.{i}.id") == team.id
    expect listed.json_at("items.{i}.suite")
      == if team.suite is some(it) { "\"{it.name}\"" } else { "null" }
    expect listed.json_at("items.{i}.number")
      == if team.number is some(it) { "{it}" } else { "null" }
    expect listed.text_at("items.{i}.wishes")
      == if team.wishes is some(it) { it.status.name } else { "none" }
    size = Size(listed.int_at("items.{i}.members.size"))
    expect List.filled_by(size, j => listed.text_at("items.{i}.members.{j}.id"))
      == team.members.map(it => copy names[it]).sorted()
    expect team.suite is none or team.suite?.beds == size
  }
}

fn expect_same_deals(model: Model, clients: [scenarios.TestClient]) {
  for deal in model.deals {
    expect clients[deal.legs[0].student].get("/swaps/{deal.id}").text_at("status")
      == deal.status.name
  }
}

fn expect_same_lists(model: Model, clients: [scenarios.TestClient]) {
  for team in model.teams {
    wishes = team.wishes else continue
    shown = clients[team.members[0]].get("/group/wishes")
    expect shown.json_at("suites") == json.encode(wishes.suites.map(it => "{it.name}"))
    expect shown.json_at("or_any") == "{wishes.or_any}"
    expect shown.text_at("set_by") == names[wishes.by]
  }
}

fn expect_same_choices(model: Model, clients: [scenarios.TestClient], student: Int, limit: Size) {
  path = "/group/suites?limit={limit}"
  var page = clients[student].get(path)
  if model.team_at(student) is none {
    expect outcome(page) == "404 no_group"
    return
  }

  var left = model.choices(student).map(it => "{it.name}")
  while left.size > limit {
    expect suite_ids(page) == left[..limit].join(" ")
    left.remove_range(0, limit)
    page = clients[student].get("{path}&from={page.text_at("next")}")
  }

  expect suite_ids(page) == left.join(" ") and page.json_at("next") == "null"
}

fn reschedule(edit model: Model, schedule: Schedule) {
  expect put_schedule(schedule).status() == 200
  model.schedule = schedule
  model.expire_deals()
}

fn draw(edit model: Model) {
  expect staff().post("/lottery", "").int_at("turns") == model.teams.size
  listed = staff().get("/groups")
  model.turns = model.teams.size
  for i in 0..model.teams.size { model.teams[i].number = listed.int_at("items.{i}.number") }
  expect model.teams.filter_map(it => it.number).sorted()
    == List.filled_by(model.teams.size, i => i + 1)
}

const forming: [Action] = [:found, :invite, :invite, :accept, :accept, :leave, :wish, :wish]
const picking: [Action] = [:pick, :pick, :pick, :pick, :found, :wish]
const swapping: [Action] = [:propose, :agree, :agree, :agree]

test "a random draw goes as a plain model says" (seed: u32) with scenarios {
  set_time_limit(2m)
  with_server(() => {
    clients = names.map(name => enroll(name))
    for suite in Suite.all {
      expect put_suite(suite.name, suite.beds, suite.accessible).status() == 201
    }

    expect put_schedule(usual_schedule()).status() == 200

    // No stage starts on a deadline, since requests take a little time that the model doesn't
    // count.
    stages = [
      (march(1) + 10h, forming),
      (march(2) + 1m, forming),
      (march(2) + 2h, forming),
      (march(3) + 1m, picking),
      (march(3) + 11m, picking),
      (march(4) + 2m, picking),
      (march(5) + 3m, swapping),
      (march(6) + 4m, picking),
      (march(7) + 5m, swapping),
      (march(9) + 6m, swapping),
      (march(10) + 7m, swapping),
      (march(12) + 8m, swapping),
    ]

    var model = Model { now: march(1), schedule: usual_schedule() }, rng = random.new(seed)
    for at, (moment, likely) in stages {
      kill()
      start([])
      go_to(moment)
      model.pass_time(moment)
      if at == 2 { draw(edit model) }
      for step in 0..30 {
        if at == 1 and rng.chance(0.1) {
          groups_due = march(2) + 1h * rng.below(2)
          reschedule(edit model, Schedule { ..model.schedule, groups_due })
        }

        if moment > march(10) and rng.chance(0.2) {
          closes = march([5, 11, 13, 14][rng.below(4)])
          reschedule(edit model, Schedule { ..model.schedule, closes })
        }

        expect_same_choices(model, clients, step % names.size, limit: 1 + step / 10)
        actions: [Action] = if rng.chance(0.75) { likely } else { Action.all }
        act(edit model, clients, edit rng, actions[rng.below(actions.size)])
      }

      expect_same_deals(model, clients)
      expect_same_lists(model, clients)
    }
  })
}
