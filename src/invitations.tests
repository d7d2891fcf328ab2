import tasks
import server/scenarios { move_clock }
import ./campus {
  enroll, form_group, go_to, join, march, members, outcome, put_schedule, send_invitation,
  usual_schedule, with_server,
}

with scenarios

test "an invited student joins only by accepting, and can use an invitation once" {
  with_server(() => {
    (ann, bo, cy) = (enroll("ann"), enroll("bo"), enroll("cy"))
    group = form_group([ann])
    expect send_invitation(ann, "bo").status() == 201
    expect members(ann) == ["ann"]
    expect ann.get("/group/invitations").text_at("items.0.student") == "bo"
    expect bo.get("/invitations").text_at("items.0.members.0.id") == "ann"
    expect outcome(join(cy, group)) == "404 no_invitation"

    expect join(bo, group).status() == 200
    expect members(ann) == ["ann", "bo"]
    expect outcome(send_invitation(ann, "bo")) == "409 already_member"
    expect outcome(send_invitation(ann, "nobody")) == "404 no_student"
    expect bo.delete("/group").status() == 204
    expect outcome(join(bo, group)) == "404 no_invitation"
  })
}

type Ending = declined | withdrawn | inviter_left | expired

test "an invitation can end before it's accepted" {
  ending = each(Ending.all)
  with_server(() => {
    (ann, bo, cy) = (enroll("ann"), enroll("bo"), enroll("cy"))
    group = form_group([ann, bo])
    expect send_invitation(ann, "cy").status() == 201
    move_clock(72h - 1m)
    expect cy.get("/invitations").int_at("items.size") == 1

    match ending {
      :declined => expect cy.post("/invitations/{group}/decline", "").status() == 204
      :withdrawn => expect bo.delete("/group/invitations/cy").status() == 204
      :inviter_left => expect ann.delete("/group").status() == 204
      :expired => move_clock(1m)
    }

    expect cy.get("/invitations").int_at("items.size") == 0
    expect bo.get("/group/invitations").int_at("items.size") == 0
    expect outcome(join(cy, group)) == "404 no_invitation"
  })
}

test "a group sees only its own invitations, and a member who leaves ends only theirs" {
  with_server(() => {
    (ann, bo, cy, di, ed) = (enroll("ann"), enroll("bo"), enroll("cy"), enroll("di"), enroll("ed"))
    _ = (form_group([ann, bo]), form_group([cy]))
    for (member, invitee) in [(ann, di), (bo, ed), (cy, di)] {
      expect send_invitation(member, invitee.name).status() == 201
    }

    expect [ann, cy].map(it => it.get("/group/invitations").int_at("items.size")) == [2, 1]
    expect outcome(cy.delete("/group/invitations/ed")) == "404 no_invitation"

    expect ann.delete("/group").status() == 204
    for (invitee, inviter) in [(di, "cy"), (ed, "bo")] {
      received = invitee.get("/invitations")
      expect received.int_at("items.size") == 1
        and received.text_at("items.0.invited_by") == inviter
    }
  })
}

test "inviting someone again gives them another 72 hours" {
  with_server(() => {
    (ann, bo) = (enroll("ann"), enroll("bo"))
    group = form_group([ann])
    for _ in 0..2 {
      expect send_invitation(ann, "bo").status() == 201
      move_clock(72h - 1m)
    }

    expect join(bo, group).status() == 200
  })
}

test "a student who accepts two invitations at once joins one group, and keeps the other invitation" {
  with_server(() => {
    hosts = [enroll("ann"), enroll("bo")]
    cy = enroll("cy")
    ids = hosts.map(host => form_group([host]))
    for host in hosts { expect send_invitation(host, "cy").status() == 201 }

    outcomes = simulate(only: [], () => tasks.map_index(2, i => outcome(join(cy, ids[i]))))
    expect outcomes.sorted() == ["200", "409 already_in_group"]
    expect hosts.count(host => members(host).has("cy")) == 1
    expect cy.get("/invitations").int_at("items.size") == 1
  })
}

test "a group has at most 100 live invitations and 50 members" {
  set_time_limit(120s)
  with_server(() => {
    ann = enroll("ann")
    group = form_group([ann])
    others = List.filled_by(101, i => enroll("s{i}"))
    for other in others[..100] { expect send_invitation(ann, other.name).status() == 201 }
    expect outcome(send_invitation(ann, "s100")) == "409 too_many"
    expect send_invitation(ann, "s0").status() == 201

    for other in others[..49] { expect join(other, group).status() == 200 }
    expect outcome(join(others[49], group)) == "409 group_full"

    // That comes before the deadline's refusal.
    expect put_schedule(usual_schedule()).status() == 200
    go_to(march(2))
    expect outcome(join(others[49], group)) == "409 group_full"
  })
}

test "a student who is in a group is told that the other is full, before and at groups_due" {
  set_time_limit(120s)
  with_server(() => {
    (dee, eve) = (enroll("dee"), enroll("eve"))
    expect put_schedule(usual_schedule()).status() == 200
    (_, eves) = (form_group([dee]), form_group([eve]))
    expect send_invitation(eve, "dee").status() == 201
    for i in 0..49 {
      other = enroll("s{i}")
      expect send_invitation(eve, other.name).status() == 201 and join(other, eves).status() == 200
    }

    for moment in [march(2) - 1s, march(2)] {
      go_to(moment)
      expect outcome(join(dee, eves)) == "409 group_full"
    }
  })
}

test "an invitation that expires makes room for another, and the live ones still count" {
  set_time_limit(120s)
  with_server(() => {
    ann = enroll("ann")
    _ = form_group([ann])
    others = List.filled_by(102, i => enroll("s{i}"))
    expect send_invitation(ann, "s0").status() == 201
    move_clock(1h)
    for other in others[1..100] { expect send_invitation(ann, other.name).status() == 201 }

    move_clock(71h - 1m)
    expect outcome(send_invitation(ann, "s100")) == "409 too_many"
    move_clock(1m)
    expect outcome(send_invitation(ann, "s100")) == "201"
    expect outcome(send_invitation(ann, "s101")) == "409 too_many"
    expect ann.get("/group/invitations").int_at("items.size") == 100
  })
}
