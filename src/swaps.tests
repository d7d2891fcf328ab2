import server/scenarios { TestClient }
import ./campus { enroll, go_to, march, move_in, offer, outcome, with_server }

with scenarios

// Ann, Bo and Cy live alone in elm, oak and yew, and swaps are open.
fn three_singles() -> (TestClient, TestClient, TestClient) {
  (ann, bo, cy) = (enroll("ann"), enroll("bo"), enroll("cy"))
  move_in([("elm", [ann]), ("oak", [bo]), ("yew", [cy])])
  (ann, bo, cy)
}

const ann_and_bo = "ann elm oak, bo oak elm"

test "only those in a swap can see it or decline it" {
  with_server(() => {
    (ann, bo, cy) = three_singles()
    id = offer(ann, ann_and_bo).text_at("id")
    expect bo.get("/swaps").json_at("items.0.agreed") == `["ann"]`
    expect cy.get("/swaps").int_at("items.size") == 0
    expect cy.get("/swaps/{id}").status() == 404
    expect cy.post("/swaps/{id}/decline", "").status() == 404

    expect bo.post("/swaps/{id}/decline", "").status() == 200
    expect ann.get("/swaps/{id}").text_at("status") == "declined"
    expect outcome(ann.post("/swaps/{id}/decline", "")) == "409 swap_ended"
  })
}

test "a proposal has to be a trade that its proposer can make" {
  with_server(() => {
    (ann, _, _) = three_singles()
    for moves in [
      "ann elm oak",
      "ann elm oak, bo oak yew",
      "ann elm elm, bo oak oak",
      "ann elm oak, ann oak elm",
      "ann elm oak, cy elm oak, bo oak elm",
    ] {
      expect offer(ann, moves).status() == 400
    }

    expect outcome(offer(ann, "ann elm oak, zed oak elm")) == "404 no_student"
    expect outcome(offer(ann, "ann elm ash, bo ash elm")) == "404 no_suite"
    expect outcome(offer(ann, "bo oak yew, cy yew oak")) == "403 not_in_swap"
    expect outcome(offer(ann, "ann yew oak, bo oak yew")) == "409 not_your_suite"

    // Ann isn't told that she's wrong about where Bo lives.
    expect outcome(offer(ann, "ann elm yew, bo yew elm")) == "201"
  })
}

test "swaps are proposed in their period, and expire at its end" {
  with_server(() => {
    (ann, _, _) = three_singles()
    id = offer(ann, ann_and_bo).text_at("id")
    for (moment, status) in [(march(4) - 2m, "open"), (march(9), "expired")] {
      go_to(moment)
      expect outcome(offer(ann, ann_and_bo)) == "409 not_time_to_swap"
      expect ann.get("/swaps/{id}").text_at("status") == status
    }
  })
}

test "a student agrees to 10 open swaps at most, and proposes 100 in all" {
  set_time_limit(120s)
  with_server(() => {
    (ann, bo, _) = three_singles()
    for _ in 0..10 {
      ids = List.filled_by(10, _ => offer(ann, ann_and_bo).text_at("id"))
      expect outcome(offer(ann, ann_and_bo)) == "409 too_many"
      for id in ids { expect bo.post("/swaps/{id}/decline", "").status() == 200 }
    }

    expect outcome(offer(ann, ann_and_bo)) == "409 too_many"
    expect outcome(offer(bo, ann_and_bo)) == "201"
  })
}
