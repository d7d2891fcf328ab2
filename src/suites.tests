import server/scenarios { anonymous, kill, start }
import ./campus { bearer, coordinator, enroll, outcome, put_suite, staff, with_server }

with scenarios

test "staff enter a suite, and correct it after a crash" {
  with_server(() => {
    expect put_suite("elm-1", 2).status() == 201
    kill()
    start([])
    corrected = put_suite("elm-1", 3, accessible: true)
    expect corrected.status() == 200
    expect corrected.int_at("beds") == 3 and corrected.json_at("accessible") == "true"
  })
}

test "a suite has 1 to 50 beds and a plain id" {
  with_server(() => {
    expect [0, 1, 50, 51].map(beds => put_suite("s{beds}", beds).status()) == [400, 201, 201, 400]
    expect put_suite("Elm", 2).status() == 404
  })
}

test "only staff enter suites" {
  with_server(() => {
    body = `{"name":"Elm","beds":2,"accessible":false}`
    expect outcome(coordinator().put("/suites/elm", body)) == "403 wrong_role"
    expect anonymous().put("/suites/elm", body).status() == 401
    expect bearer("eve", "a-token-that-was-never-issued").put("/suites/elm", body).status() == 401
  })
}

test "a student sees the suites that staff haven't removed" {
  with_server(() => {
    for id in ["elm", "oak"] { expect put_suite(id, 2).status() == 201 }
    expect staff().delete("/suites/elm").status() == 204
    expect staff().delete("/suites/elm").status() == 404

    listed = enroll("ann").get("/suites")
    expect listed.int_at("items.size") == 1 and listed.text_at("items.0.name") == "Suite oak"
  })
}
