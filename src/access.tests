// What an agent can't learn. Each scene runs in two worlds, and what it's sent has to be the same.
import json
import server/scenarios { Reply, TestClient, anonymous }
import server/two_worlds
import ./scenes {
  curator, new_file, new_site, post_copy, read_as, report_sum, sum, take_order, with_server,
}

with scenarios

fn deposit_with(digit: Str) -> Reply {
  body = json.object().put("name", "wp51").put("title", "Disk").put("size", 100)
  curator().post("/files", body.put("checksum", sum(digit)).finish())
}

// A decision's refusal would say whether some copy has a checksum.
fn expect_no_decision(agent: TestClient) {
  guess =
    json.object().put("checksum", sum("a")).put("revision", 2).put("reason", "A guess.").finish()
  expect agent.post("/files/wp51/decision", guess).status() == 403
  expect anonymous().post("/files/wp51/decision", guess).status() == 401
}

// A withdrawal's counts would say whether other sites' copies are good.
fn expect_no_withdrawal(agent: TestClient) {
  expect agent.post("/sites/delft/withdraw", `{"reason":"A guess."}`).status() == 403
  expect anonymous().post("/sites/delft/withdraw", `{"reason":"A guess."}`).status() == 401
}

test "an agent that's told to read a file isn't told which checksum is expected" {
  two_worlds.run(with_server, worlds => {
    delft = new_site("delft")
    _ = worlds.secretly_either(
      owner: curator(),
      outsiders: [delft, anonymous()],
      () => deposit_with("a"),
      () => deposit_with("b"),
    )

    expect post_copy("wp51", "delft").status() == 201
    id = take_order(delft, "read").text_at("items.0.id")
    expect delft.post("/orders/{id}/report", `{"result":"done"}`).status() == 409
    expect_no_decision(delft)
    expect_no_withdrawal(delft)
  })
}

test "an agent can't tell what another site has been ordered to do" {
  two_worlds.run(with_server, worlds => {
    (delft, leiden) = (new_site("delft"), new_site("leiden"))
    new_file("wp51", ["delft", "leiden"])
    _ = take_order(delft, "read")
    _ = worlds.secretly(
      owner: leiden,
      outsiders: [delft, anonymous()],
      () => take_order(leiden, "read"),
    )
  })
}

test "an agent can't copy another site's reading of the same file" {
  two_worlds.run(with_server, worlds => {
    (delft, leiden) = (new_site("delft"), new_site("leiden"))
    new_file("wp51", ["delft", "leiden"])
    id = take_order(leiden, "read").text_at("items.0.id")
    _ = worlds.secretly_either(
      owner: curator(),
      outsiders: [delft, anonymous()],
      () => report_sum(leiden, id, "d"),
      () => report_sum(leiden, id, "a"),
    )

    _ = take_order(delft, "read")
    expect_no_decision(delft)
    expect_no_withdrawal(delft)
  })
}
