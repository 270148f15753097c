// The JSON that an agent is sent. Each copy has a location of its own, so that none can stand in
// for another.
import server/scenarios { Reply, TestClient }
import ./scenes {
  new_site, post_copy, post_file, read_as, report_done, report_sum, take_order, with_server,
}

with scenarios

// Expects the order to have just these fields, both when it's given and when it's listed. Returns
// its id, which `fields` writes as ID.
fn expect_order(agent: TestClient, action: Str, fields: Str) -> Text {
  given = take_order(agent, action)
  (id, expires) = (given.text_at("items.0.id"), given.text_at("items.0.expires"))
  expected = `{"id":"ID","action":"ACTION","file":"wp51","size":100,FIELDS,"expires":"EXPIRES"}`
    .replace("FIELDS", fields)
    .replace("ACTION", action)
    .replace("EXPIRES", expires)
    .replace("ID", id)

  expect given.json_at("items") == "[{expected}]"
  expect agent.get("/orders").json_at("items") == "[{expected}]"
  id
}

test "an agent is told where to read, where to copy from and to, and what to delete" {
  with_server(() => {
    (delft, leiden) = (new_site("delft"), new_site("leiden"))
    expect post_file("wp51").status() == 201
    expect post_copy("wp51", "leiden", location: "tape/7").status() == 201
    expect post_copy("wp51", "delft", location: "disk/3").status() == 201
    first = expect_order(leiden, "read", `"location":"tape/7"`)
    expect report_sum(leiden, first, "d").status() == 204
    read_as(delft, "aa")

    from_leiden = `"location":"replacements/ID","source":{"site":"leiden","location":"tape/7"}`
    repair = expect_order(delft, "repair", from_leiden)
    expect report_done(delft, repair).status() == 204
    check = expect_order(delft, "read", "\"location\":\"replacements/{repair}\"")
    expect report_sum(delft, check, "d").status() == 204
    _ = expect_order(delft, "discard", `"location":"disk/3"`)
  })
}

test "an agent is told where to make a new copy, and from where" {
  with_server(() => {
    (delft, leiden) = (new_site("delft"), scenes.receiving_site("leiden"))
    expect post_file("wp51").status() == 201 and scenes.put_policy(2).status() == 200
    expect post_copy("wp51", "delft", location: "disk/3").status() == 201
    read_as(delft, "d")
    from_delft = `"location":"copies/ID/wp51","source":{"site":"delft","location":"disk/3"}`
    _ = expect_order(leiden, "copy", from_delft)
  })
}
