import server/scenarios { anonymous, kill, start }
import ./scenes { new_site, agent_with_key, curator, post_site, with_server }

with scenarios

test "a curator adds a site once, and it outlasts a kill" {
  with_server(() => {
    expect anonymous().post("/sites", `{}`).status() == 401
    expect post_site("delft").status() == 201
    kill()
    start([])
    expect post_site("delft").status() == 409
    expect post_site("a/b").status() == 400
    expect post_site("leiden", daily_bytes: -1).status() == 400
  })
}

test "an agent signs in with its site's latest key, and can't act as a curator" {
  with_server(() => {
    first = new_site("delft")
    expect first.get("/site").text_at("name") == "delft"
    expect first.get("/sites").status() == 403
    expect first.post("/sites/delft/key", "").status() == 403
    expect curator().get("/site").status() == 403

    second = agent_with_key("delft", curator().post("/sites/delft/key", ""))
    expect first.get("/site").status() == 401
    expect second.get("/site").status() == 200
  })
}

test "a curator changes a site's limits" {
  with_server(() => {
    _ = new_site("delft")
    limits = `{"daily_bytes":5,"daily_files":6}`
    expect curator().put("/sites/delft/limits", limits).status() == 200
    expect curator().put("/sites/breda/limits", limits).status() == 404

    sites = curator().get("/sites")
    expect sites.int_at("items.size") == 1
    expect sites.int_at("items.0.daily_bytes") == 5 and sites.int_at("items.0.daily_files") == 6
  })
}
