import server/scenarios { anonymous, kill, start }
import ./scenes { post_site, with_server }

with scenarios

test "a curator adds a site once, and it outlasts a kill" {
  with_server(() => {
    expect anonymous().post("/sites", `{}`).status() == 401
    expect post_site("delft").status() == 201
    kill()
    start([])
    expect post_site("delft").status() == 409
    expect post_site("a/b").status() == 400
    expect post_site("leiden", daily_bytes: -1).status() == 400
  })
}
