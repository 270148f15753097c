import server/scenarios { power_loss, start }
import ./scenes { curator, put_mode, put_policy, show, with_delft }

with scenarios

test "the settings start at one site and holding, outlast a restart and change no revision" {
  with_delft("d", delft => {
    revision = show("wp51").int_at("revision")
    expect curator().get("/policy").body == `{"min_sites":1}`
    expect curator().get("/sites").text_at("items.0.mode") == "holding"

    mode = each("holding", "receiving", "retiring")
    expect put_policy(10).body == `{"min_sites":10}`
    expect put_mode("delft", mode).text_at("mode") == mode
    power_loss()
    start([])
    expect curator().get("/policy").int_at("min_sites") == 10
    expect delft.get("/site").text_at("mode") == mode
    expect show("wp51").int_at("revision") == revision
  })
}

test "a setting has to be valid, and is for curators" {
  with_delft("d", delft => {
    expect put_policy(0).status() == 400 and put_policy(11).status() == 400
    expect put_mode("delft", "closed").status() == 400
    expect put_mode("nowhere", "holding").status() == 404
    expect delft.get("/policy").status() == 403
    expect delft.put("/policy", `{"min_sites":2}`).status() == 403
    expect delft.put("/sites/delft/mode", `{"mode":"retiring"}`).status() == 403
  })
}
