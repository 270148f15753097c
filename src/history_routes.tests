import server/scenarios { day, move_clock, power_loss, start, wait }
import ./scenes { column, curator, new_file, new_site, read_as, take_order, with_server }

with scenarios

test "the history says who did what, newest first, and outlasts a power failure" {
  with_server(() => {
    delft = new_site("delft")
    new_file("wp51", ["delft"])
    new_file("wp52", [])
    _ = take_order(delft, "read")
    move_clock(day)
    wait(5s)
    read_as(delft, "a")
    power_loss()
    start([])

    first = curator().get("/files/wp51/history?limit=4")
    expect column(first, "event") == ["reported", "ordered", "expired", "ordered"]
    expect first.text_at("items.0.by") == "site:delft"
    expect first.text_at("items.0.finding.checksum") == scenes.sum("a")

    rest = curator().get("/files/wp51/history?from={first.text_at("next")}")
    expect column(rest, "event") == ["registered", "deposited"]
      and rest.text_at("items.0.by") == "marit"
    expect curator().get("/files/other/history").status() == 404
  })
}
