import server/scenarios
import ./scenes {
  curator, is_refused, new_file, new_site, post_copy, post_file, show, sum, with_server,
}

with scenarios

test "a file is deposited once, and remembers which copy came from which" {
  with_server(() => {
    (delft, _) = (new_site("delft"), new_site("leiden"))
    new_file("wp51", ["delft"])
    expect is_refused(post_file("wp51"), "name_taken")
    expect post_copy("wp51", "leiden", source: 0).status() == 201

    file = show("wp51")
    expect file.text_at("deposited") == sum("d")
    expect file.json_at("copies.0.source") == "null" and file.int_at("copies.1.source") == 0
    expect file.text_at("copies.0.condition") == "unread"
    expect show("other").status() == 404
    expect delft.get("/files/wp51").status() == 403
  })
}

test "a tie is listed as a case, until another reading settles it" {
  with_server(() => {
    (delft, leiden) = (new_site("delft"), new_site("leiden"))
    new_file("dos", [])
    new_file("wp51", ["delft", "leiden"])
    scenes.read_as(delft, "aa")
    expect curator().get("/files").int_at("items.size") == 2

    cases = curator().get("/files?status=case")
    expect cases.int_at("items.size") == 1 and cases.text_at("items.0.case") == "tied"

    scenes.read_as(leiden, "d")
    expect curator().get("/files?status=case").int_at("items.size") == 0
    file = show("wp51")
    expect file.text_at("status") == "repairing"
    expect file.int_at("evidence.0.witnesses") == 2 and file.int_at("evidence.1.witnesses") == 1
  })
}
