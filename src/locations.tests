// Who may have a location at a site, through the real server.
import tasks
import server/scenarios { Reply, TestClient, move_clock, wait }
import ./scenes {
  carry_out, curator, has_no_work, is_refused, new_site, post_copy, post_file, post_write_off,
  read_as, report_done, show, take_order, with_server,
}

with scenarios

const vault = "vault/wp51.img"

// Deposits wp51 and dos, and leaves Delft with the only copy of wp51, which is damaged.
fn damage_delft() -> (TestClient, TestClient) {
  (delft, leiden) = (new_site("delft"), new_site("leiden"))
  for name in ["wp51", "dos"] { expect post_file(name, size: 5).status() == 201 }
  expect post_copy("wp51", "delft", location: vault).status() == 201
  read_as(delft, "aa")
  (delft, leiden)
}

data HeldRepair { delft: TestClient, id: Text, target: Text }

// Gives Leiden a good copy too, and has Delft take its order to repair.
fn start_repair() -> HeldRepair {
  (delft, leiden) = damage_delft()
  expect post_copy("wp51", "leiden", location: vault).status() == 201
  read_as(leiden, "d")
  order = take_order(delft, "repair")
  HeldRepair { delft, id: order.text_at("items.0.id"), target: order.text_at("items.0.location") }
}

fn is_taken(reply: Reply) -> Bool { is_refused(reply, "location_taken") }

fn history() -> Text { curator().get("/files/wp51/history").json_at("items") }

test "a copy can't be registered where the file's damaged copy is" {
  with_server(() => {
    (delft, _) = damage_delft()
    (file, events) = (show("wp51"), history())
    expect is_taken(post_copy("wp51", "delft", location: vault))
    expect show("wp51").body == file.body and history() == events
    expect has_no_work(delft)
  })
}

test "a file that's restored in place is registered once the old copy is written off" {
  with_server(() => {
    (delft, _) = damage_delft()
    expect post_write_off(0).status() == 200
    expect post_copy("wp51", "delft", location: vault).status() == 201
    read_as(delft, "d")
    expect show("wp51").text_at("status") == "sound" and has_no_work(delft)
  })
}

test "a location is free once its copy is discarded" {
  with_server(() => {
    (delft, _) = damage_delft()
    expect post_copy("wp51", "delft", location: "vault/wp51-new.img").status() == 201
    read_as(delft, "d")
    discard = take_order(delft, "discard")
    expect discard.text_at("items.0.location") == vault
    expect report_done(delft, discard.text_at("items.0.id")).status() == 204
    expect post_copy("dos", "delft", location: vault).status() == 201
  })
}

test "a released copy keeps its location" {
  with_server(() => {
    HeldRepair { delft, id, .. } = start_repair()
    expect report_done(delft, id).status() == 204
    read_as(delft, "d")
    _ = take_order(delft, "discard")
    expect post_write_off(2).status() == 200
    expect is_taken(post_copy("wp51", "delft", source: 1, location: vault))
  })
}

test "an open repair takes its location at its own site, from every file" {
  with_server(() => {
    HeldRepair { delft, id, target } = start_repair()
    for name in ["wp51", "dos"] { expect is_taken(post_copy(name, "delft", location: target)) }
    expect post_copy("dos", "leiden", location: target).status() == 201
    expect report_done(delft, id).status() == 204
    expect show("wp51").int_at("copies.size") == 3
    expect show("wp51").text_at("copies.2.location") == target
  })
}

test "a repair that has expired leaves its location free" {
  with_server(() => {
    target = start_repair().target
    move_clock(24h)
    wait(1m)
    expect post_copy("wp51", "delft", source: 1, location: target).status() == 201
  })
}

test "a repair that's no longer listed keeps its location" {
  with_server(() => {
    HeldRepair { delft, target, .. } = start_repair()
    expect curator().post("/files/wp51/recheck", "").status() == 200
    expect delft.get("/orders").int_at("items.size") == 0
    expect is_taken(post_copy(each("wp51", "dos"), "delft", location: target))
  })
}

test "a repair whose copy is written off keeps its location for as long as the agent may act" {
  with_server(() => {
    HeldRepair { delft, id, target } = start_repair()
    expect post_write_off(0).status() == 200
    expect is_taken(post_copy("dos", "delft", location: target))

    // Only the reading of the restored copy is open.
    expect post_copy("wp51", "delft", source: 1, location: vault).status() == 201
    _ = take_order(delft, "read")
    expect delft.get("/orders").int_at("items.size") == 1
    expect report_done(delft, id).status() == 404

    move_clock(24h)
    wait(1m)
    expect post_copy("dos", "delft", location: target).status() == 201
    events = curator().get("/files/wp51/history")
    expect events.text_at("items.0.event") == "expired" and events.int_at("items.0.copy") == 2
    expect events.text_at("items.1.event") == "ordered"
  })
}

test "another refusal comes before a location that's taken" {
  with_server(() => {
    _ = start_repair()
    expect is_refused(post_copy("wp51", "delft", source: 2, location: vault), "no_such_source")
    expect is_refused(post_copy("wp51", "leiden", location: vault), "site_has_copy")
    expect post_file("large", size: 1_000_001).status() == 201
    expect is_refused(post_copy("large", "delft", location: vault), "file_too_large")
  })
}

test "a registration at a repair's location loses to its report, whichever comes first" {
  with_server(() => {
    HeldRepair { delft, id, target } = start_repair()
    statuses = simulate(only: [], () => tasks.map_index(3, i => match i {
      0 => report_done(delft, id).status()
      1 => post_copy("wp51", "delft", location: target).status()
      else => post_copy("dos", "delft", location: target).status()
    }))

    expect statuses == [204, 409, 409]
  })
}
