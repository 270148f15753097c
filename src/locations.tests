// Who may have a location at a site, through the real server.
import json { Json }
import random
import tasks
import server/scenarios { Reply, TestClient, checkpoint, move_clock }
import ./scenes {
  curator, has_no_work, is_refused, new_file, pass_a_day, post_copy, post_file, post_write_off,
  read_as, report_done, report_sum, show, show_history, take_order, with_damage, with_delft,
}

with scenarios

const vault = "vault/f"

// Runs a scene with Delft's agent, and the id and the location of the repair that it has taken. A
// second file, dos, has no copies.
fn with_held_repair(scene: fn(TestClient, Text, Text)) {
  with_damage((delft, _) => {
    new_file("dos", [])
    order = take_order(delft, "repair")
    scene(delft, order.text_at("items.0.id"), order.text_at("items.0.location"))
  })
}

fn is_taken(reply: Reply) -> Bool { is_refused(reply, "location_taken") }

test "a copy can't be registered where the file's damaged copy is" {
  with_delft("aa", delft => {
    (file, events) = (show("wp51"), show_history().body)
    expect is_taken(post_copy("wp51", "delft", location: vault))
    expect show("wp51").body == file.body and show_history().body == events
    expect has_no_work(delft)
  })
}

test "a file that's restored in place is registered once the old copy is written off" {
  with_delft("aa", delft => {
    expect post_write_off(0).status() == 200
    expect post_copy("wp51", "delft", location: vault).status() == 201
    read_as(delft, "d")
    expect show("wp51").text_at("status") == "sound" and has_no_work(delft)
  })
}

test "a location is free once its copy is discarded" {
  with_delft("aa", delft => {
    expect post_copy("wp51", "delft", location: "vault/wp51-new.img").status() == 201
    read_as(delft, "da")
    discard = take_order(delft, "discard")
    expect discard.text_at("items.0.location") == vault
    expect report_done(delft, discard.text_at("items.0.id")).status() == 204
    new_file("dos", [])
    expect post_copy("dos", "delft", location: vault).status() == 201
  })
}

test "a released copy keeps its location" {
  with_held_repair((delft, id, _) => {
    expect report_done(delft, id).status() == 204
    read_as(delft, "d")
    _ = take_order(delft, "discard")
    expect post_write_off(2).status() == 200
    expect is_taken(post_copy("wp51", "delft", source: 1, location: vault))
  })
}

test "an open repair takes its location at its own site, from every file" {
  with_held_repair((delft, id, target) => {
    for name in ["wp51", "dos"] { expect is_taken(post_copy(name, "delft", location: target)) }
    expect post_copy("dos", "leiden", location: target).status() == 201
    expect report_done(delft, id).status() == 204
    expect show("wp51").int_at("copies.size") == 3
    expect show("wp51").text_at("copies.2.location") == target
  })
}

test "a repair that has expired leaves its location free" {
  with_held_repair((_, _, target) => {
    pass_a_day()
    expect post_copy("wp51", "delft", source: 1, location: target).status() == 201
  })
}

test "a repair that's no longer listed keeps its location" {
  with_held_repair((delft, _, target) => {
    expect curator().post("/files/wp51/recheck", "").status() == 200
    expect delft.get("/orders").int_at("items.size") == 0
    expect is_taken(post_copy(each("wp51", "dos"), "delft", location: target))
  })
}

test "a repair whose copy is written off keeps its location for as long as the agent may act" {
  with_held_repair((delft, id, target) => {
    expect post_write_off(0).status() == 200
    expect is_taken(post_copy("dos", "delft", location: target))

    // Only the reading of the restored copy is open.
    expect post_copy("wp51", "delft", source: 1, location: vault).status() == 201
    _ = take_order(delft, "read")
    expect delft.get("/orders").int_at("items.size") == 1
    expect report_done(delft, id).status() == 404

    pass_a_day()
    expect post_copy("dos", "delft", location: target).status() == 201
    events = show_history()
    expect events.text_at("items.0.event") == "expired" and events.int_at("items.0.copy") == 2
    expect events.text_at("items.1.event") == "ordered"
  })
}

test "another refusal comes before a location that's taken" {
  with_held_repair((_, _, _) => {
    expect is_refused(post_copy("wp51", "delft", source: 2, location: vault), "no_such_source")
    expect is_refused(post_copy("wp51", "leiden", location: vault), "site_has_copy")
    expect post_file("large", size: 1_000_001).status() == 201
    expect is_refused(post_copy("large", "delft", location: vault), "file_too_large")
  })
}

test "a registration at a repair's location loses to its report, whichever comes first" {
  with_held_repair((delft, id, target) => {
    statuses = simulate(only: [], () => tasks.map_index(3, i => match i {
      0 => report_done(delft, id).status()
      1 => post_copy("wp51", "delft", location: target).status()
      else => post_copy("dos", "delft", location: target).status()
    }))

    expect statuses == [204, 409, 409]
  })
}

data Place { site: Text, location: Text }
data ShownCopy { site: Text, location: Text, condition: Text }
data ShownFile is Json { copies: List<ShownCopy> }
data HeldOrder is Json { id: Text, action: Text, location: Text, expires: Moment }
data Batch is Json { items: List<HeldOrder> }

const sites: List<Text> = ["delft", "leiden"]
const files: List<Text> = ["wp51", "dos"]

// What curators and agents know, from the service's replies alone.
type Library {
  agents: List<TestClient>,
  places: List<Place> = [],            // the ones that a curator may try
  held: List<(Size, HeldOrder)> = [],  // by site: orders that are neither recorded nor expired
}

// The conditions of the copies at a place that are neither discarded nor written off.
fn copies_at(place: Place) -> List<Text> {
  files
    .flat_map(name => json.decode<ShownFile>(show(name).body).copies)
    .filter(it => it.site == place.site and it.location == place.location)
    .map(it => it.condition)
    .filter(condition => condition != "discarded" and condition != "written_off")
}

fn Library.register(self, name: Str, place: Place) {
  is_free = copies_at(place).is_empty() and not @held.any(((site, order)) => {
    order.action == "repair" and sites[site] == place.site and order.location == place.location
  })

  reply = post_copy(name, place.site, location: place.location)
  if is_refused(reply, "site_has_copy") { return }
  expect if is_free { reply.status() == 201 } else { is_taken(reply) }
}

fn Library.ask(edit self, site: Size) {
  for order in json.decode<Batch>(@agents[site].post("/orders", "").body).items {
    if order.action == "repair" {
      @places.push(Place { site: sites[site], location: order.location })
    }

    @held.push((site, order))
  }
}

// Agents carry out what they hold, whether or not it's still listed.
fn Library.work(edit self, index: Size, digit: Str) {
  (site, order) = @held[index]
  reply = if order.action == "read" {
    report_sum(@agents[site], order.id, digit)
  } else {
    hit = copies_at(Place { site: sites[site], location: order.location })
    expect hit == if order.action == "discard" { ["released"] } else { [] }
    report_done(@agents[site], order.id)
  }

  // Writing off a copy closes its order.
  if reply.status() == 404 { return }
  expect reply.status() == 204
  _ = @held.remove(index)
}

// Has the curator write off a copy that's about to be deleted or replaced, if there is one.
fn Library.interfere(self) {
  if @held.all(((_, order)) => order.action == "read") { return }
  copies = json.decode<ShownFile>(show("wp51").body).copies
  doomed = copies.find_where(it => it.condition == "damaged" or it.condition == "released")
  expect post_write_off(doomed else return).status() is 200 | 409
}

fn Library.take_random_step(edit self, edit rng: random.Rng) {
  name = files[rng.below(2)]
  match rng.below(20) {
    0..=1 => @register(name, @places[rng.below(@places.size)])
    2..=3 => @register(name, @places[@places.size - 1])
    4 => expect post_write_off(rng.below(4), name).status() is 200 | 409
    5..=6 => @interfere()
    7..=8 => {
      move_clock(13h)
      now = Moment.from_ms(checkpoint().at)
      @held.retain(((_, order)) => now < order.expires)
    }
    9..=13 => @ask(Size(rng.below(2)))
    else => if not @held.is_empty() {
      @work(Size(rng.below(@held.size)), if rng.below(4) == 0 { "b" } else { "d" })
    }
  }

  // Whatever has happened, nothing can be put in the way of an order that an agent holds.
  for (site, order) in @held {
    if order.action == "read" { continue }
    expect post_copy(name, sites[site], location: order.location).status() == 409
  }
}

test "just the free locations are given out, and no order destroys another copy" (seed: u64) {
  set_time_limit(5m)
  steps_taken = each(0..4)
  with_damage((delft, leiden) => {
    new_file("dos", [])
    var rng = random.new(seed), library = Library { agents: [delft, leiden] }
    for site in sites {
      for location in [vault, "spare"] { library.places.push(Place { site, location }) }
    }

    // It starts with Delft holding its repair, the replacement's reading, its discard or nothing.
    library.ask(0)
    for _ in 0..steps_taken {
      library.work(0, "d")
      library.ask(0)
    }

    for _ in 0..40 { library.take_random_step(edit rng) }
    for place in library.places { expect copies_at(place).size <= 1 }
  })
}
