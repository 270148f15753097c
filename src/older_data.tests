// Starts the real server on data that an earlier version could have saved. No request can make that
// today, so a program without `State.rules` writes it.
import server/rules
import server/saved_state { Tx }
import server/scenarios { TestClient, checkpoint, move_clock, run_command }
import server/store
import ./file { File, Origin }
import ./main
import ./samples { file_of, start, with_order }
import ./scenes {
  curator, has_no_work, is_refused, listed_ids, pass_a_day, post_move, post_write_off, read_as,
  report_done, show, take_order,
}
import ./site { Limits, Site }

with scenarios

type Unchecked {
  sites: store.Table<Text, Site> = store.Table(),
  files: store.Table<Text, File> = store.Table(),
}

Unchecked is store.Tables

Unchecked is saved_state.Stored {
  fn rules(_before: Unchecked, _after: Unchecked, edit _tx: Tx) {}
}

const unchecked = saved_state.Database<Unchecked>.new()
const limits = Limits { daily_bytes: 1_000_000, daily_files: 1000 }

fn save_unchecked(wp51: File, dos: File) {
  with saved_state.Store = unchecked.open() {
    unchecked.change(rules.no_caller(), (state, _) => {
      for name in ["site0", "site1"] { state.sites.put(name, Site { limits, key_hash: name }) }
      state.files.put("wp51", wp51)
      state.files.put("dos", dos)
    })
  }
}

// Runs a scene on these saved files, with the agent of site0.
fn with_saved(wp51: File, dos: File, scene: fn(TestClient)) {
  scenarios.run(
    main.main,
    autostart: false,
    other_programs: _ => {
      save_unchecked(wp51, dos) catch _ { return 1 }
      0
    },
    () => {
      move_clock(start - Moment.from_ms(checkpoint().at))
      expect run_command("", program: "old-release").exit_code == 0
      scenarios.start([scenes.curator_setting])
      scene(scenes.agent_with_key("site0", curator().post("/sites/site0/key", "")))
    },
  )
}

// ## Clashes, where two things have one location

test "a location that two copies share isn't discarded, and a write-off ends the clash" {
  with_saved(file_of("aa ?=0"), file_of(""), agent => {
    read_as(agent, "d")
    expect has_no_work(agent)
    expect post_write_off(0).text_at("status") == "sound" and has_no_work(agent)
  })
}

test "a copy that moves from a shared location has the one that it leaves read again" {
  with_saved(file_of("d d d=0"), file_of(""), agent => {
    expect post_move(2, "vault/0").status() == 200 and has_no_work(agent)
    expect post_move(2, "shelf").status() == 200
    expect scenes.column(agent.post("/orders", ""), "location") == ["vault/0", "shelf"]
  })
}

// The site holds order 1, to discard copy 0, where copy 2 is too.
fn file_with_discard() -> File { with_order("aa d d=0", :discard) }

test "an open discard of another copy's location is neither listed nor ordered again" {
  with_saved(file_with_discard(), file_of(""), agent => {
    expect listed_ids(agent).is_empty()
    expect is_refused(post_write_off(0), "discard_pending")
    pass_a_day()
    expect has_no_work(agent)
    expect post_write_off(0).text_at("status") == "sound"
  })
}

test "if that discard is carried out anyway, the other copy is read again" {
  with_saved(file_with_discard(), file_of(""), agent => {
    expect report_done(agent, "1").status() == 204
    expect take_order(agent, "read").text_at("items.0.location") == "vault/0"
    expect show("wp51").text_at("copies.1.next_reading") == "{start + 2160h}"
  })
}

test "an open repair at the file's own copy isn't listed, and if it's done that copy is reread" {
  var wp51 = with_order("aa d d@0", :repair(1))
  wp51.replicas[2].location = "replacements/1"
  with_saved(wp51, file_of(""), agent => {
    expect listed_ids(agent).is_empty()
    expect report_done(agent, "1").status() == 204
    expect show("wp51").int_at("copies.size") == 3

    // The damaged copy is kept until what was written has passed.
    read_as(agent, "d")
    expect take_order(agent, "discard").text_at("items.0.location") == "vault/0"
  })
}

test "an open repair at another file's copy is neither listed nor recorded, while that's there" {
  var dos = file_of("d")
  dos.replicas[0].location = "replacements/1"
  with_saved(with_order("aa d", :repair(1)), dos, agent => {
    expect listed_ids(agent).is_empty()
    before = show("wp51").body
    expect report_done(agent, "1").status() == 409
    expect show("wp51").body == before

    expect post_write_off(0, "dos").status() == 200
    expect listed_ids(agent) == ["1"] and report_done(agent, "1").status() == 204
  })
}

// ## Copies whose origin or move wasn't saved

test "a copy whose origin wasn't saved is taken for a registered one, unless a repair wrote there" {
  written = "replacements/{"0a".repeat(16)}"
  var wp51 = file_of("aa d ?<1@0")
  wp51.replicas[2].location = each(written, "./vault/0", "replacements/../vault/0")
  with_saved(wp51, file_of(""), agent => {
    read_as(agent, "d")
    action = if wp51.replicas[2].location == written { "discard" } else { "read" }
    expect take_order(agent, action).text_at("items.0.location") == "vault/0"
  })
}

test "once such a copy has moved, the damaged one is read again whatever its origin" {
  written = "replacements/{"0a".repeat(16)}"
  is_repair = each(true, false)
  var wp51 = file_of("aa d ?<1@0")
  if is_repair { wp51.replicas[2].location = written }
  with_saved(wp51, file_of(""), agent => {
    expect post_move(2, if is_repair { "shelf" } else { written }).status() == 200
    read_as(agent, "d")
    expect take_order(agent, "read").text_at("items.0.location") == "vault/0"
  })
}

test "a copy whose move wasn't saved with it is known by not being where its order wrote" {
  id = "0a".repeat(16)
  (origin, written) =
    each((Origin.repair, "replacements/{id}"), (Origin.copy_order, "copies/{id}/wp51"))
  has_moved = each(true, false)
  var wp51 = file_of("aa d d-<1@0")
  wp51.replicas[2].origin = origin
  wp51.replicas[2].location = if has_moved { "link/0" } else { written }
  with_saved(wp51, file_of(""), agent => {
    read_as(agent, "d")
    action = if has_moved { "read" } else { "discard" }
    expect take_order(agent, action).text_at("items.0.location") == "vault/0"
  })
}
