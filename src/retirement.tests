// Retiring a site, through the real server.
import tasks
import server/scenarios { Reply, day, move_clock }
import ./scenes {
  carry_out, column, curator, has_no_work, new_file, post_copy, post_write_off, put_policy, read_as,
  receiving_site, set_mode, show, show_history, site_with_copy, with_delft, with_tie,
}

with scenarios

fn post_withdrawal(site: Str) -> Reply {
  curator().post("/sites/{site}/withdraw", `{"reason":"The lease has ended."}`)
}

// Returns how many copies were written off, and how many remain.
fn withdraw(site: Str) -> (Int, Int) {
  reply = post_withdrawal(site)
  (reply.int_at("written_off"), reply.int_at("remaining"))
}

test "a retiring site's copy is written off once another site has made and read one" {
  with_delft("d", delft => {
    _ = site_with_copy("leiden", "d")
    expect put_policy(2).status() == 200
    expect scenes.is_refused(post_withdrawal("delft"), "not_retiring")
    set_mode("delft", "retiring")
    expect show("wp51").text_at("status") == "short" and show("wp51").int_at("good_sites") == 1
    expect post_withdrawal("delft").body == `{"written_off":0,"remaining":1}`

    utrecht = receiving_site("utrecht")
    carry_out(utrecht, "copy")
    expect withdraw("delft") == (0, 1)
    read_as(utrecht, "d")
    revision = show("wp51").int_at("revision")
    expect withdraw("delft") == (1, 0)

    file = show("wp51")
    expect file.text_at("status") == "sound" and file.text_at("copies.0.condition") == "written_off"
    expect file.int_at("revision") == revision + 1
    entry = show_history()
    expect entry.text_at("items.0.event") == "written_off"
      and entry.text_at("items.0.by") == "marit"
    expect entry.text_at("items.0.reason") == "The lease has ended."
    expect column(curator().get("/files?site=delft"), "name").is_empty() and has_no_work(delft)
  })
}

test "a withdrawal waits for a recent reading at a site that's staying, which is ordered" {
  with_delft("d", delft => {
    leiden = site_with_copy("leiden", "d")
    move_clock(day * 8)
    set_mode("delft", "retiring")
    expect show("wp51").text_at("status") == "sound" and withdraw("delft") == (0, 1)
    expect has_no_work(delft)
    read_as(leiden, "d")
    expect withdraw("delft") == (1, 0)
    move_clock(day * 8)
    expect has_no_work(leiden)
  })
}

test "a withdrawal needs a curator, a known site and a reason" {
  with_delft("d", delft => {
    set_mode("delft", "retiring")
    expect delft.post("/sites/delft/withdraw", `{"reason":"Done."}`).status() == 403
    expect post_withdrawal("nowhere").status() == 404
    expect curator().post("/sites/delft/withdraw", each(`{}`, `{"reason":""}`)).status() == 400
  })
}

test "a withdrawal doesn't end a tie" {
  with_tie((_, _, _) => {
    set_mode("leiden", "retiring")
    expect withdraw("leiden") == (0, 1) and show("wp51").text_at("case") == "tied"
  })
}

test "a withdrawal counts copies, and not files" {
  with_delft("aa", _ => {
    expect post_copy("wp51", "delft", location: "vault/new").status() == 201
    new_file("dos", ["delft"])
    set_mode("delft", "retiring")
    expect withdraw("delft") == (0, 3)
    _ = site_with_copy("leiden", "d")
    expect withdraw("delft") == (2, 1)

    // A single write-off isn't held to the policy.
    expect post_write_off(0, "dos").text_at("status") == "no_copies"
  })
}

test "two sites that retire at the same time can't each rely on the other" {
  with_delft("d", _ => {
    _ = site_with_copy("leiden", "d")
    written_off = tasks.map(["delft", "leiden"], site => {
      set_mode(site, "retiring")
      withdraw(site).0
    })

    expect written_off.sum() <= 1
  })
}
