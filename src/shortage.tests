// Files that are at too few sites, through the real server.
import server/scenarios { day, move_clock }
import ./scenes {
  carry_out, column, curator, new_file, post_write_off, read_as, report_done, take_order,
  has_no_work, new_site, post_recheck, put_mode, put_policy, show, site_with_copy, with_delft,
}

with scenarios

fn names(query: Str) -> List<Text> { column(curator().get("/files?{query}"), "name") }

// Expects this of the only file, by itself and in every list.
fn expect_shown(status: Str, good_sites: Int) {
  expect show("wp51").text_at("status") == status
  expect show("wp51").int_at("good_sites") == good_sites
  expect column(curator().get("/files"), "status") == [status]
  expect curator().get("/files").int_at("items.0.good_sites") == good_sites
  for wanted in ["sound", "short", "overdue", "checking", "repairing"] {
    expect names("status={wanted}").size == if wanted == status { 1 } else { 0 }
  }
}

test "a file is short while it has too few good sites, and that alone orders nothing" {
  with_delft("d", delft => {
    leiden = new_site("leiden")
    revision = show("wp51").int_at("revision")
    expect_shown("sound", 1)
    expect put_policy(2).status() == 200
    expect_shown("short", 1)
    expect show("wp51").int_at("revision") == revision
    expect has_no_work(delft) and has_no_work(leiden)
    expect post_recheck().text_at("status") == "short"

    _ = site_with_copy("utrecht", "d")
    expect_shown("sound", 2)
  })
}

test "a retiring site doesn't count until it stays after all" {
  with_delft("d", _ => {
    expect put_mode("delft", "retiring").status() == 200
    expect_shown("short", 0)
    expect put_mode("delft", each("holding", "receiving")).status() == 200
    expect_shown("sound", 1)
  })
}

test "a file that wouldn't be sound isn't short" {
  (digits, status, good_sites) =
    each(("", "checking", 1), ("aa", "repairing", 1), ("d", "overdue", 2))
  with_delft("d", _ => {
    _ = site_with_copy("leiden", digits)
    expect put_policy(3).status() == 200
    move_clock(day * 400)
    expect_shown(status, good_sites)
  })
}

test "a site's files are listed by name, in full pages, and by status too" {
  with_delft("d", _ => {
    _ = new_site("leiden")
    for name in ["c", "a", "b"] { new_file(name, ["delft"]) }
    expect put_policy(2).status() == 200
    expect names("status=short&site=delft") == ["wp51"]
    expect names("status=sound&site=delft").is_empty()
    for site in ["leiden", "nowhere", "del", "x".repeat(20_000)] {
      expect names("site={site}").is_empty() and names("site={site}&status=short").is_empty()
    }

    first = curator().get("/files?site=delft&limit=2")
    expect column(first, "name") == ["a", "b"]
    expect names("site=delft&from={first.text_at("next")}") == ["c", "wp51"]
  })
}

test "a file is listed once at a site, for as long as it has a stored or released copy there" {
  with_delft("aa", delft => {
    _ = site_with_copy("leiden", "d")
    carry_out(delft, "repair")
    read_as(delft, "d")
    expect names("site=delft") == ["wp51"]
    discard = take_order(delft, "discard").text_at("items.0.id")
    expect post_write_off(2).status() == 200
    expect names("site=delft") == ["wp51"]
    expect report_done(delft, discard).status() == 204
    expect names("site=delft").is_empty()
  })
}
