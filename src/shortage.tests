// Files that are at too few sites, through the real server.
import server/scenarios { day, move_clock }
import ./scenes {
  carry_out, column, curator, expect_status, has_no_work, new_file, new_site, post_recheck,
  post_write_off, put_mode, put_policy, read_as, report_done, show, site_with_copy, take_order,
  with_delft,
}

with scenarios

fn names(query: Str) -> List<Text> { column(curator().get("/files?{query}"), "name") }

test "a file is short while it has too few good sites, and that alone orders nothing" {
  with_delft("d", delft => {
    leiden = new_site("leiden")
    revision = show("wp51").int_at("revision")
    expect_status("sound", good_sites: 1)
    expect put_policy(2).status() == 200
    expect_status("short", good_sites: 1)
    expect show("wp51").int_at("revision") == revision
    expect has_no_work(delft) and has_no_work(leiden)
    expect post_recheck().text_at("status") == "short"

    _ = site_with_copy("utrecht", "d")
    expect_status("sound", good_sites: 2)
  })
}

test "a retiring site doesn't count until it stays after all" {
  with_delft("d", _ => {
    expect put_mode("delft", "retiring").status() == 200
    expect_status("short", good_sites: 0)
    expect put_mode("delft", each("holding", "receiving")).status() == 200
    expect_status("sound", good_sites: 1)
  })
}

test "a file that wouldn't be sound isn't short" {
  (digits, status, good_sites) =
    each(("", "checking", 1), ("aa", "repairing", 1), ("d", "overdue", 2))
  with_delft("d", _ => {
    _ = site_with_copy("leiden", digits)
    expect put_policy(3).status() == 200
    move_clock(day * 400)
    expect_status(status, good_sites)
  })
}

test "a site's files are listed by name, in full pages, and by status too" {
  with_delft("d", _ => {
    _ = new_site("leiden")
    for name in ["c", "a", "b"] { new_file(name, ["delft"]) }
    expect put_policy(2).status() == 200
    expect names("status=short&site=delft") == ["wp51"]
    expect names("status=sound&site=delft").is_empty()
    for site in ["leiden", "nowhere", "del", "x".repeat(20_000)] {
      expect names("site={site}").is_empty() and names("site={site}&status=short").is_empty()
    }

    first = curator().get("/files?site=delft&limit=2")
    expect column(first, "name") == ["a", "b"]
    expect names("site=delft&from={first.text_at("next")}") == ["c", "wp51"]
  })
}

test "a file is listed once at a site, for as long as it has a stored or released copy there" {
  with_delft("aa", delft => {
    _ = site_with_copy("leiden", "d")
    carry_out(delft, "repair")
    read_as(delft, "d")
    expect names("site=delft") == ["wp51"]
    discard = take_order(delft, "discard").text_at("items.0.id")
    expect post_write_off(2).status() == 200
    expect names("site=delft") == ["wp51"]
    expect report_done(delft, discard).status() == 204
    expect names("site=delft").is_empty()
  })
}
