import ./file { Standing }
import ./policy { MinSites }
import ./samples { copy_order_for, file_of, start }

fn policy_of(min_sites: MinSites, retiring: List<Text> = []) -> Policy {
  Policy { min_sites, receiving: ["new", "site1"], retiring }
}

test "a copy in any condition covers a file, once for each site" {
  expect covering_sites(file_of("d ? a aa"), Policy {}) == 4
  expect covering_sites(file_of("aa d@0 d"), Policy {}) == 2
}

test "a site that has given up, or only has a copy that's on its way out, covers nothing" {
  expect covering_sites(file_of("aa bb@0 cc@0 d"), Policy {}) == 1

  var stuck = file_of("aa d"), leaving = file_of("aa d")
  stuck.replicas[0].expired_repairs = 3
  leaving.replicas[0].standing = each(:released, :discarded, :written_off)
  expect covering_sites(stuck, Policy {}) == 1 and covering_sites(leaving, Policy {}) == 1
}

test "an open order covers a file, but a retiring site never does" {
  var file = file_of("d")
  file.copy_orders.push(copy_order_for("new"))
  expect covering_sites(file, Policy {}) == 2
  expect covering_sites(file, policy_of(1, [each("new", "site0")])) == 1
  expect source_for(file, "new", policy_of(3), start) is none
}

test "only a receiving site is given a copy, of a file that too few sites cover" {
  file = file_of("d")
  expect source_for(file, "new", policy_of(2), start) == 0
  expect source_for(file, "new", policy_of(1, ["site0"]), start) == 0
  expect source_for(file, "new", policy_of(1), start) is none
  expect source_for(file, "other", policy_of(2), start) is none
}

test "a site with a stored or released copy isn't given another" {
  var file = file_of("d aa")
  standing = each(Standing.all)
  file.replicas[1].standing = standing
  expect (source_for(file, "site1", policy_of(10), start) is none) == file.replicas[1].is_present()
}

test "a new copy needs a recently verified source, and no dispute" {
  policy = policy_of(10)
  expect source_for(file_of("aa d"), "new", policy, start + each(0s, 168h - 1ms)) == 1
  expect source_for(file_of("d"), "new", policy, start + each(-1ms, 168h)) is none
  expect source_for(file_of(each("", "?", "da", "d a a", "d d aa aa")), "new", policy, start)
    is none

  var questioned = file_of("d")
  questioned.replicas[0].question()
  expect source_for(questioned, "new", policy, start) is none
}
