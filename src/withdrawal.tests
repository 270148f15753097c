import server/saved_state
import ./file { Reading }
import ./samples { file_of, give_order, start }
import ./site { Limits, Site }

const two_sites = Policy { min_sites: 2, retiring: ["site0"] }

fn spares(file: File, now: Moment = start) -> Bool { can_spare(file, "site0", two_sites, now) }

test "a file can spare a site's copies once enough sites that are staying have good ones" {
  expect spares(file_of(each("d d d", "? d d", "aa d d", "d d d ?", "d d d bb")))
  expect not spares(file_of(each("d d", "d d d@1", "d d d@0", "d d ?", "d d aa")))

  both_retiring = Policy { ..two_sites, retiring: ["site0", "site1"] }
  expect not can_spare(file_of("d d d"), "site0", both_retiring, start)
}

test "it can't while there's a dispute, a suspect copy or an open discard at that site" {
  expect not spares(file_of(each("aa d d aa", "a d d", "d d d -")))

  var file = file_of("aa d d d@0 bb d@4")
  number: Size = each(0, 4)
  give_order(edit file, number, :discard)
  expect spares(file) == (number == 4)
}

fn read_at(edit file: File, number: Size, at: Moment) {
  file.replicas[number].record(Reading { finding: samples.finding_of('d'), at }, file.accepted())
}

test "a copy that's overdue or waiting for a recheck doesn't count" {
  var file = file_of("d d d")
  (age, counts) = each((24h * 97 - 1ms, true), (24h * 97, false), (-24h, true), (-25h, false))
  read_at(edit file, 2, start - age)
  expect spares(file) == counts
  file.replicas[2].question()
  expect not spares(file)
}

test "one of the copies that count has to have passed in the last seven days" {
  var file = file_of("d d d")
  expect spares(file, start + 168h - 1ms) and not spares(file, start + each(-1ms, 168h))
  read_at(edit file, 0, start + 168h)
  expect not spares(file, start + 168h)
  read_at(edit file, 1, start + 168h)
  expect spares(file, start + 168h)
}

test "a batch is the first files by name that can spare their copies, and takes all of those" {
  var state = State {}, tx = saved_state.fake_tx("marit", start, 2)
  limits = Limits { daily_bytes: 100, daily_files: 1 }
  state.sites.put("site0", Site { limits, key_hash: "", mode: :retiring })
  for (name, copies) in [("d", "d d"), ("c", "aa d ?@0"), ("b", "d d"), ("a", "d")] {
    state.files.put(name, file_of(copies))
  }

  expect withdraw(edit state, edit tx, "site0", "Closed.", 2) == 3
  expect state.files.all_with_key(it => it.holders, "site0").keys() == ["a", "d"]
  expect state.history.count_under("c") == 2
}
