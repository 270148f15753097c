// Runs the whole audit against the model of the sites' disks.
import random
import ./disk_model { Diligence, Stored, World }
import ./policy { MinSites }
import ./samples { checksum_of }
import ./site { Mode }
import ./status { open_case, status_of }
import ./views { file_view }

fn expect_health_or_case(world: World) {
  file = world.file()
  if open_case(file) is not none { return }
  expect status_of(file) == :sound
  for site in world.sites {
    expect file.replicas.any(replica => replica.is_stored_at(site))
  }

  for replica in file.replicas {
    on_disk =
      world.disks.get((replica.site, replica.location)).map(stored => checksum_of(stored.contents))
    is_used = file.replicas.any(other => other.is_present_at(replica.site, replica.location))
    expect on_disk == if is_used { some(file.accepted()) } else { none }
  }
}

// ## Repairs and discards

test "no deletion leaves a site without a good copy, and honest work ends in health or a case" (
  seed: u64,
) {
  set_time_limit(120s)
  var rng = random.new(seed)
  var world = World(["? ?", "? ? ?", "? ?<0 ?<0 ?", "? ?<0 ?<1 ? ?<3"][rng.below(4)])
  for _ in 0..300 { world.take_random_step(edit rng) }
  world.settle()
  expect_health_or_case(world)
}

test "a copy in question isn't relied on until it's been ordered and read again" (seed: u64) {
  set_time_limit(120s)
  var rng = random.new(seed)
  var world = World(["? ?", "? ?<0 ?<0 ?"][rng.below(2)])
  for _ in 0..300 {
    if rng.below(30) == 0 { world.recheck() } else { world.take_random_step(edit rng) }
  }

  world.settle()
  expect world.doubts.all((number, _) => world.file().replicas[number].standing is not :stored)
}

test "repairs that can't be made end in a case, and aren't ordered forever" (seed: u64) {
  set_time_limit(120s)
  var rng = random.new(seed)
  var world = World(["? ?", "? ? ?<0"][rng.below(2)])
  world.cut_off = "site0"
  _ = world.disks.swap_remove(("site0", "vault/0"))
  world.settle()
  for _ in 0..300 {
    match rng.below(40) {
      0 => world.recheck()
      1 => world.cut_off = world.sites[rng.below(2)]
      2..=5 => world.wait(24h)
      else => world.take_random_step(edit rng)
    }
  }

  world.settle()
  expect status_of(world.file()) is :sound | :case
}

test "a site that has lost its copy gets it back, with nothing left over" {
  var world = World("? ? ?")
  world.settle()
  _ = world.disks.swap_remove(("site1", "vault/1"))
  world.settle()
  expect status_of(world.file()) == :sound
  expect world.disks.size == 3 and world.disks.all((_, stored) => stored.contents == 'd')
}

test "a discard is withdrawn if its replacement then fails, and the site recovers if it's done" {
  var world = World("aa d d@0")
  world.ask("site0")
  world.disks[("site0", "vault/2")] = Stored { contents: 'b', last_read_as: 'd' }
  world.recheck()
  world.ask("site0")
  world.work(1, :honest)
  expect world.held[0].told.action == "discard" and not world.is_listed(world.held[0])
  world.work(0, :honest)
  world.settle()
  expect status_of(world.file()) == :sound and world.seen_right_at("site0").size == 1
}

// ## Restorations and moves

// Nothing decays or is misread after the restoration, since a second spelling doesn't survive that.
test "what's restored in place isn't deleted, whatever order things then happen in" (seed: u64) {
  set_time_limit(120s)
  var rng = random.new(seed)
  var world = World(["aa", "--", "aa ?", "aa d", "-- d d"][rng.below(5)])
  restored = world.file().replicas.size
  contents = "db".bytes[rng.below(2)]
  world.restore_in_place(contents)
  for _ in 0..80 {
    match rng.below(20) {
      0 => world.recheck()
      1..=2 => world.decide_for(restored)
      3..=4 => world.wait([1h, 24h, 170h][rng.below(3)])
      5..=11 => world.ask(world.sites[rng.below(world.sites.size)])
      else => if not world.held.is_empty() {
        diligence: Diligence = if rng.below(12) == 0 { :loses_report } else { :honest }
        world.work(Size(rng.below(world.held.size)), diligence)
      }
    }
  }

  expect contents != 'd' or world.disks.has(("site0", "vault/0"))
}

test "however copies move, no deletion takes a good one, and it ends in health or a case" (
  seed: u64,
) {
  set_time_limit(120s)
  var rng = random.new(seed)
  var world = World(["? ?", "? ?<0 ?"][rng.below(2)])
  for _ in 0..300 {
    if rng.below(8) == 0 {
      world.move(Size(rng.below(world.file().replicas.size)), "vault/{rng.below(3)}")
    } else {
      world.take_random_step(edit rng)
    }
  }

  world.settle()
  if open_case(world.file()) is some(:move_unconfirmed) { world.clear_unconfirmed_moves() }
  expect_health_or_case(world)
}

test "no discard names a location that a curator mistyped" (seed: u64) {
  set_time_limit(120s)
  var rng = random.new(seed)
  var world = World(["? ?", "? ?<0 ?"][rng.below(2)])
  for _ in 0..300 {
    number = Size(rng.below(world.file().replicas.size))
    match rng.below(40) {
      0 => { _ = world.record_move(number, "typo/{rng.below(3)}") }
      1 => world.move(number, "vault/{rng.below(3)}")
      else => world.take_random_step(edit rng)
    }

    expect world.held.all(held => {
      held.told.action != "discard" or not held.told.location.starts_with("typo/")
    })
  }

  world.settle()
  expect status_of(world.file()) is :sound | :case
}

// As with a restoration, nothing decays or is misread after the first damage.
test "a replacement that's put back isn't deleted, however early and under whatever name" (
  seed: u64,
) {
  set_time_limit(120s)
  var rng = random.new(seed), world = World(["? d", "? d ?"][rng.below(2)])
  world.disks[("site0", "vault/0")] = Stored { contents: "a-".bytes[rng.below(2)] }
  var to_put_back: Text? = none, was_repaired = false
  for _ in 0..150 {
    match rng.below(24) {
      0..=1 if to_put_back is none => {
        number = Size(world.file().replicas.size - 1)
        newest = world.file().replicas[number]
        name = ["vault/0", "./vault/0", "link/vault/0"][rng.below(3)]
        if newest.site == "site0" and world.record_move(number, name) {
          to_put_back = newest.location
        }
      }
      2..=5 => if to_put_back.take() is some(from) { world.move_on_disk("site0", from, "vault/0") }
      6 => world.wait([1h, 24h, 170h][rng.below(3)])
      7..=15 => world.ask(world.sites[rng.below(world.sites.size)])
      else => if not world.held.is_empty() { world.work(Size(rng.below(world.held.size)), :honest) }
    }

    is_repaired = world.disks.any((place, stored) => place.0 == "site0" and stored.contents == 'd')
    expect is_repaired or not was_repaired
    was_repaired = is_repaired
  }
}

// ## Retiring a site

test "however the settings change, a file ends up off a retiring site, or in a case" (seed: u64) {
  set_time_limit(120s)
  var rng = random.new(seed)
  var world = World(["?", "? ?", "? ?<0 ?"][rng.below(3)])
  for site in ["new0", "new1", "new2"] { world.set_mode(site, :receiving) }
  for _ in 0..300 {
    site = copy world.sites[rng.below(world.sites.size)]
    match rng.below(30) {
      0 => world.state.min_sites = MinSites(1 + rng.below(4))
      1..=2 => world.set_mode(site, Mode.all[rng.below(3)])
      3..=5 => world.withdraw(site)
      6..=11 => world.ask(site)
      else => world.take_random_step(edit rng)
    }
  }

  // The orders that are still held expire, so that the recheck forgives those too.
  world.wait(24h)
  world.recheck()
  for site in copy world.sites { world.set_mode(site, :receiving) }
  world.set_mode("site0", :retiring)
  world.state.min_sites = 3
  world.settle()
  world.work_honestly()  // The last readings may have just turned a week old.
  world.withdraw("site0")

  file = world.file()
  if open_case(file) is not none or not file.replicas.any(replica => replica.is_present()) {
    return
  }

  expect file_view("f", file, world.state.policy(), world.now).status == "sound"
  expect not file.replicas.any(replica => replica.is_present() and replica.site == "site0")
  for replica in file.replicas.filter(replica => replica.is_present()) {
    on_disk = world.disks.get((replica.site, replica.location))
    expect on_disk.map(stored => checksum_of(stored.contents)) == file.accepted()
  }
}
