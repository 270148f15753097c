import ./disk_model { World }
import ./file { Reading }
import ./samples { file_of, finding_of, start }

test "discards that wait for a reading that's dated ahead don't hold up another file's" {
  var world = World("aa d d@0"), waiting = file_of("aa d d@0")
  waiting.replicas[1].latest = Reading { finding: finding_of('d'), at: start + 48h }
  for number in 0..lookahead + 100 {
    for edit replica in waiting.replicas {
      replica.location = "{number}/{replica.location.last_bytes(1)}"
    }

    world.state.files.put("a{number}", waiting)
  }

  world.ask("site0")
  expect world.held.map(held => "{held.told.action} {held.told.file}") == ["discard f"]
}
