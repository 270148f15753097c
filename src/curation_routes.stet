// The routes by which curators register, move and write off copies, and deal with a case.
import error
import json { Json }
import server/http { Created, Reply, Request, Response }
import server/verbs { Verbs }
import ./access { Curator }
import ./checksum { Checksum, SentChecksum }
import ./curation { Refusal }
import ./file { File }
import ./history { Event }
import ./site { Name }
import ./state { database }
import ./views { file_view }
import ./withdrawal

pub fn add_routes(edit router: http.Router<Text>) {
  router.write("POST /files/:name/copies", register_copy)
  router.write("POST /files/:name/decision", decide)
  router.write("POST /files/:name/recheck", recheck)
  router.write("POST /files/:name/copies/:number/write-off", write_off)
  router.write("POST /files/:name/copies/:number/move", move_copy)

  // A curator can't ask for a smaller batch, so the largest has to have time to finish.
  router.with(
    http.Options { cpu: 30s },
    group => group.write("POST /sites/:site/withdraw", withdraw),
  )
}

type Location = Text where 1 <= it.size <= 1000

// `source` has to be sent even if it's null, since a copy without one is an independent witness.
data NewCopy is Json { site: Name, location: Location, source: Size?? }

fn register_copy(curator: Curator, request: Request, name: Str, new: NewCopy) -> Response {
  source = error.check_field("source", new.source, "must be a copy's number, or null")
  database.write(request, curator, (state, tx) => {
    var file = error.found(state.files.get(name))
    site = error.check_field("site", state.sites.get(new.site), "must be the name of a site")
    {
      curation.register(edit file, new.site, site.limits, new.location, source, tx.now)
      curation.refuse_if_taken(state, new.site, new.location, tx.now)
    } catch refusal {
      fail as_error(refusal)
    }

    state.save(edit tx, name, edit file, :registered(file.replicas.size - 1))
    Created(file_view(name, file, state.policy(), tx.now)).respond()
  })
}

type Reason = Text where 1 <= it.size <= 4000
data Decision is Json { checksum: SentChecksum, revision: Int, reason: Reason }

fn decide(curator: Curator, request: Request, name: Str, decision: Decision) -> Response {
  chosen = Checksum(decision.checksum)
  change_file(curator, request, name, file => {
    curation.decide(edit file, chosen, decision.revision)
    :decided(chosen, decision.reason)
  })
}

fn recheck(curator: Curator, request: Request, name: Str) -> Response {
  change_file(curator, request, name, file => {
    curation.recheck(edit file)
    :recheck_requested
  })
}

data WriteOff is Json { reason: Reason }

fn write_off(
  curator: Curator,
  request: Request,
  name: Str,
  number: Size,
  sent: WriteOff,
) -> Response {
  change_file(curator, request, name, file => {
    curation.write_off(edit file, number)
    :written_off(number, sent.reason)
  })
}

data Destination is Json { location: Location }

fn move_copy(
  curator: Curator,
  request: Request,
  name: Str,
  number: Size,
  sent: Destination,
) -> Response {
  database.write(request, curator, (state, tx) => {
    var file = error.found(state.files.get(name))
    moved = curation.move(edit file, number, sent.location) catch refusal { fail as_error(refusal) }
    if moved is some(move) {
      site = file.replicas[number].site
      curation.refuse_if_taken(state, site, move.to, tx.now) catch taken { fail as_error(taken) }
      state.save(edit tx, name, edit file, :moved(number, move))
    }

    http.json_of(200, file_view(name, file, state.policy(), tx.now))
  })
}

const files_per_withdrawal = 1000

data Withdrawn is Json { written_off: Int, remaining: Int }

fn withdraw(curator: Curator, request: Request, site: Str, sent: WriteOff) -> Response {
  database.write(request, curator, (state, tx) => {
    if not state.sites.has(site) { fail error.not_found() }
    written_off = withdrawal.withdraw(
      edit state,
      edit tx,
      site,
      sent.reason,
      files_per_withdrawal,
    ) catch _ {
      fail error.conflict("the site isn't retiring", code: "not_retiring")
    }

    remaining = state.files.sum_by(it => it.holders, site)
    http.json_of(200, Withdrawn { written_off, remaining })
  })
}

fn change_file(
  curator: Curator,
  request: Request,
  name: Str,
  change: pure fn(edit File) -> Event fails Refusal,
) -> Response {
  database.write(request, curator, (state, tx) => {
    var file = error.found(state.files.get(name))
    event = change(edit file) catch refusal { fail as_error(refusal) }
    state.save(edit tx, name, edit file, event)
    http.json_of(200, file_view(name, file, state.policy(), tx.now))
  })
}

fn as_error(refusal: Refusal) -> error.Error {
  match refusal {
    :evidence_changed =>
      error.conflict("the file has changed since that revision", code: "evidence_changed")
    :nothing_to_decide => error.conflict("no copy is damaged", code: "nothing_to_decide")
    :no_such_copy => error.conflict("the file has no such copy", code: "no_such_copy")
    :discard_pending =>
      error.conflict("its site has yet to discard a copy of this file", code: "discard_pending")
    :decision_needed =>
      error.conflict("the file's case has to be decided first", code: "decision_needed")
    :no_such_source =>
      error.conflict("the file has no copy with that number", code: "no_such_source")
    :file_too_large =>
      error.conflict("the site couldn't read this file in a day", code: "file_too_large")
    :site_has_copy =>
      error.conflict("the site already has a copy of this file", code: "site_has_copy")
    :site_has_order =>
      error.conflict("the site has been ordered to copy this file", code: "site_has_copy")
    :too_many_copies => error.conflict("the file has too many copies", code: "too_many_copies")
    :location_has_copy => error.conflict("another copy has that location", code: "location_taken")
    :location_has_order =>
      error.conflict("an open order writes to that location", code: "location_taken")
  }
}
