// The routes by which curators deal with a case, a copy that has moved or a site that's closing.
import error
import json { Json }
import server/http { Request, Response }
import server/verbs { Verbs }
import ./access { Curator }
import ./checksum { Checksum, SentChecksum }
import ./curation { Refusal }
import ./file { File }
import ./file_routes { Location, refuse_if_taken }
import ./history { Event }
import ./state { database }
import ./views { file_view }
import ./withdrawal

pub fn add_routes(edit router: http.Router<Text>) {
  router.write("POST /files/:name/decision", decide)
  router.write("POST /files/:name/recheck", recheck)
  router.write("POST /files/:name/copies/:number/write-off", write_off)
  router.write("POST /files/:name/copies/:number/move", move_copy)

  // A curator can't ask for a smaller batch, so the largest has to have time to finish.
  router.with(
    http.Options { cpu: 30s },
    group => group.write("POST /sites/:site/withdraw", withdraw),
  )
}

type Reason = Text where 1 <= it.size <= 4000
data Decision is Json { checksum: SentChecksum, revision: Int, reason: Reason }

fn decide(curator: Curator, request: Request, name: Str, decision: Decision) -> Response {
  chosen = Checksum(decision.checksum)
  change_file(curator, request, name, file => {
    curation.decide(edit file, chosen, decision.revision)
    :decided(chosen, decision.reason)
  })
}

fn recheck(curator: Curator, request: Request, name: Str) -> Response {
  change_file(curator, request, name, file => {
    curation.recheck(edit file)
    :recheck_requested
  })
}

data WriteOff is Json { reason: Reason }

fn write_off(
  curator: Curator,
  request: Request,
  name: Str,
  number: Size,
  sent: WriteOff,
) -> Response {
  change_file(curator, request, name, file => {
    curation.write_off(edit file, number)
    :written_off(number, sent.reason)
  })
}

data Destination is Json { location: Location }

fn move_copy(
  curator: Curator,
  request: Request,
  name: Str,
  number: Size,
  sent: Destination,
) -> Response {
  database.write(request, curator, (state, tx) => {
    var file = error.found(state.files.get(name))
    moved = curation.move(edit file, number, sent.location) catch refusal { fail as_error(refusal) }
    if moved is some(move) {
      refuse_if_taken(state, file.replicas[number].site, move.to, tx.now)
      state.save(edit tx, name, edit file, :moved(number, move))
    }

    http.json_of(200, file_view(name, file, state.policy(), tx.now))
  })
}

const files_per_withdrawal = 1000

data Withdrawn is Json { written_off: Int, remaining: Int }

fn withdraw(curator: Curator, request: Request, site: Str, sent: WriteOff) -> Response {
  database.write(request, curator, (state, tx) => {
    if not state.sites.has(site) { fail error.not_found() }
    written_off = withdrawal.withdraw(
      edit state,
      edit tx,
      site,
      sent.reason,
      files_per_withdrawal,
    ) catch _ {
      fail error.conflict("the site isn't retiring", code: "not_retiring")
    }

    remaining = state.files.sum_by(it => it.holders, site)
    http.json_of(200, Withdrawn { written_off, remaining })
  })
}

fn change_file(
  curator: Curator,
  request: Request,
  name: Str,
  change: pure fn(edit File) -> Event fails Refusal,
) -> Response {
  database.write(request, curator, (state, tx) => {
    var file = error.found(state.files.get(name))
    event = change(edit file) catch refusal { fail as_error(refusal) }
    state.save(edit tx, name, edit file, event)
    http.json_of(200, file_view(name, file, state.policy(), tx.now))
  })
}

fn as_error(refusal: Refusal) -> error.Error {
  match refusal {
    :evidence_changed =>
      error.conflict("the file has changed since that revision", code: "evidence_changed")
    :nothing_to_decide => error.conflict("no copy is damaged", code: "nothing_to_decide")
    :no_such_copy => error.conflict("the file has no such copy", code: "no_such_copy")
    :discard_pending =>
      error.conflict("its site has yet to discard a copy of this file", code: "discard_pending")
    :decision_needed =>
      error.conflict("the file's case has to be decided first", code: "decision_needed")
  }
}
