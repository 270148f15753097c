// Where a file stands, and whether it needs a curator.
import ./evidence { Dispute }
import ./file { File }
import ./policy { Policy }
import ./repair
import ./schedule

pub type Case = disputed(Dispute) | repairs_failing | move_unconfirmed

pub fn Case.reason(self) -> Str {
  match self {
    :disputed(dispute) => dispute.name
    :repairs_failing => "repairs_failing"
    :move_unconfirmed => "move_unconfirmed"
  }
}

// A case opens once damage is confirmed, and closes as soon as agents alone can mend it.
pub fn open_case(file: File) -> Case? {
  if not file.has_damage() { return none }
  if evidence.dispute(file) is some(dispute) { return :disputed(dispute) }
  if file.replicas.any(replica => repair.has_given_up(file, replica.site)) {
    return :repairs_failing
  }

  may_be_mistyped = file.replicas.any(replica => {
    replica.placement is :move_unconfirmed and file.condition(replica) is :damaged
  })

  if may_be_mistyped { :move_unconfirmed } else { none }
}

pub type Status = no_copies | sound | short | overdue | checking | repairing | case

pub fn status_at(file: File, policy: Policy, now: Moment) -> Status {
  status = status_of(file)
  if status is not :sound { return status }
  if file.replicas.any(replica => schedule.is_overdue(replica, now)) { return :overdue }
  if policy.good_sites(file) < policy.min_sites { :short } else { :sound }
}

// The status that a file is indexed by. It leaves out the time and the settings, so a file that's
// overdue or short is sound here.
pub fn status_of(file: File) -> Status {
  if not file.replicas.any(replica => replica.is_present()) { return :no_copies }
  if open_case(file) is not none { return :case }
  if file.has_damage() { return :repairing }
  if file.replicas.any(replica => file.condition(replica) is :unread | :suspect) {
    :checking
  } else {
    :sound
  }
}
