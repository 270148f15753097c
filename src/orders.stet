// The work on one file: what each copy needs now, and what a report of it changes.
import ./file { File, Finding, Order, Reading, Task }
import ./history { Event }
import ./schedule

// Returns the work that's needed on a copy, unless its site already has some.
pub fn next_task(file: File, number: Size, now: Moment) -> Task? {
  replica = file.replicas[number]
  if replica.order is not none { return none }
  if schedule.next_reading(file, replica).due <= now { :reread } else { none }
}

// Orders the work that's needed on a copy, if there is any.
pub fn issue(edit file: File, number: Size, id: Str, now: Moment) -> Order? {
  order = Order { id, task: try next_task(file, number, now), issued: now }
  file.replicas[number].order = order
  order
}

pub type Report = found(Finding)
pub type BadReport = expired

// Closes the order on a copy, so that one reading can't be counted twice.
pub fn complete(edit file: File, number: Size, report: Report, now: Moment) -> Event {
  order = file.replicas[number].order else panic("only an open order is reported")
  if now >= order.expires() { fail BadReport.expired }
  file.replicas[number].order = none
  match (order.task, report) {
    (:reread, :found(finding)) => {
      file.replicas[number].record(Reading { finding, at: order.issued })
      :reported(number, finding)
    }
  }
}
