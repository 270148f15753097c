// What an agent says of an order, and why that may be refused.
import ./checksum { Checksum }
import ./file { Finding }

pub type Report = found(Finding) | done
pub type BadReport = expired | wrong_kind

pub fn Report.checksum(self) -> Checksum? {
  if self is :found(:checksum(found)) { found } else { none }
}
