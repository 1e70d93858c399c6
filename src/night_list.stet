// One guard's list for one night, as it's saved.
import ../share/trailer_number { TrailerNumber }

pub type Status = waiting | accepted | returned | withdrawn

// One line of a list's history. Someone gave it this status, when it had this many trailers.
pub data Step { status: Status, by_id: Text, at: Moment, trailer_count: Int, note: Text }

pub data NightList {
  numbers: List<TrailerNumber> = [],
  status: Status = :waiting,
  history: List<Step> = [],
}

pub fn NightList.mark(edit self, status: Status, by_id: Str, at: Moment, note: Str = "") {
  @status = status
  @history.push(Step { status, by_id, at, trailer_count: @numbers.size, note })
}
