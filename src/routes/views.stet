// What both a worker and a shelter are shown of a booking's status.
import json { Json }
import ../booking { Place, Status }

pub data StatusView {
  status: Text,
  place: Place? = none,
  answer_by: Moment? = none,
  arrive_by: Moment? = none,
}

pub StatusView is Json

pub fn status_view(status: Status) -> StatusView {
  match status {
    :waiting => StatusView { status: "waiting" }
    :paused(_) => StatusView { status: "paused" }
    :offered(place, answer_by) => StatusView { status: "offered", place, answer_by }
    :reserved(place, arrive_by) => StatusView { status: "reserved", place, arrive_by }
    :checked_in(stay) => StatusView {
      status: "checked_in",
      place: stay.place,
      arrive_by: stay.excused_until,
    }
    :overdue(_, _) | :missed(_) => StatusView { status: "missed" }
    :checked_out(_) => StatusView { status: "checked_out" }
    :canceled(_) => StatusView { status: "canceled" }
  }
}
