// What both a worker and a shelter are shown of a booking's status.
import json { Json }
import ../booking { Place, Status, StatusName }

pub data StatusView {
  status: StatusName,
  place: Place? = none,
  answer_by: Moment? = none,
  arrive_by: Moment? = none,
}

pub StatusView is Json

pub fn status_view(status: Status) -> StatusView {
  shown = StatusView { status: status.shown_as(), place: status.place() }
  match status {
    :offered(_, answer_by) => StatusView { ..shown, answer_by }
    :reserved(_, arrive_by) => StatusView { ..shown, arrive_by }
    :checked_in(stay) => StatusView { ..shown, arrive_by: stay.excused_until }
    else => shown
  }
}
