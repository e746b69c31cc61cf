// The way that a route changes anything to do with beds.
import error
import server/http { Request, Response }
import server/saved_state { Author, EditWith }
import ../allocation { Now }
import ../state { database, State }

// The background jobs can run late, so this first does whatever is due. Otherwise a newcomer could
// take a bed that's owed to someone else.
pub inline fn write(
  request: Request,
  caller: any Author,
  change: EditWith<State, Now, Response>,
) -> Response {
  database.write(request, caller, (state, tx) => {
    now = allocation.catch_up(edit state, tx.now)
    response = change(edit state, edit tx, now)
    allocation.finish(state, now)
    response
  })
}

// What a route does to one booking. It's passed the id that the caller was checked against, since
// the proofs can't tell that an id which it had captured is the same one.
pub type Action = pure fn(edit State, Str, Now) fails error.Error
