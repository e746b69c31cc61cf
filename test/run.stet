// Runs the built server, for what a simulation can't show: real sockets, files and parallel
// callers. slow/full_city.py tries the largest sizes.
import exec
import json { Json }
import settings
import system
import tasks
import time
import unix
import web

data Login is Json { name: Text, password: Text }
data Joined is Json { id: Text, token: Text }
data Added is Json { id: Text }
data Booked is Json { id: Text, status: Text }
data Guests is Json { guests: List<Booked> }

const shelter = `{"name":"N","address":"1 Main St","hours":{"opens":"12:00","return_by":"20:00","closes":"11:59:59.999"}}`

const wanted = `{"name":"Wes","party":{"people":[{"age":40,"gender":"man"}]},"trip":{"minutes":0}}`

// Starts the server, and waits until it says that it's ready.
fn start(time_zone: system.Setting) -> exec.Child {
  program = settings.program("PROGRAM") else panic("PROGRAM isn't set")
  options = exec.Start {
    output: :pipe,
    error: :inherit,
    overrides: exec.any_environment(),
    settings: [
      exec.EnvVar { name: "TIME_ZONE", value: time_zone },
      exec.EnvVar { name: "COORDINATOR_NAME", value: "cora" },
      exec.EnvVar { name: "COORDINATOR_PASSWORD", value: "a long password" },
    ],
  }

  :started(server) = exec.start(program, options) else panic("the server didn't start")
  if Exec.stream(server, :output)?.next() is none { panic("the server didn't start") }
  server
}

// Returns the member's id, and a client that's signed in as them.
fn enter(is_new: Bool, name: Str) -> (Text, web.Client) {
  url = settings.url("URL") else panic("URL isn't set")
  var api = web.Client { site: web.site(url) }
  login = json.encode(Login { name, password: "a long password" })
  member = api.post_json<Joined>(if is_new { "/join" } else { "/login" }, login)
  api.auth = web.bearer_from_secret(copy member.token, url)
  (member.id, api)
}

fn join_as(cora: web.Client, name: Str, kind: Str, value: Str) -> web.Client {
  (id, api) = enter(is_new: true, name: name)
  role = json.object().put(kind, value).finish()
  _ = cora.request("/people/{id}/role", web.Request { method: "PUT", body: :json(role) })
  api
}

fn main() {
  // Stay clear of the city's noon, when the doors close for a moment.
  time_zone: system.Setting = if 11 <= time.time_of_day(Clock.now()).hour <= 12 {
    "Asia/Tokyo"
  } else {
    "UTC"
  }

  var server = start(time_zone)
  (_, cora) = enter(is_new: false, name: "cora")
  north = cora.post_json<Added>("/shelters", shelter).id
  (staff, ann) = (join_as(cora, "nia", "shelter", north), join_as(cora, "ann", "outreach", "east"))
  room = web.Request { method: "PUT", body: :json(`{"beds":{"standard":20}}`) }
  _ = staff.request("/shelters/{north}/rooms/dorm", room)

  replies = tasks.map_index(50, _ => ann.post_json<Booked>("/requests", wanted))
  promised = replies.filter(reply => reply.status == "reserved").sorted_by(reply => reply.id)
  if promised.size != 20 { panic("20 beds weren't promised to 20 people") }

  _ = exec.stop(server, :kill, 0s)
  server = start(time_zone)
  if staff.get_json<Guests>("/shelters/{north}/guests").guests != promised {
    panic("a promised bed was lost")
  }

  // On Windows, :term is a kill.
  stopped = exec.stop(server, :term, 10s)
  if stopped is not :exited(0) and Process.system() is not :windows {
    panic("the server didn't stop cleanly")
  }
}
