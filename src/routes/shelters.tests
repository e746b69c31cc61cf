import server/scenarios { anonymous }
import ../scenes { coordinator, sign_up, with_server }

with scenarios

test "only a coordinator can add a shelter" {
  with_server(() => {
    body = `{"name":"North","address":"1 Main St"}`
    expect anonymous().post("/shelters", body).status() == 401
    expect sign_up("ann").post("/shelters", body).status() == 403
    expect coordinator().post("/shelters", body).text_at("name") == "North"
  })
}
