import server/scenarios { anonymous }
import ./council { clerk, with_server }

with scenarios

test "a clerk adds a member, and a stranger can't" {
  with_server(() => {
    added = clerk().post("/members", `{"name":"Ann"}`)
    expect added.status() == 201 and added.text_at("name") == "Ann"
    expect clerk().post("/members", `{"name":" "}`).status() == 400
    expect anonymous().post("/members", `{"name":"Bo"}`).status() == 401
  })
}
