import server/scenarios { anonymous }
import ./council {
  add_member, clerk, drafted_meeting, member_json, set_terms, since_2020, with_new_token,
  with_server,
}

with scenarios

test "a clerk adds a member, and a stranger can't" {
  with_server(() => {
    added = clerk().post("/members", member_json("Ann", since_2020))
    expect added.status() == 201 and added.text_at("name") == "Ann"
    expect clerk().post("/members", member_json(" ", since_2020)).status() == 400
    expect anonymous().post("/members", member_json("Bo", since_2020)).status() == 401
  })
}

test "a member reads the list of members a page at a time, and can't change it" {
  with_server(() => {
    (ann, bo) = (add_member("Ann"), add_member("Bo"))
    first = ann.client.get("/members?limit=1")
    expect first.int_at("items.size") == 1 and first.text_at("items.0.name") == "Ann"
    second = ann.client.get("/members?limit=1&from={first.text_at("next")}")
    expect second.text_at("items.0.id") == bo.id and second.json_at("next") == "null"

    expect ann.client.post("/members", member_json("Cy", since_2020)).status() == 403
    expect ann.client.post("/members/{bo.id}/token", "").status() == 403
    expect ann.client.delete("/members/{bo.id}/token").status() == 403
    expect anonymous().get("/members").status() == 401
  })
}

test "a token stops working once it's replaced or revoked" {
  with_server(() => {
    ann = add_member("Ann")
    renewed = with_new_token("Ann", ann.id)
    expect ann.client.get("/members/{ann.id}").status() == 401
    expect renewed.get("/members/{ann.id}").text_at("name") == "Ann"

    expect clerk().delete("/members/{ann.id}/token").status() == 204
    expect renewed.get("/members/{ann.id}").status() == 401
    expect clerk().post("/members/nobody/token", "").status() == 404
  })
}

test "a clerk ends a term, and the seats on each date follow" {
  with_server(() => {
    ann = add_member("Ann")
    bo = add_member("Bo", `[{"from":"2026-07-01"}]`)
    expect set_terms(ann, `[{"from":"2020-01-01","through":"2026-07-01"}]`).status() == 200

    expect bo.client.get("/seats/2019-12-31").int_at("items.size") == 0
    expect bo.client.get("/seats/2026-07-01").int_at("items.size") == 2
    later = bo.client.get("/seats/2026-07-02")
    expect later.int_at("items.size") == 1 and later.text_at("items.0.name") == "Bo"

    expect set_terms(ann, `[{"from":"2020-01-02","through":"2020-01-01"}]`).status() == 400
    expect set_terms(ann, `[{"from":"2021-02-29"}]`).status() == 400
    expect ann.client.put("/members/{ann.id}", member_json("Ann", since_2020)).status() == 403
    expect clerk().put("/members/nobody", member_json("Ann", since_2020)).status() == 404
  })
}

test "a former member can still read" {
  with_server(() => {
    former = add_member("Ann", `[{"from":"2020-01-01","through":"2020-12-31"}]`)
    expect former.client.get("/meetings/{drafted_meeting("2027-01-04")}/minutes").status() == 200
  })
}
