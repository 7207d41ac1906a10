import server/scenarios { anonymous }
import ./council {
  add_member, clerk, drafted_meeting, member_json, restart, set_clock, set_terms, since_2024,
  with_new_token, with_server,
}

with scenarios

test "a clerk adds a member, and a stranger can't" {
  with_server(() => {
    added = clerk().post("/members", member_json("Ann", since_2024))
    expect added.status() == 201 and added.text_at("name") == "Ann"
    expect clerk().post("/members", member_json(" ", since_2024)).status() == 400
    expect anonymous().post("/members", member_json("Bo", since_2024)).status() == 401
  })
}

test "a member reads the list of members a page at a time, and can't change it" {
  with_server(() => {
    (ann, bo) = (add_member("Ann"), add_member("Bo"))
    first = ann.client.get("/members?limit=1")
    expect first.int_at("items.size") == 1 and first.text_at("items.0.name") == "Ann"
    second = ann.client.get("/members?limit=1&from={first.text_at("next")}")
    expect second.text_at("items.0.id") == bo.id and second.json_at("next") == "null"

    expect ann.client.post("/members", member_json("Cy", since_2024)).status() == 403
    expect ann.client.post("/members/{bo.id}/token", "").status() == 403
    expect ann.client.delete("/members/{bo.id}/token").status() == 403
    expect anonymous().get("/members").status() == 401
  })
}

test "a token stops working once it's replaced or revoked" {
  with_server(() => {
    ann = add_member("Ann")
    renewed = with_new_token("Ann", ann.id)
    expect ann.client.get("/members/{ann.id}").status() == 401
    expect renewed.get("/members/{ann.id}").text_at("name") == "Ann"

    expect clerk().delete("/members/{ann.id}/token").status() == 204
    expect renewed.get("/members/{ann.id}").status() == 401
    expect clerk().post("/members/nobody/token", "").status() == 404
  })
}

test "a clerk ends a term, and the seats on each date follow" {
  with_server(() => {
    ann = add_member("Ann")
    bo = add_member("Bo", `[{"from":"2026-07-01"}]`)
    expect set_terms(ann, `[{"from":"2020-01-01","through":"2026-07-01"}]`).status() == 200

    expect bo.client.get("/seats/2019-12-31").int_at("items.size") == 0
    expect bo.client.get("/seats/2026-07-01").int_at("items.size") == 2
    later = bo.client.get("/seats/2026-07-02")
    expect later.int_at("items.size") == 1 and later.text_at("items.0.name") == "Bo"

    expect set_terms(ann, `[{"from":"2020-01-02","through":"2020-01-01"}]`).status() == 400
    expect set_terms(ann, `[{"from":"2021-02-29"}]`).status() == 400
    expect ann.client.put("/members/{ann.id}", member_json("Ann", since_2024)).status() == 403
    expect clerk().put("/members/nobody", member_json("Ann", since_2024)).status() == 404
  })
}

test "a former member can still read" {
  with_server(() => {
    former = add_member("Ann", `[{"from":"2020-01-01","through":"2020-12-31"}]`)
    expect former.client.get("/meetings/{drafted_meeting("2026-01-05")}/minutes").status() == 200
  })
}

test "a member who is renamed keeps their former names, wherever they're shown" {
  with_server(() => {
    path = "/members/{add_member("Ann").id}"
    expect clerk().get(path).json_at("former_names") == "[]"

    for (hour, name) in [(13, "Ann Lee"), (14, "Ann Lee"), (15, "Ann")] {
      set_clock("2026-03-10T{hour}:00:00Z")
      updated = clerk().put(path, member_json(name, since_2024))
      expect updated.text_at("name") == name and updated.body == clerk().get(path).body
    }

    ann = clerk().get(path)
    expect ann.int_at("former_names.size") == 2
    for at, (name, hour) in [("Ann", 13), ("Ann Lee", 15)] {
      expect ann.text_at("former_names.{at}.name") == name
      expect ann.text_at("former_names.{at}.until").starts_with("2026-03-10T{hour}:00:00")
      expect ann.text_at("former_names.{at}.clerk") == "carol"
    }

    if each(false, true) { restart() }

    for list in ["/members", "/seats/2026-02-02"] {
      expect clerk().get(list).json_at("items.0") == ann.body
    }

    expect clerk().post("{path}/token", "").json_at("former_names") == ann.json_at("former_names")
  })
}

test "no request sets or removes a former name" {
  with_server(() => {
    ann = add_member("Ann")
    path = "/members/{ann.id}"
    renamed = clerk().put(path, member_json("Zed", since_2024))
    forged = each(
      `{"name":"Zed","terms":[],"former_names":[]}`,
      `{"name":"Zed","terms":[],"former_names":[{"name":"Al","until":"2020-01-01T00:00:00Z","clerk":"x"}]}`,
    )

    expect clerk().put(path, forged).status() == 400
      and clerk().post("/members", forged).status() == 400
    reseated = clerk().put(path, member_json("Zed", "[]"))
    expect reseated.json_at("former_names") == renamed.json_at("former_names")
  })
}
