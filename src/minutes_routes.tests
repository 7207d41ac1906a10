import json
import server/scenarios
import ./council {
  add_meeting, add_member, amend, change, clerk, dearer_tea, draft, drafted_meeting, first_quarter,
  is_conflict, minutes_of, motion, on_approval, on_proposal, Quarter, respelling_json, restart,
  revise_draft, send_respelling, status_of, texts_at, vote, with_server, wording_of,
}

with scenarios

test "a clerk drafts a meeting's minutes once, and members read them" {
  with_server(() => {
    ann = add_member("Ann").client
    meeting = add_meeting("2026-01-05")
    path = "/meetings/{meeting}/minutes"
    expect ann.get(path).status() == 404
    expect ann.post(path, `{"passages":["Mine"]}`).status() == 403
    expect draft(meeting, []).text_at("error") == "bad_length"
    expect draft(meeting, ["Opened.", " "]).status() == 400
    expect draft("nothing", ["Opened."]).status() == 404

    expect draft(meeting, ["Opened.", "Closed."]).status() == 201
    expect draft(meeting, ["Something else."]).text_at("error") == "already_drafted"
    expect texts_at(ann.get(path), "current") == ["Opened.", "Closed."]
    expect ann.get("{path}/versions").text_at("items.0.clerk") == "carol"
    expect ann.get("{path}/versions/1").int_at("passages.1.id") == 2
    expect ann.get("{path}/versions/2").status() == 404
  })
}

test "each revision makes a version, and the earlier ones stay as they were" {
  with_server(() => {
    meeting = drafted_meeting("2026-01-05")
    first = clerk().get("/meetings/{meeting}/minutes/versions/1").body
    revisions = [
      change("replace", 2, ["Paid $60.", "Took a break."]),
      change("insert_before", 1, ["Minutes"]),
      change("insert_after", 3, ["Signed."]),
      change("strike", 5),
    ]

    for revision in revisions { expect revise_draft(meeting, revision).status() == 201 }
    expect wording_of(meeting) == ["Minutes", "Opened.", "Paid $60.", "Closed.", "Signed."]
    expect clerk().get("/meetings/{meeting}/minutes/versions").int_at("items.size") == 5
    expect clerk().get("/meetings/{meeting}/minutes/versions/1").body == first
  })
}

test "a revision is refused if its passage has changed, or if it makes no sense" {
  with_server(() => {
    meeting = drafted_meeting("2026-01-05")
    for passage in [2, 3] { _ = revise_draft(meeting, change("strike", passage)) }
    refused = [
      (change("replace", 2, ["Paid $70."]), "outdated"),
      (change("insert_after", 2, ["More."]), "outdated"),
      (change("strike", 4), "no_such_passage"),
      (change("replace", 1, ["Opened."]), "no_change"),
      (change("strike", 1), "bad_length"),
    ]

    for (body, code) in refused { expect revise_draft(meeting, body).text_at("error") == code }
    expect revise_draft(meeting, change("replace", 1)).status() == 400
    expect revise_draft(meeting, change("strike", 1, ["Why?"])).status() == 400
    expect wording_of(meeting) == ["Opened."]
  })
}

test "a clerk can't reword or strike the passage of an open amendment, but can revise around it" {
  with_server(() => {
    Quarter { council, january, february, .. } = first_quarter()
    tea = amend(council.ann, january, dearer_tea())
    reword = change("replace", 2, ["Paid $55 for tea."])
    expect is_conflict(revise_draft(january, reword), "amendments_open")
    expect is_conflict(revise_draft(january, change("strike", 2)), "amendments_open")

    beside = change("insert_after", 2, ["Took a break."])
    expect revise_draft(january, beside).int_at("current.version") == 2
    elsewhere = change("replace", 1, ["Opened at 8."])
    expect revise_draft(january, elsewhere).int_at("current.version") == 3
    expect status_of(january, tea) == "open"

    expect vote(february, on_proposal(january, tea), council.all_against()).status() == 201
    expect revise_draft(january, reword).int_at("current.version") == 4
  })
}

test "only an adopted amendment outdates another, which then needs no vote and can't lapse" {
  with_server(() => {
    Quarter { council, january, february, .. } = first_quarter()
    served = amend(council.bo, january, change("insert_after", 3, ["Tea was served."]))
    expect is_conflict(revise_draft(january, change("strike", 3)), "amendments_open")
    strike = amend(council.cy, january, change("strike", 3))
    expect vote(february, on_proposal(january, strike), council.all_for()).status() == 201
    expect status_of(january, served) == "outdated"

    naming_it = on_approval(january, 2, [served.text_at("id")])
    expect is_conflict(vote(february, naming_it, council.all_for()), "cannot_lapse")
    expect vote(february, on_approval(january, 2), council.all_for()).status() == 201
  })
}

const with_smyth: [Str] = [
  "Opened at 7.",
  "Mr Smyth moved. Smyth's motion passed.",
  "Smythe and SMYTH thanked Smyth",
]

const with_smith: List<Text> = [
  "Opened at 7.",
  "Mr Smith moved. Smith's motion passed.",
  "Smythe and SMYTH thanked Smith",
]

fn misspelt_quarter() -> Quarter {
  quarter = first_quarter(with_smyth)
  expect draft(quarter.february, ["Smyth was away."]).status() == 201
  quarter
}

fn version_count(meeting: Str) -> Int {
  clerk().get("/meetings/{meeting}/minutes/versions").int_at("items.size")
}

// Expects this respelling to get a 409 and to save nothing, and returns the code.
fn refusal_of(meeting: Str, from: Str, to: Str) -> Text {
  (before, versions) = (minutes_of(meeting), version_count(meeting))
  reply = send_respelling(meeting, from, to)
  expect reply.status() == 409
  expect minutes_of(meeting).body == before.body and version_count(meeting) == versions
  reply.text_at("error")
}

test "a respelling makes one version, of just that meeting's minutes" {
  with_server(() => {
    Quarter { january, february, .. } = misspelt_quarter()
    first_path = "/meetings/{january}/minutes/versions/1"
    (first, other) = (clerk().get(first_path), minutes_of(february))
    reply = send_respelling(january, "Smyth", "Smith")
    expect reply.status() == 201 and reply.text_at("status") == "draft"
    expect reply.int_at("current.version") == 2 and reply.text_at("current.clerk") == "carol"
    expect texts_at(reply, "current") == with_smith

    if each(false, true) { restart() }

    expect refusal_of(january, "Smyth", "Smith") == "no_change"
    expect minutes_of(january).body == reply.body and version_count(january) == 2
    expect clerk().get(first_path).body == first.body and minutes_of(february).body == other.body
  })
}

test "only respelled passages get new ids, and only the new version can be approved" {
  with_server(() => {
    Quarter { council, january, february, .. } = misspelt_quarter()
    reply = send_respelling(january, "Smyth", "Smith")
    expect [0, 1, 2].map(at => reply.int_at("current.passages.{at}.id")) == [1, 4, 5]
    expect is_conflict(amend(council.ann, january, change("strike", 2)), "outdated")

    stale = vote(february, on_approval(january, 1), council.all_for())
    expect is_conflict(stale, "version_changed")
    expect vote(february, on_approval(january, 2), council.all_for()).status() == 201
  })
}

test "a respelling leaves longer words alone" {
  with_server(() => {
    march = misspelt_quarter().march
    _ = draft(march, ["Ann, Annual, JoAnn, Ann2, Anné, Mary-Ann (Ann)"])
    expect texts_at(send_respelling(march, "Ann", "Anne"), "current")
      == ["Anne, Annual, JoAnn, Ann2, Anné, Mary-Anne (Anne)"]
  })
}

test "a respelling takes its texts literally, and searches each passage once" {
  with_server(() => {
    march = misspelt_quarter().march
    _ = draft(march, ["Jo Jo Jo", "MoJo Jo Jo", "Lee and Lee", "A.B and AxB"])
    for (from, to) in [("Jo Jo", "Jojo"), ("Lee", "Lee Lee"), ("A.B", "$1")] {
      expect send_respelling(march, from, to).status() == 201
    }

    expect minutes_of(march).int_at("current.version") == 4
    expect wording_of(march) == ["Jojo Jo", "MoJo Jojo", "Lee Lee and Lee Lee", "$1 and AxB"]
  })
}

test "a respelling that makes one passage too long changes none" {
  with_server(() => {
    march = misspelt_quarter().march
    _ = draft(march, ["Smyth spoke.", "Smyth {"x".repeat(19_993)}"])
    expect refusal_of(march, "Smyth", "Smythes") == "bad_length"
    expect send_respelling(march, "Smyth", "Smythe").status() == 201
  })
}

test "the longest minutes can be respelled, but not made longer" {
  set_time_limit(120s)
  with_server(() => {
    march = misspelt_quarter().march
    text = "Al, ".repeat(50)
    _ = draft(march, List.filled(5_000, text[..]))
    expect refusal_of(march, "Al", "Alf") == "bad_length"
    for size in [398, 400] {
      expect refusal_of(march, "Al", "x".repeat(size)) == "bad_length"
    }

    expect send_respelling(march, "Al", "Ed").status() == 201
    second = json.decode<VersionView>(clerk().get("/meetings/{march}/minutes/versions/2").body)
    expect (second.passages else []).map(it => it.text) == List.filled(5_000, "Ed, ".repeat(50))
  })
}

test "a respelling needs a clerk, minutes and two different names" {
  with_server(() => {
    Quarter { council, january, march, .. } = misspelt_quarter()
    path = "/meetings/{january}/minutes/respellings"
    expect council.ann.client.post(path, respelling_json("Smyth", "Smith")).status() == 403
    expect send_respelling(march, "Smyth", "Smith").status() == 404
    expect clerk().post(path, `{"from":"Smyth"}`).status() == 400

    longest = "é".repeat(200)
    for bad in ["", " ", "{longest}x", "Smyth"] {
      expect send_respelling(january, "Smyth", bad).status() == 400
      expect send_respelling(january, bad, "Smyth").status() == 400
    }

    expect version_count(january) == 1
    expect send_respelling(january, "Smyth", longest).status() == 201
    expect texts_at(send_respelling(january, longest, "Smith"), "current") == with_smith
  })
}

test "approved minutes can't be respelled, and nor can an amended draft" {
  with_server(() => {
    Quarter { council, january, february, march } = misspelt_quarter()
    _ = vote(march, on_approval(february, 1), council.all_for())
    expect refusal_of(february, "Smyth", "Smith") == "already_approved"
    expect refusal_of(february, "Jones", "Johns") == "no_change"

    strike = amend(council.ann, january, change("strike", 1))
    _ = vote(february, on_proposal(january, strike), council.all_for())
    expect refusal_of(january, "Smyth", "Smith") == "already_amended"
  })
}

test "a respelling waits for the open amendments on the passages that it would change" {
  with_server(() => {
    Quarter { council, january, february, .. } = misspelt_quarter()
    elsewhere = amend(council.ann, january, change("strike", 1))
    in_the_way = amend(council.bo, january, change("insert_after", 3, ["Tea was served."]))
    expect refusal_of(january, "Smyth", "Smith") == "amendments_open"
    expect send_respelling(february, "Smyth", "Smith").status() == 201

    _ = vote(february, on_proposal(january, in_the_way), council.all_against())
    expect texts_at(send_respelling(january, "Smyth", "Smith"), "current") == with_smith
    expect status_of(january, elsewhere) == "open"
  })
}

test "a respelling leaves alone a longer word that has an unseen character in it" {
  with_server(() => {
    march = first_quarter().march
    joined = "Ann\u{200c}a, Ann\u{200d}a, Jo\u{2060}Ann"
    _ = draft(march, ["Ann read the Ann\u{ad}ual report.", "{joined}, Mary-Ann", "王明和王明。"])
    expect send_respelling(march, "Ann", "Bo").status() == 201
    expect wording_of(march)
      == ["Bo read the Ann\u{ad}ual report.", "{joined}, Mary-Bo", "王明和王明。"]

    expect send_respelling(march, "Ann\u{ad}ual", "Yearly").status() == 201
    expect wording_of(march)[0] == "Bo read the Yearly report."
    expect is_conflict(send_respelling(march, "王明", "王铭"), "no_change")
  })
}
