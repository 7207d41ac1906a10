// Answers that may surprise a clerk, where two rules meet or two refusals both apply.
import server/scenarios { Reply }
import ./council {
  amend, blames, change, clerk, dearer_tea, first_quarter, is_conflict, later_opening, minutes_of,
  motion, move_meeting, on_approval, on_proposal, Quarter, send_rectification, send_respelling,
  set_terms, shown_vote, status_of, texts_at, vote, with_server, wording_of,
}
import ./roll { Roll }

with scenarios

const passages: [Str] = ["Opened at 7.", "Paid $50 for tea.", "Mr Smyth left."]

fn is_out_of_order(reply: Reply, message: Str) -> Bool {
  is_conflict(reply, "out_of_order") and reply.text_at("message") == message
}

test "of two insertions on one side of a passage, the later one is next to it" {
  with_server(() => {
    Quarter { council, january, february, .. } = first_quarter(passages)
    insertions = [
      change("insert_after", 2, ["One."]),
      change("insert_after", 2, ["Two."]),
      change("insert_before", 2, ["Three."]),
      change("insert_before", 2, ["Four."]),
    ]

    for proposed in insertions.map(body => amend(council.ann, january, body)) {
      _ = council.enter(february, on_proposal(january, proposed), "yyy")
    }

    expect minutes_of(january).int_at("current.version") == 5
    expect wording_of(january)
      == ["Opened at 7.", "Three.", "Four.", "Paid $50 for tea.", "Two.", "One.", "Mr Smyth left."]
  })
}

test "an early approval is refused for its version, then its wording, and then any later vote" {
  with_server(() => {
    Quarter { council, january, february, march } = first_quarter(passages)
    a = amend(council.ann, january, later_opening())
    b = amend(council.bo, january, dearer_tea())
    _ = council.enter(march, on_proposal(january, b), "yyy")
    ayes = council.all_for()
    expect is_conflict(vote(february, on_approval(january, 1), ayes), "version_changed")
    of_second = vote(february, on_approval(january, 2), ayes)
    expect is_out_of_order(
      of_second,
      "the current wording was adopted at a later meeting than that",
    )

    _ = council.enter(february, on_proposal(january, a), "yyy")
    of_third = vote(february, on_approval(january, 3), ayes)
    expect is_out_of_order(of_third, "a later meeting has voted on these minutes")
  })
}

test "a vote that's already void is refused after the others to void, but in its turn to dispute" {
  with_server(() => {
    Quarter { council, january, february, .. } = first_quarter(passages)
    w = council.enter(february, motion, "yyy")
    expect send_rectification(void: [w]).status() == 201
    v = council.enter(february, on_approval(january, 1), "yyy")

    expect blames(send_rectification(void: [w, v]), "cannot_void", v)
    expect send_rectification(void: [w, "nothing"]).status() == 404
    expect blames(send_rectification(disputed: [w, "nothing"]), "already_void", w)
    expect clerk().get("/rectifications").int_at("items.size") == 1
  })
}

test "a disputed vote still fixes the order of votes, its meeting and its seats, until it's void" {
  with_server(() => {
    Quarter { council, january, february, march } = first_quarter(passages)
    v = council.enter(march, on_approval(january, 1), "nnn")
    expect send_rectification(disputed: [v]).status() == 201
    expect is_conflict(vote(february, on_approval(january, 1), council.all_for()), "out_of_order")
    expect is_conflict(move_meeting(march, "2026-03-03", "March"), "contradicts_vote")
    unseating = send_rectification(seats: [(council.cy.id, "[]")], disputed: [v])
    expect blames(unseating, "contradicts_vote", v)

    expect send_rectification(void: [v]).status() == 201
    moved = move_meeting(march, "2026-03-03", "March")
    expect moved.status() == 200 and moved.int_at("formerly.size") == 1
    expect moved.text_at("formerly.0.date") == "2026-03-02"
    expect moved.text_at("formerly.0.title") == "March"
    expect shown_vote(v).text_at("date") == "2026-03-02"
  })
}

test "a respelling doesn't reach an open amendment's new wording" {
  with_server(() => {
    Quarter { council, january, february, .. } = first_quarter(passages)
    proposed = amend(council.ann, january, change("replace", 2, ["Paid Smyth $50."]))
    expect send_respelling(january, "Smyth", "Smith").status() == 201
    _ = council.enter(february, on_proposal(january, proposed), "yyy")
    expect wording_of(january) == ["Opened at 7.", "Paid Smyth $50.", "Mr Smith left."]
    expect is_conflict(send_respelling(january, "Smyth", "Smith"), "already_amended")
  })
}

test "a respelling makes a rejection final and a version old, even once it's respelled back" {
  with_server(() => {
    Quarter { council, january, february, .. } = first_quarter(passages)
    proposed = amend(council.ann, january, change("replace", 3, ["Mr Smyth stayed."]))
    v = council.enter(february, on_proposal(january, proposed), "nnn")
    expect send_respelling(january, "Smyth", "Smith").status() == 201
    back = send_respelling(january, "Smith", "Smyth")
    expect back.int_at("current.version") == 3
    expect texts_at(back, "current") == ["Opened at 7.", "Paid $50 for tea.", "Mr Smyth left."]
    expect [0, 1, 2].map(at => back.int_at("current.passages.{at}.id")) == [1, 2, 5]

    expect blames(send_rectification(void: [v]), "cannot_void", v)
    expect is_conflict(
      vote(february, on_approval(january, 1), council.all_for()),
      "version_changed",
    )
    expect vote(february, on_approval(january, 3), council.all_for()).status() == 201
  })
}

test "terms that no vote relies on change with no trace, and their member's amendment stands" {
  with_server(() => {
    Quarter { council, january, february, .. } = first_quarter(passages)
    proposed = amend(council.ann, january, later_opening())
    unseated = set_terms(council.ann, "[]")
    expect unseated.status() == 200 and unseated.json_at("former_names") == "[]"
    expect status_of(january, proposed) == "open"
    another = amend(council.ann, january, dearer_tea())
    expect another.status() == 403 and another.text_at("error") == "not_seated"

    without_ann = Roll { in_favor: [council.bo.id, council.cy.id] }
    expect vote(february, on_proposal(january, proposed), without_ann).status() == 201
    expect status_of(january, proposed) == "adopted"
  })
}
