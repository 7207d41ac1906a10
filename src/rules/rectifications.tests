// The tests of the rules on rectifications. The shared helpers are in state.tests.

const trail_rule = "a vote changes only by a rectification"

test "a vote changes only by a new rectification, which shows both rolls" {
  wrong = each(
    RollChange { ..ann_was_away(), vote: "first" },
    RollChange { ..ann_was_away(), roll: noes() },
    RollChange { ..ann_was_away(), was: away() },
  )

  expect broken_by_rectifying(state => {
    state.rectifications.put("r", Rectification { ..by_carol(), rolls: [wrong] })
  }) == trail_rule

  var state = council_after_rejection()
  state.rectifications.put("r", Rectification { ..by_carol(), rolls: [ann_was_away()] })
  expect broken_by(state, "carol", after => mark_away(edit after)) == trail_rule
}

test "a vote lists just the rectifications that named it" {
  for ids in [List<Text>(), ["other"], ["other", "r"]] {
    expect broken_by_rectifying(state => {
      edit_vote(edit state, "strike", vote => { vote.rectifications = ids })
    }) == trail_rule
  }

  entered = Vote { ..motion_on(february, ayes()), rectifications: ["r"] }
  expect broken_by_clerk(state => state.votes.insert("second", entered)) == trail_rule
}

test "a vote is voided only by a rectification that names it, and then stays as it last stood" {
  var state = council_after_rejection()
  expect broken_by(state, "carol", after => mark_void(edit after, "strike")) == ""
  broken = broken_by(state, "carol", after => {
    mark_void(edit after, "strike")
    match each(0..3) {
      0 => after.rectifications.put("v", by_carol())
      1 => edit_vote(edit after, "strike", vote => { vote.roll = away() })
      else => after.votes.insert("second", Vote { ..motion_on(february, ayes()), is_void: true })
    }
  })

  expect broken == trail_rule
  mark_void(edit state, "strike")
  revived = broken_by(state, "carol", after => {
    mark_away(edit after)
    edit_vote(edit after, "strike", vote => { vote.is_void = false })
  })

  expect revived == trail_rule
}

fn mark_disputed(edit state: State, id: Text) {
  state.rectifications.put("d", Rectification { ..by_carol(), disputed: [id] })
  edit_vote(edit state, id, vote => {
    vote.is_disputed = true
    vote.rectifications.push("d")
  })
}

test "a vote is disputed only by a rectification that names it, and that changes no more of it" {
  state = council_after_rejection()
  expect broken_by(state, "carol", after => mark_disputed(edit after, "strike")) == ""
  entered = Vote { ..motion_on(february, ayes()), is_disputed: true }
  broken = broken_by(state, "carol", after => {
    mark_disputed(edit after, "strike")
    match each(0..5) {
      0 => after.rectifications.put("d", by_carol())
      1 => after.rectifications.put("d", Rectification { ..by_carol(), rolls: [ann_was_away()] })
      2 => edit_vote(edit after, "strike", vote => { vote.roll = away() })
      3 => edit_vote(edit after, "strike", vote => { vote.is_void = true })
      else => after.votes.insert("second", entered)
    }
  })

  expect broken == trail_rule
}

test "no other rectification adds a dispute or takes one away" {
  var state = council_after_rejection()
  was_disputed = each(false, true)
  if was_disputed { mark_disputed(edit state, "strike") }
  broken = broken_by(state, "carol", after => {
    if each(false, true) { mark_away(edit after) } else { mark_void(edit after, "strike") }
    edit_vote(edit after, "strike", vote => { vote.is_disputed = not was_disputed })
  })

  expect broken == trail_rule
}

test "a rectification says what was done" {
  untrue = each(
    Rectification { ..by_carol(), clerk: "dave" },
    Rectification { ..by_carol(), void: ["first"] },
    Rectification { ..by_carol(), disputed: ["first"] },
    Rectification { ..by_carol(), disputed: ["strike"] },
    Rectification { ..by_carol(), at: january.start_of_day() },
    Rectification { ..by_carol(), rolls: [ann_was_away()] },
  )

  expect broken_by_rectifying(state => state.rectifications.insert("other", untrue))
    == "a rectification says what was done"
}

test "only a vote that can be undone is voided" {
  var adopted = small_council()
  var approved = council_after_rejection()
  var struck = council_after_rejection()
  vote_on_strike(edit adopted, february, ayes())
  approve(edit approved, february, 1)
  revise(edit struck, strike(0))
  (state, id) = each(
    (adopted, "strike"),
    (approved, "strike"),
    (approved, "final 2027-02-01"),
    (struck, "strike"),
  )
  expect broken_by(state, "carol", after => mark_void(edit after, id))
    == "only a vote that can be undone is voided"
}

test "a rectification leaves the minutes alone" {
  expect broken_by_rectifying(state => revise(edit state, sign_off()))
    == "a rectification leaves the minutes alone"
}
