// The tests of the rules on members and meetings. The shared helpers are in state.tests.

test "members and meetings are never deleted, even those that no vote relies on" {
  var state = small_council()
  state.members.insert("bo", seated_from(february))
  rule = "members and meetings are never deleted"
  expect broken_by(state, "carol", after => after.members.remove("bo")) == rule
  expect broken_by(state, "carol", after => after.meetings.remove("{february}")) == rule
}

test "a member's former names are kept" {
  first = FormerName { name: "Ann", until: january.start_of_day(), clerk: "dave" }
  second = FormerName { name: "Ann Lee", until: february.start_of_day(), clerk: "carol" }
  was = Member { ..seated_from(january), name: "Ann Lee", former_names: [first] }
  renamed = Member { ..was, name: "Zed", former_names: [first, second] }
  var state = small_council()
  state.members.put("ann", was)
  expect broken_by(state, "carol", after => after.members.put("ann", renamed)) == ""

  (id, member) = each(
    ("ann", Member { ..was, name: "Zed" }),
    ("ann", Member { ..was, former_names: [] }),
    ("ann", Member { ..was, former_names: [first, second] }),
    ("ann", Member { ..renamed, former_names: [second] }),
    ("ann", Member { ..renamed, former_names: [second, first] }),
    ("ann", Member { ..renamed, former_names: [first, FormerName { ..second, name: "Al" }] }),
    (
      "ann",
      Member { ..renamed, former_names: [first, FormerName { ..second, until: first.until }] },
    ),
    ("ann", Member { ..renamed, former_names: [first, FormerName { ..second, clerk: "dave" }] }),
    ("bo", Member { ..seated_from(february), former_names: [first] }),
  )

  expect broken_by(state, "carol", after => after.members.put(id, member))
    == "a member's former names are kept"
}

test "a meeting's former dates and titles are kept" {
  (first, second) = (replaced_by_carol(january, "A"), replaced_by_carol(february, "B"))
  was = Meeting { date: february, title: "B", formerly: [first] }
  moved = Meeting { ..was, date: january, formerly: [first, second] }
  var state = small_council()
  state.meetings.put("m", was)
  expect broken_by(state, "carol", after => after.meetings.put("m", moved)) == ""

  (id, meeting) = each(
    ("m", Meeting { ..was, date: january }),
    ("m", Meeting { ..was, title: "C" }),
    ("m", Meeting { ..was, formerly: [] }),
    ("m", Meeting { ..was, formerly: [first, second] }),
    ("m", Meeting { ..moved, formerly: [second] }),
    ("m", Meeting { ..moved, formerly: [second, first] }),
    ("m", Meeting { ..moved, formerly: [first, FormerMeeting { ..second, date: january }] }),
    ("m", Meeting { ..moved, formerly: [first, FormerMeeting { ..second, title: "A" }] }),
    (
      "m",
      Meeting { ..moved, formerly: [first, FormerMeeting { ..second, until: Moment.epoch() }] },
    ),
    ("m", Meeting { ..moved, formerly: [first, FormerMeeting { ..second, clerk: "dave" }] }),
    ("new", was),
  )

  expect broken_by(state, "carol", after => after.meetings.put(id, meeting))
    == "a meeting's former dates and titles are kept"
}
