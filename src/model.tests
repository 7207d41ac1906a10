// Runs generated steps on the server and on a plain model of one meeting's minutes, and compares
// them after each. The model knows nothing of passages' ids. Every text that's sent is different,
// so it just looks for the text that a proposal was written against.
import json
import server/scenarios { Reply }
import ./council {
  add_meeting, add_member, amend, change, clerk, correct, Council, drafted_meeting, minutes_of,
  on_approval, on_proposal, restart, revise_draft, seat_council, send_rectification,
  send_respelling, set_clock, shown_vote, status_of, texts_at, vote, with_server,
}
import ./roll { Roll }

type Pick = Int where 0 <= it <= 5
type Month = Int where 0 <= it <= 3  // The minutes are of month 1.
type Edit = replace | strike | insert_before | insert_after
type Tally = majority | with_abstention | unanimous | tied | no_quorum | miscounted

// Which proposals an approval names as lapsing. A pick is named as well as those that are open.
type Naming = nothing | all_open | latest_open | one_more(Pick)

// What a rectification of Di's seat does about the votes that it touches.
type Mending = recount_all | void_all | void_latest | dispute_latest | miss_latest

const dates: List<Text> = ["2025-12-01", "2026-01-05", "2026-02-02", "2026-03-02"]

type Step =
  | revise(Edit, Pick)
  // of the first word of this passage, or else of a part of that word
  | respell(Pick, Bool)
  // with whether it's a correction, and the meeting day it's sent on
  | propose(Edit, Pick, Bool, Month)
  | decide(Pick, Month, Tally)
  | propose_and_decide(Edit, Pick, Month)
  // of the current version, or for a high pick the one before
  | approve(Pick, Month, Tally, Naming)
  | recount(Pick, Tally)
  | void(Pick)
  | dispute(Pick)
  | propose_and_reject(Edit, Pick, Month)
  // of Di, from this month on
  | reseat(Month, Mending)
  | crash

type Steps = List<Step> where it.size <= 24
type Adoptions = List<(Edit, Pick, Month)> where it.size <= 12

data Proposed {
  how: Edit,
  old_text: Text,
  new_text: Text,
  is_correction: Bool,
  sent_in: Month,
  reply: Reply,
  result: Text? = none,
}

// `proposal` is its position, or none for an approval.
data Entered {
  id: Text,
  month: Month,
  proposal: Int?,
  tally: Tally,
  has_di: Bool,
  is_void: Bool = false,
  is_disputed: Bool = false,
  rectifications: List<Text> = [],
}

data Model {
  history: List<List<Text>> = [["Opened.", "Paid $50.", "Closed."]],
  proposals: List<Proposed> = [],
  adopted_in: Map<Text, Int> = Map(),  // by each adopted proposal's new text, even a strike's
  approved_in: Int? = none,
  approved_version: Int = 0,
  votes: List<Entered> = [],
  rectifications: List<Reply> = [],
  di_from: Int = dates.size,
  text_count: Int = 0,
}

data World { council: Council, di: Text, meetings: List<Text> }

fn Model.now(self) -> List<Text> { @history[@history.size - 1] }

fn Model.new_text(edit self) -> Text {
  @text_count += 1
  "Text {@text_count}"
}

// Returns none if the old text is gone, or nothing would be left.
fn Model.edited(self, how: Edit, old_text: Text, new_text: Text) -> List<Text>? {
  in_its_place: List<Text> = match how {
    :replace => [new_text]
    :strike => []
    :insert_before => [new_text, old_text]
    :insert_after => [old_text, new_text]
  }

  var texts = List<Text>()
  for text in @now() {
    if text == old_text { texts.extend(in_its_place) } else { texts.push(text) }
  }

  if @now().has(old_text) and not texts.is_empty() { texts } else { none }
}

fn Model.status(self, proposed: Proposed) -> Text {
  proposed.result else (if @now().has(proposed.old_text) { "open" } else { "outdated" })
}

fn Tally.wins(self) -> Bool { self is :majority | :with_abstention | :unanimous }

// Di always abstains, which changes none of these outcomes.
fn World.roll(self, tally: Tally, has_di: Bool) -> Roll {
  (ann, bo, cy) = (@council.ann.id, @council.bo.id, @council.cy.id)
  var roll = match tally {
    :majority => Roll { in_favor: [ann, bo], against: [cy] }
    :with_abstention => Roll { in_favor: [ann], abstaining: [bo], absent: [cy] }
    :unanimous => Roll { in_favor: [ann, bo, cy] }
    :tied => Roll { in_favor: [ann], against: [bo], absent: [cy] }
    :no_quorum => Roll { in_favor: [ann], absent: [bo, cy] }
    :miscounted => Roll { in_favor: [ann, bo], absent: [bo] }
  }

  if has_di { roll.abstaining.push(@di) }
  roll
}

fn Model.vote(self, world: World, month: Month, subject: Str, tally: Tally) -> Reply {
  vote(world.meetings[month], subject, world.roll(tally, month >= @di_from))
}

fn Model.record(edit self, reply: Reply, month: Month, proposal: Int?, tally: Tally) {
  @votes.push(Entered {
    id: reply.text_at("id"),
    month,
    proposal,
    tally,
    has_di: month >= @di_from,
  })
}

fn World.change_at(self, at: Int, how: Edit, new_text: Str) -> Text {
  id = minutes_of(@meetings[1]).int_at("current.passages.{at}.id")
  if how is :strike { change("strike", id) } else { change(how.name, id, [new_text]) }
}

// Expects the request to have worked or to have been refused, and returns which.
fn agrees(reply: Reply, is_allowed: Bool) -> Bool {
  expect if is_allowed { reply.status() == 201 } else { reply.status() is 409 | 422 }
  is_allowed
}

fn Model.revise(edit self, world: World, how: Edit, pick: Pick) {
  (at, new_text) = (pick % @now().size, @new_text())
  reply = revise_draft(world.meetings[1], world.change_at(at, how, new_text))
  texts = @edited(how, @now()[at], new_text)
  is_clerks = @approved_in is none and @adopted_in.is_empty()
  is_contested = how is :replace | :strike
    and @proposals.any(proposed => proposed.old_text == @now()[at] and @status(proposed) == "open")
  if agrees(reply, is_clerks and not is_contested and texts is not none) and texts is some(it) {
    @history.push(it)
  }
}

// The word is only ever at the start of a passage, and its new spelling hasn't been used before.
fn Model.respell(edit self, world: World, pick: Pick, is_whole_word: Bool) {
  before = @now()
  word = first_word(before[pick % before.size])
  (from, to) = (if is_whole_word { word } else { word[1..] }, @new_text().replace(" ", ""))
  reply = send_respelling(world.meetings[1], from, to)
  texts = before.map(text => if first_word(text) == from { to + text[from.size..] } else { text })
  is_clerks = @approved_in is none and @adopted_in.is_empty()
  is_contested =
    @proposals.any(proposed => @status(proposed) == "open" and not texts.has(proposed.old_text))
  if agrees(reply, is_clerks and not is_contested and texts != before) { @history.push(texts) }
}

fn first_word(text: Str) -> Str { text.cut(' ').0.trim_suffix(".") }

fn Model.propose(
  edit self,
  world: World,
  how: Edit,
  pick: Pick,
  is_correction: Bool,
  sent_in: Month,
) {
  (at, new_text) = (pick % @now().size, @new_text())
  (member, meeting, body) =
    (world.council.bo, world.meetings[1], world.change_at(at, how, new_text))
  set_clock("{dates[sent_in]}T09:00:00Z")
  reply = if is_correction { correct(member, meeting, body) } else { amend(member, meeting, body) }
  set_clock("{dates[3]}T09:00:00Z")
  old_text = @now()[at]
  is_in_season = is_correction == (@approved_in is not none)
  if agrees(reply, is_in_season and @edited(how, old_text, new_text) is not none) {
    @proposals.push(Proposed { how, old_text, new_text, is_correction, sent_in, reply })
  }
}

// `pick` counts back from the latest proposal.
fn Model.decide(edit self, world: World, pick: Pick, month: Month, tally: Tally) {
  if @proposals.is_empty() { return }
  at = @proposals.size - 1 - pick % @proposals.size
  proposed = @proposals[at]
  reply = @vote(world, month, on_proposal(world.meetings[1], proposed.reply), tally)

  texts = @edited(proposed.how, proposed.old_text, proposed.new_text)
  is_in_season = if @approved_in is some(then) {
    proposed.is_correction and month > then
  } else {
    month >= 1
  }

  can_apply = texts is not none and month >= (@adopted_in.get(proposed.old_text) else 0)
  may_vote = tally is not :miscounted and proposed.result is none and is_in_season
  if not agrees(reply, may_vote and (can_apply or not tally.wins())) { return }

  @record(reply, month, at, tally)
  @proposals[at].result = if tally.wins() { "adopted" } else { "rejected" }
  if tally.wins() and texts is some(it) {
    @history.push(it)
    @adopted_in[proposed.new_text] = month
  }
}

fn Model.approve(edit self, world: World, pick: Pick, month: Month, tally: Tally, naming: Naming) {
  version = @history.size - pick / 4 % @history.size
  every_position = List.filled_by(@proposals.size, at => at)
  open = every_position.filter(at => @status(@proposals[at]) == "open")
  named: List<Int> = match naming {
    :nothing => []
    :all_open => open
    :latest_open => open.last_items(1)
    :one_more(extra) => open + every_position.first_items(extra + 1).last_items(1)
  }

  ids = named.map(at => @proposals[at].reply.text_at("id"))
  reply = @vote(world, month, on_approval(world.meetings[1], version, ids), tally)
  is_ready = version == @history.size
    and @votes.all(other => other.is_void or other.month <= month)
    and open.all(at => named.has(at))
  can_lapse = named.all(at => {
    open.has(at) and named.count(other => other == at) == 1 and @proposals[at].sent_in >= month
  })

  may_vote = tally is not :miscounted and @approved_in is none and month >= 1 and can_lapse
  if not agrees(reply, may_vote and (is_ready or not tally.wins())) { return }

  @record(reply, month, none, tally)
  if tally.wins() {
    @approved_in = month
    @approved_version = @history.size
    for at in named { @proposals[at].result = "lapsed" }
  }
}

fn Model.can_void(self, entered: Entered) -> Bool {
  if entered.is_void or entered.tally.wins() { return false }
  proposed = @proposals[entered.proposal else return true]
  @now().has(proposed.old_text) and (proposed.is_correction or @approved_in is none)
}

// The votes are given by their positions.
fn Model.rectify(
  edit self,
  world: World,
  rolls: [(Int, Tally)] = [],
  void: [Int] = [],
  disputed: [Int] = [],
  new_seat: Month? = none,
) {
  di_from: Int = new_seat else @di_from
  terms = if new_seat is some(month) { "[\{\"from\":\"{dates[month]}\"}]" } else { "" }
  seats: List<(Text, Str)> = if new_seat is none { [] } else { [(world.di, terms)] }
  true_rolls =
    rolls.map(((at, tally)) => (copy @votes[at].id, world.roll(tally, @votes[at].month >= di_from)))
  reply = send_rectification(true_rolls, @ids_at(void), seats, @ids_at(disputed))

  var votes = copy @votes
  for at in void { votes[at].is_void = true }
  for at in disputed { votes[at].is_disputed = true }
  for (at, tally) in rolls {
    votes[at].tally = tally
    votes[at].has_di = votes[at].month >= di_from
  }

  can_recount = rolls.all(((at, tally)) => {
    was = @votes[at]
    is_different = tally != was.tally or votes[at].has_di != was.has_di
    is_different
      and not was.is_void
      and tally is not :miscounted
      and tally.wins() == was.tally.wins()
  })

  adds_up = votes.all(it => it.is_void or it.has_di == (it.month >= di_from))
  can_mark = void.all(at => @can_void(@votes[at])) and disputed.all(at => not @votes[at].is_void)
  if not agrees(reply, can_recount and adds_up and can_mark) { return }

  expect reply.json_at("disputed") == json.encode(@ids_at(disputed))
  for entry, (at, _) in rolls {
    was = world.roll(@votes[at].tally, @votes[at].has_di)
    expect reply.json_at("rolls.{entry}.was") == json.encode(was)
  }

  for at in rolls.map(entry => entry.0) + void + disputed {
    votes[at].rectifications.push(reply.text_at("id"))
  }

  for at in void {
    if votes[at].proposal is some(rejected) { @proposals[rejected].result = none }
  }

  @votes = votes
  @di_from = di_from
  @rectifications.push(reply)
}

fn Model.ids_at(self, positions: [Int]) -> List<Text> { positions.map(at => @votes[at].id) }

// `pick` counts back from the latest vote.
fn Model.vote_at(self, pick: Pick) -> Int? {
  if @votes.is_empty() { none } else { @votes.size - 1 - pick % @votes.size }
}

fn Model.reseat(edit self, world: World, from: Month, mending: Mending) {
  touched = List.filled_by(@votes.size, at => Int(at)).filter(at => {
    not @votes[at].is_void and @votes[at].has_di != (@votes[at].month >= from)
  })

  recounted = match mending {
    :recount_all => touched.size
    :void_all => 0
    :void_latest | :dispute_latest | :miss_latest => max(touched.size - 1, 0)
  }

  rolls = touched[..recounted].map(at => (at, @votes[at].tally))
  match mending {
    :miss_latest => @rectify(world, rolls, new_seat: from)
    :dispute_latest => @rectify(world, rolls, disputed: touched[recounted..], new_seat: from)
    else => @rectify(world, rolls, void: touched[recounted..], new_seat: from)
  }
}

data ShownPassage is json.Json { text: Text }
data ShownVersion is json.Json { passages: List<ShownPassage> }

fn Model.compare(self, world: World) {
  meeting = world.meetings[1]
  shown = minutes_of(meeting)
  expect texts_at(shown, "current") == @now() and shown.int_at("current.version") == @history.size
  status = if @approved_in is none {
    "draft"
  } else if @approved_version == @history.size {
    "approved"
  } else {
    "corrected"
  }

  expect shown.text_at("status") == status
  if status == "corrected" {
    expect texts_at(shown, "original") == @history[@approved_version - 1]
  }

  disputed = @votes.filter(entered => entered.is_disputed and not entered.is_void)
  expect shown.json_at("disputed_votes") == json.encode(disputed.map(entered => entered.id))

  for at, texts in @history {
    body = clerk().get("/meetings/{meeting}/minutes/versions/{at + 1}").body
    expect json.decode<ShownVersion>(body).passages.map(passage => passage.text) == texts
  }

  for proposed in @proposals {
    expect status_of(meeting, proposed.reply) == @status(proposed)
  }

  recorded = world.meetings.sum(id => clerk().get("/meetings/{id}/votes").int_at("items.size"))
  expect recorded == @votes.size
  for entered in @votes {
    seen = shown_vote(entered.id)
    expect seen.json_at("roll") == json.encode(world.roll(entered.tally, entered.has_di))
    expect seen.json_at("carried") == "{entered.tally.wins()}"
    expect seen.json_at("void") == "{entered.is_void}"
    expect seen.json_at("disputed") == "{entered.is_disputed}"
    expect seen.json_at("rectifications") == json.encode(entered.rectifications)
  }

  expect clerk().get("/rectifications").int_at("items.size") == @rectifications.size
  for made in @rectifications {
    expect clerk().get("/rectifications/{made.text_at("id")}").body == made.body
  }
}

fn try_steps(steps: [Step]) {
  with_server(() => {
    meetings: List<Text> = [
      add_meeting(dates[0]),
      drafted_meeting(dates[1]),
      add_meeting(dates[2]),
      add_meeting(dates[3]),
    ]

    world = World { council: seat_council(), di: add_member("Di", "[]").id, meetings }
    var model = Model {}
    for step in steps {
      match step {
        :revise(how, pick) => model.revise(world, how, pick)
        :respell(pick, is_whole_word) => model.respell(world, pick, is_whole_word)
        :propose(how, pick, is_correction, month) =>
          model.propose(world, how, pick, is_correction, month)
        :decide(pick, month, tally) => model.decide(world, pick, month, tally)
        :propose_and_decide(how, pick, month) => {
          model.propose(world, how, pick, model.approved_in is not none, 3)
          model.decide(world, 0, month, :majority)
        }
        :approve(pick, month, tally, naming) => model.approve(world, pick, month, tally, naming)
        :recount(pick, tally) => if model.vote_at(pick) is some(at) {
          model.rectify(world, rolls: [(at, tally)])
        }
        :void(pick) => if model.vote_at(pick) is some(at) { model.rectify(world, void: [at]) }
        :dispute(pick) => if model.vote_at(pick) is some(at) {
          model.rectify(world, disputed: [at])
        }
        :propose_and_reject(how, pick, month) => {
          model.propose(world, how, pick, model.approved_in is not none, 3)
          model.decide(world, 0, month, :tied)
        }
        :reseat(month, mending) => model.reseat(world, month, mending)
        :crash => restart()
      }

      model.compare(world)
    }
  })
}

test "the server agrees with a plain model of the minutes" (steps: Steps) with scenarios {
  set_time_limit(120s)
  try_steps(steps)
}

// With no approval or revision in the way, adoptions often meet in every order.
test "it agrees on adoptions that are entered in any order" (adoptions: Adoptions) with scenarios {
  set_time_limit(120s)
  try_steps(adoptions.map(((how, pick, month)) => Step.propose_and_decide(how, pick, month)))
}
