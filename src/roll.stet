// How the members voted, whether that accounts for them all, and whether it carries.
import json { Json }

// Each list has members' ids.
pub data Roll {
  in_favor: List<Text> = [],
  against: List<Text> = [],
  abstaining: List<Text> = [],
  absent: List<Text> = [],
}

pub Roll is Json { in_favor as "for" }

// Each case has the id of the member at fault.
pub type Miscount = counted_twice(Text) | not_seated(Text) | not_counted(Text)

pub spec fn Roll.times_counted(self, member: Text) -> Int {
  @in_favor.count(id => id == member)
    + @against.count(id => id == member)
    + @abstaining.count(id => id == member)
    + @absent.count(id => id == member)
}

// Returns none if the roll has each of the seated members once, and nobody else.
pub fn Roll.miscount(self, seated: Set<Text>) -> Miscount? {
  claim (result is none) == every member: Text {
    @times_counted(member) == if seated.has(member) { 1 } else { 0 }
  }

  var counted = Set<Text>()
  everyone = @in_favor + @against + @abstaining + @absent
  for at, member in everyone {
    invariant every other: Text {
      everyone[..at].count(id => id == other) == if counted.has(other) { 1 } else { 0 }
    }

    invariant every other in counted { seated.has(other) }

    if not seated.has(member) { return :not_seated(member) }
    if counted.has(member) { return :counted_twice(member) }
    counted.add(member)
  }

  for member in seated {
    if not counted.has(member) { return :not_counted(member) }
  }

  none
}

// Whether each member is in the same list in both, in whatever order.
pub fn Roll.is_same_as(self, other: Roll) -> Bool {
  claim result == every id: Text {
    @in_favor.has(id) == other.in_favor.has(id)
      and @against.has(id) == other.against.has(id)
      and @abstaining.has(id) == other.abstaining.has(id)
      and @absent.has(id) == other.absent.has(id)
  }

  has_same_ids(@in_favor, other.in_favor)
    and has_same_ids(@against, other.against)
    and has_same_ids(@abstaining, other.abstaining)
    and has_same_ids(@absent, other.absent)
}

fn has_same_ids(ids: [Text], others: [Text]) -> Bool {
  claim result == every id: Text { ids.has(id) == others.has(id) }

  Set.of(ids) == Set.of(others)
}

// A vote needs a quorum of over half of the seated members, and more in favor than against.
pub fn Roll.carries(self) -> Bool {
  spec present = @in_favor.size + @against.size + @abstaining.size
  claim result == (@in_favor.size > @against.size and 2 * present > present + @absent.size)

  // A tie never carries, and nor does a vote that nobody supports or that most members missed.
  claim if @in_favor.size == @against.size or @in_favor.is_empty() { not result }
  claim if @absent.size >= present { not result }

  has_quorum = @in_favor.size + @against.size + @abstaining.size > @absent.size
  has_quorum and @in_favor.size > @against.size
}
