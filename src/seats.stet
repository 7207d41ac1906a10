// The members of the council or board, and when each holds a seat.
import json { Json }
import time { Date }

pub type Name = Text
  where not it.is_blank() and it.size <= 400, "must have 1 to 400 bytes, and not be blank"

// A term includes its first day and its last. One with no last day hasn't ended.
pub data Term { from: Date, through: Date? }
  where from <= (through else from), "can't end before it begins"

pub Term is Json { writes_null = true }

pub type Terms = List<Term> where it.size <= 100, "can't have over 100 terms"

// A name that stood until this clerk changed it.
pub data FormerName is Json { name: Name, until: Moment, clerk: Text }

// Terms may overlap, as on the day of a re-election. The member still has just one vote. The oldest
// of the former names comes first.
pub data Member { name: Name, terms: Terms, former_names: List<FormerName> = [] }

// Gives the member this name, and keeps the one that they had if it's different.
pub fn Member.rename(edit self, name: Name, clerk: Str, now: Moment) {
  if name == @name { return }
  @former_names.push(FormerName { name: @name, until: now, clerk })
  @name = name
}

fn Term.covers(self, date: Date) -> Bool { @from <= date <= (@through else date) }

pub fn any_covers(terms: [Term], date: Date) -> Bool { terms.any(term => term.covers(date)) }

pub fn Member.is_seated_on(self, date: Date) -> Bool {
  claim result == any term in @terms {
    not (date < term.from) and not (term.through is some(last) and last < date)
  }

  any_covers(@terms, date)
}
