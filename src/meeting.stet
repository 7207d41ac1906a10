// A meeting of the council or board, and the dates and titles that it has had.
import json { Json }
import time { Date }
import ./seats { Name }

// A date and a title that stood until this clerk changed one or both.
pub data FormerMeeting is Json { date: Date, title: Name, until: Moment, clerk: Text }

// The oldest of what it formerly was comes first.
pub data Meeting { date: Date, title: Name, formerly: List<FormerMeeting> = [] }

// Gives the meeting this date and title, and keeps those that it had if either is different.
pub fn Meeting.update(edit self, date: Date, title: Name, clerk: Str, now: Moment) {
  if date == @date and title == @title { return }
  @formerly.push(FormerMeeting { date: @date, title: @title, until: now, clerk })
  @date = date
  @title = title
}
