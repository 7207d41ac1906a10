// The members of the council or board.

pub type Name = Text
  where not it.is_blank() and it.size <= 400, "must have 1 to 400 bytes, and not be blank"

pub data Member { name: Name }
