// The rows that the cooperative keeps. state.stet has their tables.

pub type Name = Text
  where not it.is_blank() and it.char_count() <= 200, "must have 1 to 200 characters"

// A room's name is also part of a path.
pub type Room = Text
  where not it.is_blank() and it.char_count() <= 60, "must have 1 to 60 characters",
    not it.contains("/") and not it.starts_with("."), "can't have a slash or begin with a dot"

pub type Rooms = List<Room>
  where 1 <= it.size <= 50, "must list 1 to 50 rooms",
    Set.of(it).size == it.size, "can't list a room twice"

pub data Apartment { address: Name, rooms: Rooms }
