// Taking a line back.
part of night

// A moment to go back to. Her memory has a bookmark of its own, and is blank in `rest`.
pub type Bookmark { rest: Night, memory: memory.Bookmark }

pub fn Night.bookmark(self) -> Bookmark {
  Bookmark { rest: Night { ..self, memory: Memory() }, memory: @memory.bookmark() }
}

// The night as it was when the bookmark was made.
pub fn Night.as_at(self, bookmark: Bookmark) -> Night {
  Night { ..bookmark.rest, memory: @memory.as_at(bookmark.memory) }
}
