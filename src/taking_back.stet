// Taking a line back.
part of night

// How final a line is. "Oops" reaches past a glance, and can't take back a line that's binding.
pub type Finality = glance | retractable | binding

// `agreed` is the promises that she has just asked for, and that the line says yes to.
fn Night.finality_of(self, meaning: Intent, agreed: [Duty]) -> Finality {
  if not agreed.is_empty() { return :binding }
  if meaning.is_glance() { return :glance }
  match meaning {
    :promise(_) => :binding  // She remembers every promise.
    :guess(named, man) if @will_take_guess(named, man) => :binding
    :guess_name(_) if @puzzle.allows_naming() => :binding
    else => :retractable
  }
}

fn Night.will_take_guess(self, named: Motif?, man: Man) -> Bool {
  (named else @in_hand) is some(motif) and @reason_to_refuse_guess(motif, man) is none
}

// A moment to go back to. Her memory has a bookmark of its own, and is blank in `rest`.
pub type Bookmark { rest: Night, memory: memory.Bookmark, pub readonly original: ProofOnly<Night> }
  claim identical(@original, Night { ..@rest, memory: @memory.original })

pub fn Night.bookmark(self) -> Bookmark {
  claim identical(result.original, self)

  Bookmark {
    rest: Night { ..self, memory: Memory() },
    memory: @memory.bookmark(),
    original: proof_only(self),
  }
}

// Whether going back would lose no promise, no answer to a guess at a story and no sulk.
pub spec fn Night.can_return_to(self, earlier: Night) -> Bool {
  @memory.can_return_to(earlier.memory)
    and @puzzle.has_same_verdicts(earlier.puzzle)
    and @sulks_until == earlier.sulks_until
}

// The night as it was when the bookmark was made.
pub fn Night.as_at(self, bookmark: Bookmark) -> Night {
  proved require @can_return_to(bookmark.original)
  claim identical(result, bookmark.original)

  Night { ..bookmark.rest, memory: @memory.as_at(bookmark.memory) }
}
