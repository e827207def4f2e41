// What she remembers of the player's words. Things are only ever added to it, so a bookmark is
// enough to tell what it was before.
import ./clock { Minute }
import ./motifs { Motif }

// What a promise commits the player to, as far as she can tell.
pub table Duty | wording: Str {
  no_hints     | "not to help him"
  help_him     | "to help him"
  stay_awake   | "to stay awake"
  visit        | "to visit"
  other        | "something"
}

// Whether she asks for it with "promise you won't", so that "I won't" agrees.
pub fn Duty.is_to_refrain(self) -> Bool { self is :no_hints | :stay_awake }

pub data Promise {
  words: Text,  // just as they were typed
  at: Minute,
  duty: Duty,
  asked_at: Minute? = none,  // when she asked for it, if the words only agree, as "yes" does
}

pub type Flavor = kind | rude | accusing | nosy | plain

pub data Remark { words: Text, at: Minute, flavor: Flavor, about: Motif? }

pub type Memory {
  pub readonly promises: List<Promise> = [],
  broken: Set<Int> = Set(),  // positions in `promises`
  pub readonly remarks: List<Remark> = [],
  brought_up: Set<Text> = Set(),  // the words of those that she has quoted
}
  claim every position in @broken { 0 <= position < @promises.size }
  claim every method { is_kept_in(old @promises, @promises) }
  claim every method except [break_promises] { identical(@broken, old @broken) }

pub spec fn is_kept_in(before: [Promise], after: [Promise]) -> Bool {
  before.size <= after.size and after[..before.size] == before
}

pub fn Memory.new() -> Memory { Memory {} }

pub spec fn Memory.has_words(self, words: Str) -> Bool {
  (any promise in @promises { promise.words == words })
    or (any remark in @remarks { remark.words == words })
}

// Whether this is the earlier memory, apart from which remarks she has brought up.
pub spec fn Memory.adds_nothing(self, earlier: Memory) -> Bool {
  identical(self, Memory { ..earlier, brought_up: @brought_up })
}

// Whether this is the earlier memory with nothing added but that line, said at that time.
pub spec fn Memory.adds_only(self, earlier: Memory, line: Str, at: Minute) -> Bool {
  is_kept_in(earlier.promises, @promises)
    and earlier.remarks.is_prefix_of(@remarks)
    and (every promise in @promises[earlier.promises.size..] {
      promise.words == line and promise.at == at
    })
    and (every remark in @remarks[earlier.remarks.size..] {
      remark.words == line and remark.at == at
    })
}

pub fn Memory.add_promise(edit self, take promise: Promise) {
  claim @promises == old @promises + [promise]

  @promises.push(promise)
}

pub fn Memory.has_promised(self, duty: Duty) -> Bool {
  @promises.any(promise => promise.duty == duty)
}

pub fn Memory.is_broken(self, position: Int) -> Bool { @broken.has(position) }

// Whether the broken promises are just those that were before, and any with this duty.
pub spec fn Memory.breaks_only(self, earlier: Memory, duty: Duty?) -> Bool {
  every position, promise in @promises {
    @is_broken(position) == (earlier.is_broken(position) or duty == promise.duty)
  }
}

// Marks the promises so far with this duty as broken, and returns the latest that wasn't already.
pub fn Memory.break_promises(edit self, duty: Duty) -> Promise? {
  claim if result is some(promise) { @promises.has(promise) }
  claim @breaks_only(old self, duty)

  var latest: Promise? = none
  for position, promise in @promises {
    invariant every at, other in @promises {
      @broken.has(at) == ((old @broken).has(at) or (at < position and other.duty == duty))
    }

    if promise.duty == duty and not @broken.has(position) {
      @broken.add(position)
      latest = promise
    }
  }

  latest
}

pub fn Memory.add_remark(edit self, take remark: Remark) { @remarks.push(remark) }

// Returns the weightiest remark made by `latest` that she hasn't brought up before, and the newest
// of those. She never brings up one that weighs nothing.
pub fn Memory.bring_up(edit self, latest: Int, weigh: fn(Remark) -> Int) -> Remark? {
  claim if result is some(remark) { @remarks.has(remark) }

  var best: Int? = none, most = 1
  for position, remark in @remarks {
    if remark.at <= latest and not @brought_up.has(remark.words) and weigh(remark) >= most {
      best = position
      most = weigh(remark)
    }
  }

  chosen = @remarks[try best]
  @brought_up.add(chosen.words)
  chosen
}

// It leaves out the promises and the remarks, which are too long to copy for every line.
pub type Bookmark {
  remark_count: Size,
  broken: Set<Int>,
  brought_up: Set<Text>,
  pub readonly original: ProofOnly<Memory>,
}
  claim @remark_count == @original.remarks.size
  claim identical((@broken, @brought_up), (@original.broken, @original.brought_up))

pub fn Memory.bookmark(self) -> Bookmark {
  claim identical(result.original, self)

  Bookmark {
    remark_count: @remarks.size,
    broken: @broken,
    brought_up: @brought_up,
    original: proof_only(self),
  }
}

pub spec fn Memory.can_return_to(self, earlier: Memory) -> Bool {
  @promises == earlier.promises and earlier.remarks.is_prefix_of(@remarks)
}

// What she remembered when the bookmark was made.
pub fn Memory.as_at(self, bookmark: Bookmark) -> Memory {
  proved require @can_return_to(bookmark.original)
  claim identical(result, bookmark.original)

  Memory {
    promises: @promises,
    broken: bookmark.broken,
    remarks: @remarks[..bookmark.remark_count],
    brought_up: bookmark.brought_up,
  }
}

// The player's words, ready to end a sentence. Nothing else is printed in single quotes.
pub fn quoted(words: Str) -> Text {
  claim result == "‘{words}’" or result == "‘{words}’."

  has_stop = [".", "!", "?"].any(stop => words.ends_with(stop))
  if has_stop { "‘{words}’" } else { "‘{words}’." }
}

pub fn Promise.recalled(self) -> Text {
  claim result
    == if @asked_at is some(at) {
      "At {clock.on_the_clock(at)} I asked you {@duty.wording}, and you said {quoted(@words)}"
    } else {
      "At {clock.on_the_clock(@at)} you said {quoted(@words)}"
    }

  asked = if @asked_at is not none { " I asked you {@duty.wording}, and" } else { "" }
  "At {clock.on_the_clock(@asked_at else @at)}{asked} you said {quoted(@words)}"
}

pub fn Remark.recalled(self) -> Text { "At {clock.on_the_clock(@at)} you said {quoted(@words)}" }
