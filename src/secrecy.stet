// Why a guess that she refuses gives nothing away. Night.respond claims that `refusal_of_guess` is
// her whole reply to one, and the proof here shows that it doesn't depend on the secret.
part of night

// What she says in place of an answer, if this is a guess that she won't take.
spec fn Night.refusal_of_guess(self, meaning: Intent) -> Text? {
  match meaning {
    :guess(named, man) if (named else @in_hand) is some(motif) =>
      @reason_to_refuse_guess(motif, man)
    :guess_name(_) if @puzzle.letters_found() < letters_before_naming => too_soon_for_names
    else => none
  }
}

// Take two nights that have gone the same way, though their secrets differ. A guess may be right on
// one and wrong on the other, but she refuses it on both or on neither, and in the same words.
pub proof fn a_refusal_keeps_the_secret(one: Night, other: Night, line: Str) {
  require one.puzzle.looks_like(other.puzzle)
  require identical(Night { ..one, puzzle: other.puzzle }, other)

  spec said = Sentence(line)
  claim one.meaning_of(said) == other.meaning_of(said)
  claim one.refusal_of_guess(one.meaning_of(said)) == other.refusal_of_guess(other.meaning_of(said))
}
