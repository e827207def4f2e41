// A typed line, reduced to plain words so that phrases can be looked for in it.
import unicode

pub type Sentence {
  pub readonly words: List<Text>,
  spaced: Text,  // the words, with a space on both sides of each
  typed: Text,   // the line in lower case, with its punctuation
}

pub fn Sentence.new(line: Str) -> Sentence {
  plain = unicode.lower(line).replace("’", "'")
  var words = List<Text>()
  for piece in unicode.split_where(plain, c => not is_in_word(c)) {
    for word in spelled_out(piece.trim_chars("'")).words() { words.push(word) }
  }

  // Anywhere else, "ill" is likelier to be a word than to have lost its apostrophe.
  if words.first() == "ill" { words = ["i", "will"] + words[1..] }

  Sentence { spaced: " {words.join(" ")} ", words, typed: plain }
}

fn is_in_word(c: Char) -> Bool { unicode.is_letter(c) or c.is_digit() or c == '\'' }

const short_forms: Map<Text, Text> = Map.of_pairs([
  ("won't", "will not"),
  ("wont", "will not"),
  ("shan't", "will not"),
  ("shall", "will"),
  ("can't", "can not"),
  ("cant", "can not"),
  ("cannot", "can not"),
  ("dont", "do not"),
  ("isnt", "is not"),
  ("wasnt", "was not"),
  ("didnt", "did not"),
  ("doesnt", "does not"),
  ("couldnt", "could not"),
  ("wouldnt", "would not"),
  ("its", "it is"),
  ("thats", "that is"),
  ("whats", "what is"),
  ("whos", "who is"),
  ("hes", "he is"),
  ("im", "i am"),
  ("youre", "you are"),
  ("u", "you"),
  ("ur", "your"),
  ("let's", "let us"),
])

const endings: List<(Text, Text)> = [
  ("n't", "not"),
  ("'ll", "will"),
  ("'re", "are"),
  ("'ve", "have"),
  ("'m", "am"),
  ("'d", "would"),
  ("'s", "is"),
]

fn spelled_out(word: Str) -> Text {
  if short_forms.get(word) is some(long) { return long }
  for (ending, long) in endings {
    if word.strip_suffix(ending) is some(stem) { return "{stem} {long}" }
  }

  word
}

// These three take a list of phrases with commas between them, such as "tea, a sip".
pub fn Sentence.has(self, phrases: Str) -> Bool {
  phrases.split(',').any(phrase => @spaced.contains(" {phrase.trim()} "))
}

pub fn Sentence.starts(self, phrases: Str) -> Bool {
  phrases.split(',').any(phrase => @spaced.starts_with(" {phrase.trim()} "))
}

pub fn Sentence.is_just(self, phrases: Str) -> Bool {
  phrases.split(',').any(phrase => @spaced == " {phrase.trim()} ")
}

// Like `has`, but with no punctuation inside the phrase: "no, hints" isn't "no hints".
pub fn Sentence.has_unbroken(self, phrases: Str) -> Bool {
  phrases.split(',').any(phrase => @has(phrase) and @typed.contains(phrase.trim()))
}

// Changes each of these phrases in turn, so list a phrase before any of its words.
pub fn Sentence.replacing(self, phrases: Str, by: Str) -> Sentence {
  // Each word has two spaces of its own, so that neighbors can both be matched.
  var padded = " {@words.join("  ")} "
  for phrase in phrases.split(',') {
    padded = padded.replace(" {phrase.trim().replace(" ", "  ")} ", " {by} ")
  }

  words = padded.words().map(word => Text(word))
  Sentence { spaced: " {words.join(" ")} ", words, typed: @typed }
}

// Whether the line has no words but these phrases, if it has any. List a phrase before any of its
// words, as for `replacing`.
pub fn Sentence.has_only(self, phrases: Str) -> Bool { @replacing(phrases, "").words.is_empty() }

// The line as if a comma had been typed in place of each of these phrases.
pub fn Sentence.without(self, phrases: Str) -> Sentence {
  if not @has(phrases) { return self }
  var kept = copy @typed
  for phrase in phrases.split(',') {
    if @has(phrase) { kept = kept.replace(phrase.trim(), ",") }
  }

  Sentence(kept)
}

// The line as if a comma had been typed before each of these phrases.
pub fn Sentence.pausing_before(self, phrases: Str) -> Sentence {
  if not @has(phrases) { return self }
  var marked = copy @typed
  for phrase in phrases.split(',') {
    marked = marked.replace(" {phrase.trim()} ", ", {phrase.trim()} ")
  }

  Sentence(marked)
}

// Like `has` for one word, but forgives a typing slip if the word is long enough to survive it.
pub fn Sentence.has_roughly(self, word: Str) -> Bool {
  @words.any(typed => typed == word or (word.size >= 6 and is_one_slip(typed.bytes, word.bytes)))
}

pub fn Sentence.is_question(self) -> Bool { @has_question_mark() or @starts_like_a_question() }

pub fn Sentence.has_question_mark(self) -> Bool { @typed.contains("?") }

pub fn Sentence.starts_like_a_question(self) -> Bool {
  @starts("who, what, why, how, where, when, which, is, was, are, were, did, does, do you")
}

const stops = ascii_set(".! ")

// The parts of the line as it was typed, which break at punctuation, "but", "if" and "and I". A
// question keeps its mark, even in "what!?"
pub fn Sentence.clauses(self) -> List<Sentence> {
  var marked = @typed.split('?').map(part => part.trim_chars(stops)).join("?, ")
  marked = marked.replace(" but ", ",").replace(" - ", ",").replace(" if ", ",if ")
  for subject in ["i ", "i'"] { marked = marked.replace(" and {subject}", ",{subject}") }
  unicode
    .split_where(marked, c => c is ',' | ';' | ':' | '.' | '!' | '—' | '–')
    .map(part => Sentence(part))
    .filter(clause => not clause.words.is_empty())
}

// The clauses as one line, with commas for punctuation.
pub fn joined(clauses: [Sentence]) -> Sentence {
  Sentence(clauses.map(clause => clause.words.join(" ")).join(", "))
}

const negatives = "not, never, nobody, no one, nothing, no way, i doubt"

// These deny nothing that comes with them.
const asides = """
  do not worry, do not cry, do not be, do not deny, do not lie, do not tell meher, do not tell her,
  do not tell anyone, do not forget, not forget to, never forget to, never mind, why not, why do not,
  not doubt
  """

// Whether this is a question that opens with a negative, such as "isn't it?", and so denies
// nothing.
fn Sentence.expects_yes(self) -> Bool {
  @typed.contains("?") and @starts("is not, was not, are not, have not, did not, do not you")
}

pub fn Sentence.is_negative(self) -> Bool {
  @has(negatives)
    and @clauses()
      .any(clause => clause.replacing(asides, "").has(negatives) and not clause.expects_yes())
}

// Whether this is a no and nothing else. With a question mark it asks for a yes, and so isn't one.
pub fn Sentence.is_no(self) -> Bool { @is_just("no, nope, nah") and not @has_question_mark() }

// These don't say what a denial is about.
const vague_words = """
  think so, think it, think not, at all, a chance, of course, i, it, that, this, one, there, is, was,
  be, have, been, do, can, could, would, bother, try, look, true, likely, possible, really, actually,
  maybe, perhaps, probably, surely, definitely, certainly, absolutely, no, oh, well, in,
  you will, find, anything
  """

// Whether a clause can only be denying what's beside it, as "no way" and "I don't think so" are.
pub fn Sentence.is_bare_denial(self) -> Bool {
  @is_negative() and @replacing(negatives, "not").has_only("{vague_words}, not")
}

// The words before the first of these phrases, or all of them if it has none.
pub fn Sentence.up_to(self, phrases: Str) -> Sentence {
  Sentence(@replacing(phrases, "|").spaced.cut('|').0)
}

// The words after the first of these phrases, or no words if it has none.
pub fn Sentence.after(self, phrases: Str) -> Sentence {
  marked = @replacing(phrases, "|")
  Sentence(marked.spaced.cut('|').1 else "")
}

// The words before the first denial: "I'll visit and" in "I'll visit and never leave".
pub fn Sentence.before_denial(self) -> Sentence { @replacing(asides, "").up_to(negatives) }

// Whether one letter was added, dropped or changed, or two neighbors were swapped.
fn is_one_slip(a: [u8], b: [u8]) -> Bool {
  var at = 0
  while at < a.size and at < b.size and a[at] == b[at] { at += 1 }
  (left, right) = (a[at..], b[at..])
  if left.is_empty() or right.is_empty() { return left.size + right.size == 1 }
  if left[1..] == right or left == right[1..] or left[1..] == right[1..] { return true }
  left.size >= 2
    and right.size >= 2
    and left[0] == right[1]
    and left[1] == right[0]
    and left[2..] == right[2..]
}
