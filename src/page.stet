// What the game says in one turn, and how it's laid out in lines.
import unicode
import unicode/wrapping

type Block = prose(Text) | rows(List<Text>) | entries(List<(Text, Text)>)

pub type Page { blocks: List<Block> = [] }

pub fn Page.new() -> Page { Page {} }

// Adds a paragraph. Its own line breaks count as spaces.
pub fn Page.add(edit self, text: Str) { @blocks.push(:prose(one_line(text))) }

// Adds a paragraph that's all speech.
pub fn Page.add_speech(edit self, text: Str) { @add("“{text.trim()}”") }

// The page as `add_speech` would leave it, for claims to compare with.
pub fn Page.with_speech(self, text: Str) -> Page {
  var page = copy self
  page.add_speech(text)
  page
}

// Adds an indented list.
pub fn Page.add_rows(edit self, take rows: List<Text>) { @blocks.push(:rows(rows)) }

// Adds an indented list of headings and their text, which stays in its own column if it's wrapped.
pub fn Page.add_entries(edit self, take entries: List<(Text, Text)>) {
  @blocks.push(:entries(entries))
}

pub fn one_line(text: Str) -> Text { text.words().list().join(" ") }

// Lays the page out, with a blank line after each block.
pub fn Page.lines(self, width: Size) -> List<Text> {
  var lines = List<Text>()
  for block in @blocks {
    match block {
      :prose(text) => lines.append(wrap(text, width))
      :rows(rows) => for row in rows { lines.append(hang(row, width)) }
      :entries(entries) => for (heading, text) in entries {
        lines.append(beside(heading, text, width))
      }
    }

    lines.push("")
  }

  lines
}

// A row that fits keeps its spacing, so that columns line up.
fn hang(row: Str, width: Size) -> List<Text> {
  if unicode.display_width(row) + 2 <= width { return ["  {row}"] }
  var lines = List<Text>()
  for at, line in wrap(row, width - 6) {
    lines.push(if at == 0 { "  {line}" } else { "      {line}" })
  }

  lines
}

const heading_width = 10

fn beside(heading: Str, text: Str, width: Size) -> List<Text> {
  var lines = List<Text>()
  for at, line in wrap(text, width - heading_width - 2) {
    margin = if at == 0 { heading } else { "" }
    lines.push("  {margin.pad_end(heading_width)}{line}")
  }

  lines
}

fn wrap(text: Str, width: Int) -> List<Text> {
  wrapping.at_spaces(text, F64(width), word => F64(unicode.display_width(word)))
}

// The whole page on one line.
pub fn Page.text(self) -> Text {
  one_line(
    @blocks
      .map(block => match block {
        :prose(text) => text
        :rows(rows) => rows.join(" ")
        :entries(entries) => entries.map(((heading, text)) => "{heading} {text}").join(" ")
      })
      .join(" ")
  )
}

test "prose is wrapped, and long rows hang" {
  var page = Page()
  page.add_speech("one two\nthree four five")
  page.add_rows(["a   b", "one two three four"])
  expect page.lines(16)
    == ["“one two three", "four five”", "", "  a   b", "  one two", "      three four", ""]
}

test "an entry keeps its column, however narrow the page" {
  var page = Page()
  page.add_entries([("key", "one two three")])
  expect page.lines(20) == ["  key       one two", "            three", ""]
  expect page.lines(each(0, 5, 12))
    == ["  key       one", "            two", "            three", ""]
}
