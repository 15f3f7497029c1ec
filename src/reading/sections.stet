// The syntax of a stream file: `[kind name]` headings, each followed by `key = value` lines.
import unicode
import ../figures { Thousandths }
import ../mistake { Mistake }
import ../money { Money }
import ../weather { TimeOfDay }

pub data Entry { line: Int, key: Text, value: Text }
pub data Section { line: Int, kind: Text, name: Text, entries: List<Entry> = [] }

pub fn Entry.mistake(self, message: Str) -> Mistake { Mistake { line: @line, message } }
pub fn Section.mistake(self, message: Str) -> Mistake { Mistake { line: @line, message } }

// Splits off the text before the first space of any kind, and drops the spaces that follow it.
fn cut_word(text: Str) -> (Str, Str) {
  (word, rest) = unicode.split_prefix_where(text, c => not c.is_space())
  (word, unicode.split_prefix_where(rest, c => c.is_space()).1)
}

// A comment begins with a # that starts the line or stands alone, so "Outfall #2" is a name.
fn without_comment(line: Str) -> Text {
  text = unicode.trim(line)
  if text.starts_with("#") { return "" }

  var rest = text
  while not rest.is_empty() {
    (word, after) = cut_word(rest)
    if word == "#" { break }
    rest = after
  }

  unicode.trim(text[..text.size - rest.size]).replace("\t", " ")
}

// Whether a name is still itself as a value, and at the start of a line, where it could otherwise
// be taken for a comment or a heading.
fn is_usable_name(name: Str) -> Bool { without_comment(name) == name and not name.starts_with("[") }

fn is_line_break(c: Char) -> Bool { c is '\n'..='\r' | '\u{85}' | '\u{2028}' | '\u{2029}' }

// Returns what a line says without its comment, if all of its characters can be trusted.
fn content_of(line: Int, written: Str) -> Text {
  // An editor may show this as two lines, and a comment in the first would hide the second.
  if unicode.trim(written).chars.any(is_line_break) {
    message = "this line has an unusual line break in it, so type it again as plain text"
    fail Mistake { line, message }
  }

  content = without_comment(written)
  if content.chars.any(c => c.is_unsafe_to_print()) {
    fail Mistake { line, message: "this line has a control character" }
  }

  content
}

// `text` is what follows the heading's [.
fn read_heading(line: Int, text: Str) -> Section {
  heading = text.strip_suffix("]") else fail Mistake { line, message: "a heading ends with ]" }
  (kind, name) = cut_word(unicode.trim(heading))
  section = Section { line, kind, name }
  if section.name.has('=') { fail section.mistake("a name can't contain =") }

  // No line of a file refers to a project or a condition, so one may be named "#1 choice".
  if section.kind is not "project" | "condition" and not is_usable_name(section.name) {
    fail section.mistake("this name can't begin with # or [, or end with a lone #")
  }

  section
}

fn read_entry(line: Int, content: Str) -> Entry {
  (key, some(value)) = content.cut('=')
    else fail Mistake { line, message: "expected a [heading] or key = value" }
  Entry { line, key: unicode.trim(key), value: unicode.trim(value) }
}

fn Section.add(edit self, take entry: Entry) {
  if @find(entry.key) is some(first) {
    fail entry.mistake("{entry.key} was already given on line {first.line}")
  }

  @entries.push(entry)
}

pub fn read_sections(text: Str) -> List<Section> {
  var sections = List<Section>()
  for index, written in text.trim_prefix("\u{feff}").lines() {
    line = index + 1
    content = content_of(line, written)
    if content.strip_prefix("[") is some(rest) {
      sections.push(read_heading(line, rest))
    } else if not content.is_empty() {
      entry = read_entry(line, content)
      edit section = sections.last() else fail entry.mistake("expected a [heading] first")
      section.add(entry)
    }
  }

  sections
}

// Returns the section of a kind that comes at most once, and has no name.
pub fn find_single(sections: [Section], kind: Str) -> Section? {
  found = sections.filter(section => section.kind == kind)
  if found is [_, second, ..] { fail second.mistake("there can be only one [{kind}]") }
  section = try found.first()
  if not section.name.is_empty() { fail section.mistake("[{kind}] takes no name") }
  section
}

// Each of these sections has to have a name of its own.
pub fn check_names(sections: [Section]) {
  var lines = Map<Text, Int>()
  for section in sections {
    if section.name.is_empty() { fail section.mistake("this [{section.kind}] needs a name") }
    if lines.get(section.name) is some(line) {
      fail section.mistake("the name {section.name} was already used on line {line}")
    }

    lines[section.name] = section.line
  }
}

pub fn Section.find(self, key: Str) -> Entry? { @entries.first_where(entry => entry.key == key) }

pub fn Section.need(self, key: Str) -> Entry {
  @find(key) else fail @mistake("this [{@kind}] needs {key}")
}

pub fn Entry.unknown_key(self, kind: Str) -> Mistake { @mistake("[{kind}] has no key {@key}") }

pub fn Entry.number(self, low: F64, high: F64) -> F64 {
  claim if succeeds { low <= result <= high }

  if @value.to_float() is some(number) and low <= number <= high { return number }
  fail @mistake("{@key} must be a number from {low} to {high}")
}

pub fn Entry.whole_number(self, low: Int, high: Int) -> Int {
  claim if succeeds { low <= result <= high }

  if @value.to_int() is some(number) and low <= number <= high { return number }
  fail @mistake("{@key} must be a whole number from {low} to {high}")
}

// Returns the exact count of thousandths, such as the millimetres in a number of metres.
pub fn Entry.thousandths(self, low: Thousandths, high: Thousandths) -> Int {
  if Thousandths.read(@value) is some(number) and low <= number <= high { return number.units }
  range = "{low.text().without_trailing_zeros()} to {high.text().without_trailing_zeros()}"
  fail @mistake("{@key} must be a number from {range}, with at most 3 decimal places")
}

pub fn Entry.money(self) -> Money { @whole_number(0, 1_000_000_000_000) }

pub fn Entry.time_of_day(self) -> TimeOfDay {
  if @value.cut(':') is (hours, some(minutes))
      and minutes.size == 2
      and hours.parse_digits(10) is some(hour)
      and hour < 24
      and minutes.parse_digits(10) is some(minute)
      and minute < 60 {
    return hour * 3600 + minute * 60
  }

  fail @mistake("{@key} must be a time from 00:00 to 23:59")
}
