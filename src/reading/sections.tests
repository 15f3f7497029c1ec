import random

fn entry(value: Str) -> Entry { Entry { line: 1, key: "k", value } }

test "headings, entries and comments, as Notepad saves them" {
  text = "\u{feff}# About\r\n[day]\r\n\r\n[ inflow  Outfall #2 ] # new\r\n\tflow =\t3 # l/s\r\n"
  expect read_sections(text) == [
    Section { line: 2, kind: "day", name: "" },
    Section {
      line: 4,
      kind: "inflow",
      name: "Outfall #2",
      entries: [Entry { line: 5, key: "flow", value: "3" }],
    },
  ]
}

test "a malformed line is named" {
  (text, line, message) = each(
    ("a = 1", 1, "expected a [heading] first"),
    ("\n[day", 2, "a heading ends with ]"),
    ("[day]\nsunrise 6:00", 2, "expected a [heading] or key = value"),
    ("[day]\na = 1\na = 2", 3, "a was already given on line 2"),
    ("[reach a=b]", 1, "a name can't contain ="),
    ("[reach \u{1b}[2J]", 1, "this line has a control character"),
  )

  found = read_sections(text) catch e {
    expect e == Mistake { line, message }
    return
  }

  panic("accepted {found}")
}

test "numbers are held to their ranges" {
  expect entry("2.5").number(0.0, 2.5) == 2.5
  expect entry(each("2.6", "-1", "nan", "inf", "", "1,5", "2 m")).number(0.0, 2.5) fails Mistake {
    message: "k must be a number from 0 to 2.5",
    ..,
  }

  expect entry("10").whole_number(1, 10) == 10
  expect entry(each("0", "11", "1.5", "99999999999999999999")).whole_number(1, 10) fails Mistake {
    ..,
  }

  expect entry("0.35").thousandths(0.001, 100) == 350
  expect entry(each("0", "100.001", "0.3505")).thousandths(0.001, 100) fails Mistake {
    message: "k must be a number from 0.001 to 100, with at most 3 decimal places",
    ..,
  }
}

test "times are on the 24-hour clock" {
  expect entry(each("6:05", "06:05")).time_of_day() == 21_900
  expect entry("23:59").time_of_day() == 86_340
  expect entry(each("24:00", "6:60", "6:5", "6", "-1:00", "8:30pm")).time_of_day() fails Mistake {
    ..,
  }
}

test "no text panics" (text: Text) {
  _ = read_sections(text) catch _ {}
}

// This is the character that some word processors save for Shift-Return.
test "a comment doesn't swallow the line after a line separator" {
  expect read_sections("[reach Woods]\n# Old alders\u{2028}shade_percent = 85\n") fails Mistake {
    line: 2,
    message: "this line has an unusual line break in it, so type it again as plain text",
  }
}

// All that Unicode counts as ending a line, and what comes of converting CR LF twice.
const line_ends: List<Text> = [
  "\n",
  "\r\n",
  "\r\r\n",
  "\r",
  "\u{b}",
  "\u{c}",
  "\u{85}",
  "\u{2028}",
  "\u{2029}",
]

test "however a line ends, the next one is read or the file is refused" {
  line = each("[a]", "[a] # note", "x = 1", "x = 1 # note", "# note", "#", "")
  end = each(line_ends)
  sections = read_sections("[day]\n{line}{end}k = v\n") catch _ {
    expect not end.ends_with("\n")
    return
  }

  expect sections.last()?.find("k")?.value == "v"
}

// Every character that Unicode counts as a space, apart from those that end a line.
const spaces = " \t\u{a0}\u{1680}\u{2000}\u{2001}\u{2002}\u{2003}\u{2004}\u{2005}\u{2006}"
  + "\u{2007}\u{2008}\u{2009}\u{200a}\u{202f}\u{205f}\u{3000}"

// Each ~ is a place where a space may stand outside a name, a key or a value.
const spaced_file = """
  ~# About
  ~#tight
  ~
  ~[~day~]~
  [inflow~Outfall #2]~#~new~#~pipe
  ~flow~=~3~#~l/s
  cost = 5~#
  [project~#1 choice]~#~
  Outfall #2: flow = 6# and #7~#~[note] = 8
  """

fn expect_spaced_file(text: Str) {
  expect read_sections(text) == [
    Section { line: 4, kind: "day", name: "" },
    Section {
      line: 5,
      kind: "inflow",
      name: "Outfall #2",
      entries: [
        Entry { line: 6, key: "flow", value: "3" },
        Entry { line: 7, key: "cost", value: "5" },
      ],
    },
    Section {
      line: 8,
      kind: "project",
      name: "#1 choice",
      entries: [Entry { line: 9, key: "Outfall #2: flow", value: "6# and #7" }],
    },
  ]
}

test "each kind of space serves wherever a plain one does" {
  expect_spaced_file(spaced_file.replace("~", "{each(spaces.char_list())}"))
}

test "any mixture of spaces serves wherever a plain one does" (seed: u64) {
  var rng = random.new(seed), text = ""
  kinds = spaces.char_list()
  for c in spaced_file.chars {
    if c != '~' {
      text.push_char(c)
      continue
    }

    for _ in 0..=rng.below(3) { text.push_char(kinds[rng.below(kinds.size)]) }
  }

  expect_spaced_file(text)
}

test "a space inside a name is kept, though a tab is read as a plain one" {
  space = each(spaces.char_list())
  kept = if space == '\t' { ' ' } else { space }
  section = read_sections("[inflow Old{space}pipe{space}#2]\nreach = A#{space}B # note")[0]
  expect (section.name, section.entries[0].value) == ("Old{kept}pipe{kept}#2", "A#{kept}B")
}
