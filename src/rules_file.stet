// Reads the text of a rules file. README.md describes the format.
import time { Date }
import ./rules { Entry, Forward, Kind, Name, NotAName, Rules, parse_name }

pub type Mistake =
  | bad_line
  | bad_name(NotAName)
  | bad_dates(Text)
  | ends_before_start
  | no_targets
  | defined_twice(Name)
  | undefined(Name)

pub data BadRules { line_number: Int, mistake: Mistake }

pub BadRules is Shown {
  fn text(self) -> LogLine {
    reason: LogLine = match @mistake {
      :bad_line => "expected `person NAME...`, `confidential NAME...`, `role|department|group NAME: NAME...` or `forward NAME DATES: NAME...`"
      :bad_name(e) => "{e}"
      :bad_dates(text) => "{text} isn't DAY, DAY..DAY or DAY.., with days such as 2027-01-31"
      :ends_before_start => "the forward ends before it starts"
      :no_targets => "the forward names nobody to forward to"
      :defined_twice(name) => "{name} is defined twice"
      :undefined(name) => "{name} isn't defined"
    }

    "line {@line_number}: {reason}"
  }
}

type Line =
  | people(List<Name>)
  | confidential(List<Name>)
  | group(Name, List<Name>)
  | forward(Name, Forward)

pub fn parse(text: Str) -> Rules {
  var lines = List<(Int, Line)>()
  for index, written in text.trim_prefix("\u{feff}").lines() {
    (content, _) = written.cut('#')
    if content.is_blank() { continue }
    line_number = index + 1
    line = parse_line(content) catch mistake { fail BadRules { line_number, mistake } }
    lines.push((line_number, line))
  }

  // A name may be used above the line that defines it, so this takes two passes.
  var parsed = Rules { entries: Map() }
  for (line_number, line) in lines {
    define_names(edit parsed, line) catch mistake { fail BadRules { line_number, mistake } }
  }

  for (line_number, line) in lines {
    use_names(edit parsed, line) catch mistake { fail BadRules { line_number, mistake } }
  }

  parsed
}

fn parse_line(content: Str) -> Line {
  (head, tail) = content.cut(':')
  words = head.words().list()
  listed = tail else {
    return match words {
      ["person", _, ..] => :people(words[1..].map(word => read_name(word)))
      ["confidential", _, ..] => :confidential(words[1..].map(word => read_name(word)))
      else => fail Mistake.bad_line
    }
  }

  names = listed.words().map(word => read_name(word))
  match words {
    ["role" | "department" | "group", name] => :group(read_name(name), names)
    ["forward", name, dates] => :forward(read_name(name), parse_forward(dates, names))
    else => fail Mistake.bad_line
  }
}

fn read_name(word: Str) -> Name {
  parse_name(word) catch e { fail Mistake.bad_name(e) }
}

fn parse_forward(dates: Str, targets: [Name]) -> Forward {
  (first, last) = dates.cut_text("..")
  first_day = Date.parse(first) else fail Mistake.bad_dates(dates)
  last_day: Date? = match last {
    none => first_day
    some("") => none
    some(day) => Date.parse(day) else fail Mistake.bad_dates(dates)
  }

  if last_day is some(day) and day < first_day { fail Mistake.ends_before_start }
  if targets.is_empty() { fail Mistake.no_targets }
  Forward { first_day, last_day, targets }
}

fn define_names(edit parsed: Rules, line: Line) {
  match line {
    :people(names) => for name in names { define(edit parsed, name, :person) }
    :group(name, members) => define(edit parsed, name, :group(members))
    :confidential(_) | :forward(_, _) => {}
  }
}

fn define(edit parsed: Rules, name: Name, kind: Kind) {
  if parsed.entries.has(name) { fail Mistake.defined_twice(name) }
  parsed.entries[name] = Entry { kind }
}

fn use_names(edit parsed: Rules, line: Line) {
  match line {
    :people(_) => {}
    :confidential(names) => for name in names {
      edit entry = parsed.entries.get(name) else fail Mistake.undefined(name)
      entry.is_confidential = true
    }
    :group(_, members) => check_defined(parsed, members)
    :forward(name, forward) => {
      check_defined(parsed, forward.targets)
      edit entry = parsed.entries.get(name) else fail Mistake.undefined(name)
      entry.forwards.push(forward)
    }
  }
}

fn check_defined(parsed: Rules, names: [Name]) {
  for name in names {
    if not parsed.entries.has(name) { fail Mistake.undefined(name) }
  }
}
