// The rules of an office: who has a desk, who is in which group, and who forwards mail when.
import time { Date }

// A desk is a folder that's named after its person, and Linux allows no longer name.
const max_name_bytes = 255

// A name is safe as a folder's name and on a line of a receipt, and has only one spelling.
pub type Name = Text where is_name(it)

fn is_name(text: Str) -> Bool {
  text.size <= max_name_bytes
    and text.get(0) is some('a'..='z' | '0'..='9')
    and text.bytes.all(byte => byte is 'a'..='z' | '0'..='9' | '.' | '_' | '-')
}

pub data NotAName { text: Text }

pub NotAName is Shown {
  fn text(self) -> LogLine {
    "{@text} isn't a name, which is a letter or digit and then up to 254 of those or . _ -"
  }
}

pub fn parse_name(text: Str) -> Name { Name.of(text.lower_ascii()) else fail NotAName { text } }

// Both days are included. A forward with no last day never ends.
pub data Forward { first_day: Date, last_day: Date?, targets: List<Name> }

// A role, a department and any other group differ only in what the rules file calls them.
pub type Kind = person | group(members: List<Name>)

pub data Entry { kind: Kind, forwards: List<Forward> = [] }
pub data Rules { entries: Map<Name, Entry> }

// What happens to a letter that has reached a name.
pub type Step = desk | expand(members: List<Name>) | forward(targets: List<Name>) | unknown

// The names that the letter is passed on to.
pub fn Step.next(self) -> [Name] {
  match self {
    :expand(names) | :forward(names) => names
    :desk | :unknown => []
  }
}

fn Forward.applies_on(self, day: Date) -> Bool {
  @first_day <= day and (@last_day is none or (@last_day is some(last) and day <= last))
}

// The claims below are worded with these, which share no code with `step`.
spec fn Forward.covers(self, day: Date) -> Bool {
  not (day < @first_day or (@last_day is some(last) and last < day))
}

spec fn Entry.is_away(self, day: Date) -> Bool {
  any forward in @forwards { forward.covers(day) }
}

spec fn Entry.passes_to(self, other: Name, day: Date) -> Bool {
  if @is_away(day) {
    any forward in @forwards { forward.covers(day) and forward.targets.has(other) }
  } else {
    @kind is :group(members) and members.has(other)
  }
}

pub fn Rules.step(self, name: Name, day: Date) -> Step {
  // Mail stays at a desk only if it's a person's, and none of their forwards covers the day.
  claim (result is :desk)
    == (@entries.get(name) is some(entry) and entry.kind is :person and not entry.is_away(day))

  // It goes on to every target of each forward that covers the day, or if none does, to every
  // member of the group. It goes to nobody else.
  claim every other: Name {
    result.next().has(other) == (@entries.get(name) is some(entry) and entry.passes_to(other, day))
  }

  // A receipt says "away" and "no such name" just when that's so.
  claim (result is :forward(_)) == (@entries.get(name) is some(entry) and entry.is_away(day))
  claim (result is :unknown) == not @entries.has(name)

  entry = @entries.get(name) else return :unknown
  forwards = entry.forwards.filter(forward => forward.applies_on(day))
  if not forwards.is_empty() {
    return :forward(forwards.flat_map(forward => forward.targets))
  }

  match entry.kind {
    :person => :desk
    :group(members) => :expand(members)
  }
}
