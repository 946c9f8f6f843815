// The rules of an office: who has a desk, who is in which group, and who forwards mail when.
import time { Date }

// A desk is a folder that's named after its person, and Linux allows no longer name.
const max_name_bytes = 255

// A name is safe as a folder's name and on a line of a receipt, and has only one spelling.
pub type Name = Text where is_name(it)

fn is_name(text: Str) -> Bool {
  text.size <= max_name_bytes
    and text.get(0) is some('a'..='z' | '0'..='9')
    and text.bytes.all(byte => byte is 'a'..='z' | '0'..='9' | '.' | '_' | '-')
}

pub data NotAName { text: Text }

pub NotAName is Shown {
  fn text(self) -> LogLine {
    "{@text} isn't a name, which is a letter or digit and then up to 254 of those or . _ -"
  }
}

pub fn parse_name(text: Str) -> Name { Name.of(text.lower_ascii()) else fail NotAName { text } }

// Both days are included. A forward with no last day never ends.
pub data Forward { first_day: Date, last_day: Date?, targets: List<Name> }

// A role, a department and any other group differ only in what the rules file calls them.
pub type Kind = person | group(members: List<Name>)

pub data Entry { kind: Kind, forwards: List<Forward> = [], is_confidential: Bool = false }
pub data Rules { entries: Map<Name, Entry> }

// What a letter is routed on, besides the rules. A personal letter follows no forward.
pub data Terms { day: Date, is_personal: Bool }

pub spec fn Rules.is_member(self, member: Name, group: Name) -> Bool {
  @entries.get(group) is some(entry) and entry.kind is :group(members) and members.has(member)
}

pub spec fn Rules.is_away_for_good(self, name: Name, day: Date) -> Bool {
  @entries.get(name) is some(entry) and entry.is_away_for_good(day)
}

pub spec fn Rules.is_confidential(self, name: Name) -> Bool {
  @entries.get(name) is some(entry) and entry.is_confidential
}

// A letter that isn't personal yet becomes so if these rules list one of its own addresses.
pub fn Rules.terms_for(self, addresses: [Name], day: Date, is_personal: Bool) -> Terms {
  claim result.day == day
  claim result.is_personal == (is_personal or any name in addresses { @is_confidential(name) })

  is_listed = addresses.any(name => @entries.get(name)?.is_confidential == true)
  Terms { day, is_personal: is_personal or is_listed }
}

// What happens to a letter that has reached a name.
pub type Step =
  | desk(back_on: Date?)  // Only a personal letter stays with someone who's away.
  | expand(members: List<Name>)
  | forward(targets: List<Name>)
  | away_for_good  // Nobody would read a personal letter here.
  | unknown

// The names that the letter is passed on to.
pub fn Step.next(self) -> [Name] {
  match self {
    :expand(names) | :forward(names) => names
    :desk(_) | :away_for_good | :unknown => []
  }
}

fn Forward.applies_on(self, day: Date) -> Bool {
  @first_day <= day and (@last_day is none or (@last_day is some(last) and day <= last))
}

// The claims below are worded with these, which share no code with `step`.
spec fn Forward.covers(self, day: Date) -> Bool {
  not (day < @first_day or (@last_day is some(last) and last < day))
}

spec fn Entry.is_away(self, day: Date) -> Bool {
  any forward in @forwards { forward.covers(day) }
}

// Whether the name is away on this day, and on every later one in the calendar.
spec fn Entry.is_away_for_good(self, day: Date) -> Bool {
  every later: Date { later < day or @is_away(later) }
}

spec fn Entry.is_first_back_on(self, back: Date, day: Date) -> Bool {
  day <= back and not @is_away(back) and every other: Date {
    if day <= other and other < back { @is_away(other) }
  }
}

// Whether the letter is for this person's own desk, or for this group's own members.
spec fn Entry.accepts(self, terms: Terms) -> Bool {
  if terms.is_personal { not @is_away_for_good(terms.day) } else { not @is_away(terms.day) }
}

spec fn Entry.passes_to(self, other: Name, terms: Terms) -> Bool {
  if @accepts(terms) {
    @kind is :group(members) and members.has(other)
  } else {
    not terms.is_personal
      and any forward in @forwards { forward.covers(terms.day) and forward.targets.has(other) }
  }
}

// The first day, from this one on, that none of the name's forwards covers.
fn Entry.first_day_in(self, day: Date) -> Date? {
  claim match result {
    some(back) => @is_first_back_on(back, day)
    none => @is_away_for_good(day)
  }

  var back = day
  in_order = @forwards.sorted_by(forward => forward.first_day)
  for at, forward in in_order {
    invariant day <= back and every other: Date {
      if day <= other and other < back { @is_away(other) }
    }

    invariant every earlier in in_order[..at] { not earlier.covers(back) }

    if forward.applies_on(back) { back = try forward.last_day?.plus_days(1) }
  }

  back
}

pub fn Rules.step(self, name: Name, terms: Terms) -> Step {
  // Mail stays at a desk only if it's a person's, and is neither forwarded nor left unread there.
  claim (result is :desk(_))
    == (@entries.get(name) is some(entry) and entry.kind is :person and entry.accepts(terms))

  // Ordinary mail goes on to every target of each forward that covers the day. Mail that a group
  // accepts goes to every member. It goes to nobody else.
  claim every other: Name {
    result.next().has(other)
      == (@entries.get(name) is some(entry) and entry.passes_to(other, terms))
  }

  // A receipt says "away", "away with no last day" and "no such name" just when that's so.
  claim (result is :forward(_))
    == (not terms.is_personal and @entries.get(name) is some(entry) and entry.is_away(terms.day))
  claim (result is :away_for_good) == (terms.is_personal and @is_away_for_good(name, terms.day))
  claim (result is :unknown) == not @entries.has(name)

  // It says "back on" just of someone who's away, with the first later day that they aren't.
  claim if result is :desk(back_on) and @entries.get(name) is some(entry) {
    match back_on {
      some(back) => entry.is_away(terms.day) and entry.is_first_back_on(back, terms.day)
      none => not entry.is_away(terms.day)
    }
  }

  entry = @entries.get(name) else return :unknown
  forwards = entry.forwards.filter(forward => forward.applies_on(terms.day))
  var back_on: Date? = none
  if not forwards.is_empty() {
    if not terms.is_personal {
      return :forward(forwards.flat_map(forward => forward.targets))
    }

    back_on = entry.first_day_in(terms.day) else return :away_for_good
  }

  match entry.kind {
    :person => :desk(back_on)
    :group(members) => :expand(members)
  }
}
