// The record that travels with each scan, in the letter's folder.
import io
import json { Json }
import time { Date }
import ./editions { Edition }
import ./layout { Tray }
import ./routing { DeadEnd, Route }
import ./rules { Name, Terms }

const record_name = "letter.json"

// Where a letter goes, by one version of the rules on one day. `passed_over` are the people
// whom the rules lead to, but who had their copy on an earlier trip.
pub data Plan {
  addresses: List<Name>,
  version: Text,
  day: Date,
  desks: List<Route>,
  passed_over: List<Name>,
  dead_ends: List<DeadEnd>,
  is_personal: Bool = false,
}

pub Plan is Json { omits_defaults = true }

spec fn Plan.terms(self) -> Terms { Terms { day: @day, is_personal: @is_personal } }

// Whether these are exactly the people who get a copy by this plan.
pub spec fn Plan.is_for(self, people: [Name]) -> Bool {
  people.size == @desks.size and every at, desk in @desks { people[at] == desk.end }
}

pub fn Plan.recipients(self) -> List<Name> { @desks.map(desk => desk.end) }

// Where the letter itself ends up.
pub fn Plan.tray(self) -> Tray {
  // The mailroom keeps the scan unless somebody has a copy, even if no dead end was noticed.
  claim if result is :delivered { @desks.size + @passed_over.size > 0 }
  claim if @dead_ends.size > 0 { result is :returned }

  // Otherwise it's delivered. It never stays in the spool.
  claim if result is not :delivered {
    result is :returned and (@dead_ends.size > 0 or @desks.size + @passed_over.size == 0)
  }

  has_reached_nobody = @desks.is_empty() and @passed_over.is_empty()
  if has_reached_nobody or not @dead_ends.is_empty() { :returned } else { :delivered }
}

// Other modules read a letter's fields, but change them only through the methods here.
pub type Letter {
  // The scan's name, both in the letter's folder and on each desk.
  pub readonly file_name: Text,

  // Where its current trip goes. In returned/ a failed resend may have left others here, so ask
  // `addresses_in` of a letter that may be there.
  pub readonly addresses: List<Name>,

  // The current trip's plan, once it's routed, and those of the trips from which it was resent.
  pub readonly plan: Plan? = none,
  pub readonly earlier: List<Plan> = [],

  // A clerk gave it `--personal`, or `readdress` dropped a personal plan of it.
  pub readonly is_marked: Bool = false,
}

// Defaults are left out, so a deliverer from before personal letters can still read an ordinary
// one. It refuses a personal one, whose fields it doesn't know.
pub Letter is Json {
  is_saved = true
  omits_defaults = true
}

// A letter is personal once a clerk has marked it, or the rules have made a trip of it personal.
pub fn Letter.is_personal(self) -> Bool {
  claim result
    == (@is_marked
      or (@plan is some(plan) and plan.is_personal)
      or any trip in @earlier { trip.is_personal })

  @is_marked or @plan?.is_personal == true or @earlier.any(trip => trip.is_personal)
}

// For the claims of other modules, which can't build a letter.
pub spec fn Letter.with_plan(self, plan: Plan) -> Letter { Letter { ..self, plan } }
pub spec fn Letter.with_mark(self) -> Letter { Letter { ..self, is_marked: true } }

spec fn Letter.has_reached(self, person: Name) -> Bool {
  any trip in @earlier {
    any desk in trip.desks { desk.end == person }
  }
}

pub fn Letter.plan_trip(self, edition: Edition, day: Date) -> Plan {
  // It records the rules and the day that it follows.
  claim result.version == edition.version and result.day == day and result.addresses == @addresses

  // The trip is personal just if the letter is already, or these rules list one of its addresses.
  claim result.is_personal
    == (@is_personal() or any name in @addresses { edition.rules.is_confidential(name) })

  // Personal mail reaches nobody but those it's meant for, and no desk where it would never be
  // read.
  claim if result.is_personal {
    every desk in result.desks {
      routing.is_by_membership(edition.rules, @addresses, desk)
        and not edition.rules.is_away_for_good(desk.end, day)
    }
  }

  // If it's for someone who isn't coming back, it returns to the mailroom.
  claim every way: Route {
    if result.is_personal
        and routing.is_true_route(edition.rules, @addresses, result.terms(), way)
        and edition.rules.is_away_for_good(way.end, day) {
      result.tray() is :returned
    }
  }

  // Nobody is listed twice, on this trip or across trips.
  claim routing.is_one_each(result.desks)
  claim every desk in result.desks { not @has_reached(desk.end) }

  // Apart from those who've had it, the letter goes to exactly the desks that the rules lead to.
  claim every desk in result.desks {
    edition.rules.step(desk.end, result.terms()) == :desk(desk.back_on)
      and routing.is_true_route(edition.rules, @addresses, result.terms(), desk)
  }

  claim every way: Route {
    if routing.is_true_route(edition.rules, @addresses, result.terms(), way)
        and edition.rules.step(way.end, result.terms()) is :desk(_) {
      @has_reached(way.end) or any desk in result.desks { desk.end == way.end }
    }
  }

  claim every person in result.passed_over { @has_reached(person) }

  // It keeps every dead end. If the letter can get stuck anywhere, it returns to the mailroom.
  claim if routing.route(edition.rules, @addresses, result.terms()) returns all {
    result.dead_ends == all.dead_ends
  }

  claim every way: Route {
    if routing.is_true_route(edition.rules, @addresses, result.terms(), way)
        and routing.is_stuck(edition.rules, result.terms(), way.end) {
      result.tray() is :returned
    }
  }

  terms = edition.rules.terms_for(@addresses, day, @is_personal())
  found = routing.route(edition.rules, @addresses, terms)
  served = Set.of(@earlier.flat_map(trip => trip.recipients()))
  desks = found.desks.filter(desk => not served.has(desk.end))

  // Without these steps the proof that nobody is left out only just passes.
  prove every person: Name { served.has(person) == @has_reached(person) }
  prove every desk in found.desks {
    @has_reached(desk.end) or any kept in desks { kept.end == desk.end }
  }

  Plan {
    addresses: @addresses,
    version: edition.version,
    day,
    desks,
    passed_over: found.desks.map(desk => desk.end).filter(person => served.has(person)),
    dead_ends: found.dead_ends,
    is_personal: terms.is_personal,
  }
}

// A returned letter's addresses are those of its last trip, as on its receipt. A resend saves the
// next trip's before it moves the letter, so `addresses` may be from one that never got that far.
pub fn Letter.addresses_in(self, tray: Tray) -> List<Name> {
  if tray is not :returned { return @addresses }
  if @plan is some(trip) { return trip.addresses }
  if @earlier.last() is some(trip) { trip.addresses } else { @addresses }
}

pub fn Letter.new(take file_name: Text, addresses: [Name], is_personal: Bool) -> Letter {
  Letter { file_name, addresses, is_marked: is_personal }
}

pub fn Letter.mark_personal(edit self) { @is_marked = true }

pub fn Letter.set_plan(edit self, take plan: Plan) { @plan = plan }

// Readies a returned letter for another trip. With no addresses, it keeps the ones that it had.
pub fn Letter.ready_for_resend(edit self, addresses: [Name], is_personal: Bool) {
  // It forgets nobody who has had it.
  claim @earlier
    == if old @plan is some(finished) { old @earlier + [finished] } else { old @earlier }

  @addresses = if addresses.is_empty() { @addresses_in(:returned) } else { addresses }
  if @plan.take() is some(finished) { @earlier.push(finished) }
  if is_personal { @mark_personal() }
}

// Starts the current trip again, to other addresses. Call this only if its plan has served nobody.
pub fn Letter.readdress(edit self, addresses: [Name], is_personal: Bool) {
  dropped = @plan.take()
  if is_personal or dropped?.is_personal == true { @mark_personal() }
  @addresses = addresses
}

pub fn Letter.load(folder: io.Folder) -> Letter {
  claim if succeeds {
    last io.Folder.read(_, name, _) returned contents
      and name == record_name
      and every saved: Letter {
        if json.means_as_saved(contents, saved) { result == saved }
      }
  }

  json.decode_saved<Letter>(folder.read(record_name))
}

pub fn Letter.save(self, folder: io.Folder) {
  // No personal letter is left with an ordinary plan, which the next deliverer would carry out.
  proved require if @is_personal() and @plan is some(plan) { plan.is_personal }

  // The record is durable, and reads back as this very letter.
  claim if succeeds {
    last io.Folder.save(_, name, contents, _, durable) returned _
      and name == record_name
      and json.means_as_saved(contents, self)
      and durable
  }

  folder.save(record_name, json.encode(self))
}
