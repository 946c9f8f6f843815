// The record that travels with each scan, in the letter's folder.
import io
import json { Json }
import time { Date }
import ./editions { Edition }
import ./office { Tray }
import ./routing { DeadEnd, Route }
import ./rules { Name }

const record_name = "letter.json"

// Where a letter goes, by one version of the rules on one day. `passed_over` are the people
// whom the rules lead to, but who had their copy on an earlier trip.
pub data Plan {
  addresses: List<Name>,
  version: Text,
  day: Date,
  desks: List<Route>,
  passed_over: List<Name>,
  dead_ends: List<DeadEnd>,
}

pub fn Plan.recipients(self) -> List<Name> { @desks.map(desk => desk.end) }

// Where the letter itself ends up.
pub fn Plan.tray(self) -> Tray {
  if @dead_ends.is_empty() { :delivered } else { :returned }
}

// `file_name` is the scan's name, both in the letter's folder and on each desk. `addresses` and
// `plan` are for its current trip, and `earlier` has the trips from which it returned.
pub data Letter {
  file_name: Text,
  addresses: List<Name>,
  plan: Plan? = none,
  earlier: List<Plan> = [],
}

pub Letter is Json { is_saved = true }

pub fn Letter.plan_trip(self, edition: Edition, day: Date) -> Plan {
  found = routing.route(edition.rules, @addresses, day)
  served = Set.of(@earlier.flat_map(trip => trip.recipients()))
  Plan {
    addresses: @addresses,
    version: edition.version,
    day,
    desks: found.desks.filter(desk => not served.has(desk.end)),
    passed_over: found.desks.map(desk => desk.end).filter(person => served.has(person)),
    dead_ends: found.dead_ends,
  }
}

// Readies a returned letter for another trip. With no addresses, it keeps the ones that it had.
pub fn Letter.readdress(edit self, addresses: [Name]) {
  if @plan.take() is some(finished) { @earlier.push(finished) }
  if not addresses.is_empty() { @addresses = addresses }
}

pub fn Letter.load(folder: io.Folder) -> Letter {
  json.decode_saved<Letter>(folder.read(record_name))
}

pub fn Letter.save(self, folder: io.Folder) { folder.save(record_name, json.encode(self)) }
