// The record that travels with each scan, in the letter's folder.
import io
import json { Json }
import time { Date }
import ./office { Tray }
import ./routing { Routing }
import ./rules { Name }

const record_name = "letter.json"

// Where a letter goes, by one version of the rules on one day.
pub data Plan { version: Text, day: Date, routing: Routing }

pub fn Plan.recipients(self) -> List<Name> { @routing.desks.map(desk => desk.end) }

// Where the letter itself ends up.
pub fn Plan.tray(self) -> Tray {
  if @routing.dead_ends.is_empty() { :delivered } else { :returned }
}

// `file_name` is the scan's name, both in the letter's folder and on each desk.
pub data Letter { file_name: Text, addresses: List<Name>, plan: Plan? = none }

pub Letter is Json { is_saved = true }

pub fn Letter.load(folder: io.Folder) -> Letter {
  json.decode_saved<Letter>(folder.read(record_name))
}

pub fn Letter.save(self, folder: io.Folder) { folder.save(record_name, json.encode(self)) }
