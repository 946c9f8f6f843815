// The record that travels with each scan, in the letter's folder.
import io
import json { Json }
import ./rules { Name }

const record_name = "letter.json"

// `file_name` is the scan's name, both in the letter's folder and on each desk.
pub data Letter { file_name: Text, addresses: List<Name> }

pub Letter is Json { is_saved = true }

pub fn Letter.load(folder: io.Folder) -> Letter {
  json.decode_saved<Letter>(folder.read(record_name))
}

pub fn Letter.save(self, folder: io.Folder) { folder.save(record_name, json.encode(self)) }
