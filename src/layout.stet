// What's where in an office, and with which mode. Paths are from the office's own folder.
import ./rules { Name }

pub type Mode = Int where 0 <= it <= 0o777

// Other users can't read anyone's mail until they're given their own desk.
pub const private_mode = 0o770

// Other users may pass through the folders above their desk, but not make or swap anything there.
pub const passage_mode = 0o775

// All the copies are one file, so no recipient may write to it. Their folders decide who can read.
pub const scan_mode = 0o444

// A letter is a folder in one of these. It moves by a rename, so it's never in two, or in none.
pub type Tray = spool | returned | delivered

pub fn Tray.path_of(self, id: Str) -> Text { "{@name}/{id}" }

pub const rules_folder = "rules"
pub const drafts_folder = "drafts"
pub const desks_folder = "desks"

// The folders that are directly in an office, each with its mode.
pub const folders: List<(Text, Mode)> = [
  (rules_folder, private_mode),
  (drafts_folder, private_mode),
  (desks_folder, passage_mode),
  (Tray.spool.name, private_mode),
  (Tray.returned.name, private_mode),
  (Tray.delivered.name, private_mode),
]

// This file names the version of the rules that's in force.
pub const current_rules = "{rules_folder}/current"

// There's one draft, which belongs to whoever has the intake locked.
pub const draft_path = "{drafts_folder}/letter"

pub fn rules_of(version: Str) -> Text { "{rules_folder}/{version}.txt" }
pub fn desk_of(person: Name) -> Text { "{desks_folder}/{person}" }
