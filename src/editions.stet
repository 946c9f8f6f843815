// The versions of the rules. Each is kept under the hash of its text, and never changes. The file
// rules/current names the one in force, and is replaced in one step, so no deliverer can see half
// of an edit.
import codec
import sha256
import ./layout
import ./new_office
import ./office { Office }
import ./rules { Rules }
import ./rules_file

pub data Edition { version: Text, rules: Rules }

pub data EditedInPlace { version: Text }

pub EditedInPlace is Shown {
  fn text(self) -> LogLine {
    "rules {@version} were edited in place: install them with `mailroom OFFICE rules`"
  }
}

pub data NoPerson {}

pub NoPerson is Shown {
  fn text(self) -> LogLine { "the rules file has no person" }
}

fn version_of(text: Str) -> Text { codec.hex(sha256.sha256(text)[..8]) }

// Puts these rules in force, unless they have a mistake or no person, and returns their version.
pub fn install(path: Path, text: Str) -> Text {
  // The parser accepts rules with no person, since any that are in force already have to load.
  if not rules_file.parse(text).entries.any((_, entry) => entry.kind is :person) {
    fail NoPerson {}
  }

  office = new_office.create(path)
  version = version_of(text)
  office.top.save(layout.rules_of(version), text)
  office.top.save(layout.current_rules, "{version}\n")
  version
}

pub fn current_version(office: Office) -> Text { office.top.read_text(layout.current_rules).trim() }

pub fn load(office: Office, version: Str) -> Edition {
  text = office.top.read_text(layout.rules_of(version))
  if version_of(text) != version { fail EditedInPlace { version } }
  Edition { version, rules: rules_file.parse(text) }
}
