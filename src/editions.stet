// The versions of the rules. Each is kept under the hash of its text, and never changes. The file
// rules/current names the one in force, and is replaced in one step, so no deliverer can see half
// of an edit.
import codec
import io
import sha256
import ./office { Office }
import ./rules { Rules }
import ./rules_file

pub data Edition { version: Text, rules: Rules }

pub type Unusable = not_installed | edited(version: Text)

pub Unusable is Shown {
  fn text(self) -> LogLine {
    match self {
      :not_installed => "this office has no rules yet: install some with `mailroom rules`"
      :edited(version) => "rules {version} were edited in place: install them with `mailroom rules`"
    }
  }
}

fn version_of(text: Str) -> Text { codec.hex(sha256.sha256(text)[..8]) }

// Puts these rules in force, unless they have a mistake, and returns their version.
pub fn install(path: Path, text: Str) -> Text {
  _ = rules_file.parse(text)
  office = Office.create(path)
  version = version_of(text)
  office.top.save("rules/{version}.txt", text)
  office.top.save("rules/current", "{version}\n")
  version
}

pub fn current_version(office: Office) -> Text {
  line = office.top.read_text("rules/current") catch io.Error { reason: :missing, .. } {
    fail Unusable.not_installed
  }

  line.trim()
}

pub fn load(office: Office, version: Str) -> Edition {
  text = office.top.read_text("rules/{version}.txt")
  if version_of(text) != version { fail Unusable.edited(version) }
  Edition { version, rules: rules_file.parse(text) }
}
