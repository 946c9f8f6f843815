// The folder that holds an office's rules, letters and desks. README.md shows its layout.
import io

// Other users can't read anyone's mail until they're given their own desk.
pub const private_mode = 0o770

// Recipients can write inside this tree, so all access goes through `top`, which follows no link.
pub data Office { top: io.Folder }

// Opens an office, and makes whatever it lacks.
pub fn Office.create(path: Path) -> Office {
  top = io.Folder.open_or_create(path)
  top.make_folders("rules", private_mode)
  Office { top }
}

pub fn Office.open(path: Path) -> Office { Office { top: io.Folder.open_to_edit(path) } }
