// A save writes to a hidden file, such as .k.mrc.e097f2805e1806f0.saving~ for k.mrc, and renames
// it. A run that's stopped leaves that behind, and the next save of k.mrc begins by deleting it.
//
// That name is the standard library's choice, and it doesn't promise to keep it. This module spells
// it out, and also calls FileInfo's operations directly, which is experimental. So a new version of
// Stet could break either. test/stopped.py would show that, since it kills real saves and gives the
// tool whatever they leave.
import file_details
import file_trees
import io
import system

// A hidden file's name has only the start of a very long name, but at least this much of it.
const shared_name_bytes = 200

// True if `source` leads to a hidden file of a save to `saved`.
pub fn is_left_by_save(source: Path, saved: Path) -> Bool {
  // Standard input may be a file that no longer has a name, or whose name can't be looked up.
  real = {
    if io.stat(source)?.kind is not some(:file) { return false }
    io.real_path(source)
  } catch io.Error { reason: :missing | :denied, .. } {
    return false
  }

  (folder, some(name)) = real.cut_last('/') else panic("a real path is absolute")
  if not file_trees.is_unfinished(name) { return false }

  target = file_details.resolve_link(saved)
  target.name() is some(target_name)
    and is_named_after(system.raw_name_bytes(name), target_name.bytes)
    and real_folder_of(target).trim_suffix("/") == folder
}

fn is_named_after(hidden: [u8], name: [u8]) -> Bool {
  numbered = hidden.strip_suffix(".saving~") else return false
  stem = numbered.cut_last('.').0.strip_prefix(".") else return false
  stem.first_items(shared_name_bytes) == name.first_items(shared_name_bytes)
}

// The file needn't exist yet, and the tool's limits don't let it name the folder itself.
fn real_folder_of(path: Path) -> Text {
  folder = match FileInfo.open_parent(path, :read) {
    :ok(opened) => opened
    :failed(reason) => fail io.error(path, reason)
  }

  match FileInfo.real_path_of(folder) {
    :ok(real) => real
    :failed(reason) => fail io.error(path, reason)
  }
}
