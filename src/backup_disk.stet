// The backups' folder may be on a disk of its own, which the library's check for DATA_THERE doesn't
// look at. Without that disk, the vault would take new backups, and then prune the ones that are on
// it.
import io
import settings
import ./state { database }

// Fails if backups are on record, and the folder has no backup's file.
pub fn check_is_there() {
  if database.state().backups.size() == 0 { return }

  folder: Path = "{database.upload_folder().path}/blobs"
  if not has_backup_file(folder) {
    fail settings.invalid(
      "DATA_THERE",
      "{folder} is missing or has no backup files. Mount its disk, or unset this if it's lost",
    )
  }
}

fn has_backup_file(folder: Path) -> Bool {
  if io.stat(folder)?.kind != :folder { return false }
  io.list_names(folder)
    .any(name => is_backup_name(name) and io.stat("{folder}/{name}")?.kind == :file)
}

// The library keeps other entries there too, and a disk may have lost+found. It doesn't document
// its names, so disk_damage.tests holds it to this.
fn is_backup_name(name: Str) -> Bool {
  name.size == 32 and name.bytes.all(byte => byte is '0'..='9' | 'a'..='f')
}
