// What one request has found out about the members' files. A change can't read the disk, so they're
// opened first, and the change then asks about the members that it finds, which may be others.
import tasks
import server/attachments
import server/blobs
import server/http { Request }
import ./backups { BackupId }
import ./current_set
import ./recovery { Member }
import ./state { database, State }

pub type Inspection {
  last_numbers: Map<Text, Int>,         // each system's, when the request began
  opened: Map<BackupId, Bool> = Map(),  // whether each file that was tried could be read
}

pub type Finding = readable | unreadable | not_opened

pub fn Inspection.new(state: State) -> Inspection {
  systems = state.systems.all().to_list()
  Inspection { last_numbers: Map.of(systems, ((name, system)) => (name, Int(system.last_number))) }
}

pub fn Inspection.open_members(edit self, request: Request) {
  for (id, file) in database.read(request, state => files_of_members(state)) {
    @opened[id] = is_readable(id, file)
  }
}

pub fn Inspection.finding(self, member: Member) -> Finding {
  if @opened.get(BackupId { system: member.system, number: member.backup.number }) is some(read) {
    return if read { :readable } else { :unreadable }
  }

  // If it was stored since the request began, its file has only just been written and synced.
  // Going back to open those too could last as long as the uploads kept coming.
  is_new = member.backup.number > (@last_numbers.get(member.system) else 0)
  if is_new { :readable } else { :not_opened }
}

fn files_of_members(state: State) -> List<(BackupId, attachments.File)> {
  current_set.of(state).members().map(member => {
    id = BackupId { system: member.system, number: member.backup.number }
    (id, backups.file_of(state, id.system, id.number))
  })
}

// Asking for one byte makes the library open the file, and check its length and its first 64 KiB.
// server/blobs has no docs in this kit, so disk_damage.tests and test/large_backup.py hold it to
// that. server/attachments can only read a file by sending it.
fn is_readable(id: BackupId, file: attachments.File) -> Bool {
  blobs.read(database.upload_folder(), file.blob, 0, 1, _ => {}) catch e {
    // A request that has run out of time has learned nothing about the file.
    if tasks.is_canceled() { fail e }
    Log.line("pruning can't read backup {id.number} of {id.system} ({e.log_tag()})")
    return false
  }

  true
}
