// What one request has found out about the members' files. A change can't read the disk, so they're
// opened first, and the change then asks about the members that it finds, which may be others.
import error
import tasks
import server/attachments
import server/http { Request }
import ./backups { BackupId }
import ./current_set
import ./recovery { Member }
import ./state { database, State }
import ./stored_file

pub type Inspection {
  last_numbers: Map<Text, Int>,         // each system's, when the request began
  opened: Map<BackupId, Bool> = Map(),  // whether each file that was tried could be read
}

pub type Finding =
  | readable     // It was opened, and passed.
  | unreadable   // It was tried, and failed.
  | just_stored  // It wasn't opened, but was written and synced since the request began.
  | no_file      // The system is awaiting, so it has none to lose.
  | not_opened   // The set moved on to it after the files were opened.

pub fn Inspection.new(state: State) -> Inspection {
  systems = state.systems.all().to_list()
  Inspection { last_numbers: Map.of(systems, ((name, system)) => (name, Int(system.last_number))) }
}

pub fn Inspection.open_members(edit self, request: Request, edit out: http.Stream) {
  for (id, file) in database.read(request, state => files_of_members(state)) {
    @opened[id] = is_readable(id, file, request, edit out)
  }
}

pub fn Inspection.finding(self, member: Member) -> Finding {
  if member.is_awaiting() { return :no_file }

  if @opened.get(BackupId { system: member.system, number: member.backup.number }) is some(read) {
    return if read { :readable } else { :unreadable }
  }

  // Going back to open new backups too could last as long as the uploads kept coming.
  is_new = member.backup.number > (@last_numbers.get(member.system) else 0)
  if is_new { :just_stored } else { :not_opened }
}

fn files_of_members(state: State) -> List<(BackupId, attachments.File)> {
  ids = current_set.backups_in(current_set.of(state).members())
  ids.map(id => (id, backups.file_of(state, id.system, id.number)))
}

fn is_readable(
  id: BackupId,
  file: attachments.File,
  request: Request,
  edit out: http.Stream,
) -> Bool {
  fault = stored_file.fault_in(file, request, edit out) else return true

  // A request has learned nothing about the file if it has run out of time, or if it has a header
  // such as If-Match that a download would refuse.
  if tasks.is_canceled() { fail error.new(503, "a member's file didn't open in time") }
  if fault.status == 412 { fail fault }
  Log.line("pruning can't read backup {id.number} of {id.system} ({fault.log_tag()})")
  false
}
