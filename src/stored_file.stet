// Checks a backup's file on the disk. server/attachments doesn't say where a file is, and can only
// read one by sending it. So this begins a download, and stops it at the disk before there's
// anything to send. By then the library has opened the file, and checked its length and its
// trailer.
//
// Neither that order nor the place of the checksum is documented, so disk_damage.tests and
// test/large_backup.py hold the library to both.
import crc { crc32c }
import error
import system { Disk, FsError, OpenFile }
import server/attachments
import server/http { Request }
import ./state { database }

// Returns why the file is unreadable, or none if it opens, has the right length, and is unchanged
// in its first 64 KiB. Nothing is sent on `out`.
pub fn fault_in(file: attachments.File, request: Request, edit out: http.Stream) -> error.Error? {
  with Disk = Probe { size: file.blob.size } {
    attachments.send(request, database.upload_folder(), file, "", "", edit out) catch e {
      return if system.fs_error_of(e) == found_whole { none } else { e }
    }
  }

  panic("the probe lets no download through")
}

// The probe can only answer by failing a read, and no disk fails one with this.
const found_whole = FsError.exists

// It stands between the library and the disk, and fails any read of the file's contents.
type Probe { size: Size }

Probe is Disk {
  fn read_at_yielding(self, f: OpenFile, at: Int, edit into: [u8]) -> Disk.read_at_yielding {
    if at >= @size { return Disk.read_at_yielding(f, at, edit into) }
    :failed(if first_block_matches(f, @size) { found_whole } else { :other })
  }

  forward open, open_like, open_to_change, open_above, save_target, draft, draft_in_turn, draft_like
  forward create_to_replace, publish, copy_range, read_at, write_at, sync, sync_yielding, resize
  forward reserve, truncate_and_reopen, size, stat_file, lock, is_locked, sync_parent, unlink
  forward keep_open, free_space, close, real_path
}

// The contents are followed by a little-endian CRC-32C of each 64 KiB.
fn first_block_matches(f: OpenFile, size: Size) -> Bool {
  block = read_exactly(f, 0, min(size, 65_536)) else return false
  read_exactly(f, size, 4)?.le32(0) == crc32c(0, block)
}

fn read_exactly(f: OpenFile, at: Size, size: Size) -> List<u8>? {
  var bytes = List.filled(size, u8(0))
  if Disk.read_at_yielding(f, at, edit bytes) == :ok(size) { bytes } else { none }
}
