// Creates the CSV file before the survey, and fills it afterward.
import file_details
import io
import system { Disk }

// A file that this run created. Until the survey is over, others may do as they like with it.
pub type NewFile { path: Path, file: io.File }

// What someone else did to the file with this name.
type Meddling = removed(Text) | written_to(Text)

Meddling is Shown {
  fn text(self) -> LogLine {
    system.unquoted_line(match self {
      :removed(name) => "\"{name}\": it was removed or replaced"
      :written_to(name) => "\"{name}\": something else was written to it"
    })
  }
}

pub fn NewFile.create(path: Path) -> NewFile {
  NewFile { path, file: io.create_new(path, replacing: none) }
}

// Returns whether all of the text was written.
pub fn NewFile.fill(take self, text: Str) -> Bool {
  // By now the name may be another file's, so whatever changes a file goes by the handle.
  claim never uses files except [
    files.read,
    io.File.write_at,
    io.File.sync,
    io.File.close,
    io.sync_parent,
    Disk.unlink,
    Disk.truncate_and_reopen,
  ]

  // It writes only to a file that was just seen to be empty, and to have a name.
  claim before io.File.write_at(_, _, _) {
    last file_details.metadata_of returned seen and seen.size == 0 and seen.links > 0
  }

  // It discards only a file that was just seen to hold nothing but some of this text.
  claim before Disk.unlink(_) {
    last io.File.read_all returned held and text.starts_with(held)
  }

  claim before Disk.truncate_and_reopen(_, _) {
    last io.File.read_all returned held and text.starts_with(held)
  }

  @write(text) catch e {
    Log.line("towscan: the CSV file was lost: {e}")
    if e is io.Error(_) {
      @discard(text) catch problem {
        if problem is not Meddling(:removed(_)) {
          Log.line("towscan: part of it may be left: {problem}")
        }
      }
    }

    // Closing it may fail for the same reason, which the runtime would report again.
    (take @file).close() catch _ {}
    return false
  }

  true
}

fn NewFile.write(self, text: Str) {
  @check_untouched(size: 0)
  @file.write_at(0, text)
  @file.sync() catch io.Error { reason: :missing, .. } { fail Meddling.removed(@file.name) }
  io.sync_parent(@path)

  // The first check can't keep others out, so a mix still mustn't pass for a success.
  @check_untouched(size: text.size)
}

// A file that was only renamed still has a link.
fn NewFile.check_untouched(self, size: Int) {
  seen = file_details.metadata_of(@file)
  if seen.links <= 0 { fail Meddling.removed(@file.name) }
  if seen.size != size { fail Meddling.written_to(@file.name) }
}

// Part of the file could pass for all of it, or end in the middle of a number.
fn NewFile.discard(self, text: Str) {
  @check_holds_part_of(text)
  if Disk.unlink(@file.handle) is :done { return io.sync_parent(@path) }

  // Its name may have changed, so it's emptied instead. `resize` would fail after a failed sync.
  @check_holds_part_of(text)
  if Disk.truncate_and_reopen(@file.handle, 0) is :failed(reason) { fail @file.error(reason) }
}

fn NewFile.check_holds_part_of(self, text: Str) {
  held = @file.read_all(max_bytes: text.size) catch io.Error { reason: :too_large, .. } {
    fail Meddling.written_to(@file.name)
  }

  if not text.bytes.starts_with(held) { fail Meddling.written_to(@file.name) }
  @check_untouched(size: held.size)
}
