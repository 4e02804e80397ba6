// Creates the CSV file before the survey, and fills it afterward.
import file_details
import io
import system { Disk }

// A file that this run created. Until the survey is over, others may do as they like with it.
pub type NewFile { path: Path, file: io.File }

// What someone else did to the file.
table Meddling | reason: Str {
  removed      | "it was removed or replaced"
}

pub fn NewFile.create(path: Path) -> NewFile {
  NewFile { path, file: io.create_new(path, replacing: none) }
}

// Returns whether all of the text was written.
pub fn NewFile.fill(take self, text: Str) -> Bool {
  // By now the name may be another file's, so whatever changes a file goes by the handle.
  claim never uses files except [
    files.read,
    io.File.add,
    io.File.sync,
    io.File.close,
    io.sync_parent,
    Disk.unlink,
  ]

  // It writes only to a file that was just seen to be empty, and to have a name.
  claim before io.File.add(_, _) {
    last file_details.metadata_of returned seen and seen.size == 0 and seen.links > 0
  }

  // It discards only a file that was just seen to hold nothing but some of this text.
  claim before Disk.unlink(_) { last io.File.read_all returned held and text.starts_with(held) }

  @write(text) catch e {
    match e {
      Meddling(meddling) => report_loss(system.unquoted_line("\"{@file.name}\": {meddling.reason}"))
      io.Error(problem) => {
        report_loss("{problem}")
        @discard() catch left { Log.line("towscan: part of it may be left: {left}") }
      }
    }

    // Closing it may fail for the same reason, which the runtime would report again.
    (take @file).close() catch _ {}
    return false
  }

  true
}

fn report_loss(reason: LogLine) { Log.line("towscan: the CSV file was lost: {reason}") }

fn NewFile.write(self, text: Str) {
  if not @has_a_name() { fail Meddling.removed }
  @file.add(text)
  @file.sync() catch io.Error { reason: :missing, .. } { fail Meddling.removed }
  io.sync_parent(@path)
}

// A file that was only renamed still has one.
fn NewFile.has_a_name(self) -> Bool { file_details.metadata_of(@file).links > 0 }

// Part of the file could pass for all of it, or end in the middle of a number.
fn NewFile.discard(self) {
  match Disk.unlink(@file.handle) {
    :done => io.sync_parent(@path)
    :failed(:missing) => if @has_a_name() { Log.line("towscan: part of it may be left, renamed") }
    :failed(reason) => fail @file.error(reason)
  }
}
