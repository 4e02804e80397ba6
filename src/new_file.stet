// Creates the CSV file before the survey, and fills it afterward.
import io
import system { Disk }

// A file that this run created. It's empty until the survey is over.
pub type NewFile { path: Path, file: io.File }

pub fn NewFile.create(path: Path) -> NewFile {
  NewFile { path, file: io.create_new(path, replacing: none) }
}

// Returns whether all of the text was written.
pub fn NewFile.fill(self, text: Str) -> Bool {
  // By now the name may be another file's, so whatever changes a file goes by the handle.
  claim never uses files except [files.read, io.File.add, io.File.sync, io.sync_parent, Disk.unlink]

  {
    @file.add(text)
    @file.sync()
    io.sync_parent(@path)
  } catch e {
    Log.line("towscan: the CSV file was lost: {e}")

    // Part of the file could pass for all of it, or end in the middle of a number.
    io.remove(@path) catch problem { Log.line("towscan: part of it may be left: {problem}") }
    return false
  }

  true
}
