// The towscan command.
import cli
import io
import system
import ./tubes

// Lists how quickly each tube should settle.
data Options { file: cli.FileOrDash }

Options is cli.Cli { file as "TUBES" }

fn read_tubes(file: cli.FileOrDash) -> tubes.TubeList {
  var reader = io.reader_or_stdin(file.path())
  bytes = reader.read_all()
  tubes.parse(bytes.utf8() else fail tubes.BadFile { message: "the file isn't UTF-8" })
}

fn main() -> u8 {
  options = cli.read<Options>("towscan") catch e { return cli.report(e) }
  list = read_tubes(options.file) catch e {
    return match e {
      tubes.BadFile(problem) => io.report(2, "towscan: {system.unquoted_line(problem.message)}")
      io.Error(problem) => io.report(2, "towscan: {problem}")
    }
  }

  for tube in list.tubes {
    Console.print("{tube.hole} {tube.time_constant.to_fixed(3)}")
  }

  0
}
