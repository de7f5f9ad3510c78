// swapring FOLDER COMMAND
//
// Each run carries out one command on the shared folder, and prints the outcome.
import cli
import error
import io
import system
import ./folder
import ./roster

// Finds rings of residents who want each other's parking spaces, and swaps them all at once.
data Options { folder: cli.File, command: Command }

type Command =
  | init(roster: cli.File)  // make the shared folder from a CSV file
  | list                    // print who has which space, as CSV

Options is cli.Cli { folder as "FOLDER", command as "COMMAND" }

table Exit | code: u8 {
  refused  | 1
  misused  | 2
  failed   | 3
}

fn run(options: Options) {
  path = options.folder.path()
  match options.command {
    :init(file) => {
      text = io.read_text(file.path()) catch e { fail roster.Invalid { reason: "{e}" } }
      residents = roster.parse(text)
      folder.create(path, residents)
      Console.print("Made the folder for {residents.size.with_noun("resident", "residents")}.")
    }
    :list => {
      shared = folder.open(path)
      io.write_stdout(roster.format(shared.read_records(shared.complex.units)))
    }
  }
}

fn stop(exit: Exit, message: Str) -> u8 {
  io.report(exit.code, "swapring: {system.unquoted_line(message)}")
}

fn main() -> u8 {
  options = cli.read<Options>("swapring") catch e { return cli.report(e) }
  run(options) catch failure {
    return match failure {
      roster.Invalid(e) => stop(:misused, "the roster can't be used: {e.reason}")
      folder.Damaged(e) => stop(:failed, "the folder is damaged: {e.reason}")
      error.Error(e) if e.code == "exists" => stop(:refused, "that folder exists already")
      error.Error(e) => stop(:failed, "{e}")
      io.Error(e) => stop(:failed, "{e}")
    }
  }

  0
}
