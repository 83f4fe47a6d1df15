// mirrorcheck LTR RTL
//
// Reads both editions of a screen, and reports the boxes that weren't mirrored correctly.
import cli
import io
import system
import ./checker
import ./exports { Role }
import ./layout { Element }
import ./report

// Checks that a screen's right-to-left edition mirrors its left-to-right one.
// Exits with 0 if it does, 1 if it has mistakes, and 2 if it couldn't be checked.
data Options {
  original: cli.File,  // the left-to-right export, in JSON
  edition: cli.File,   // the right-to-left export, in JSON
  all: Bool,           // also list the knock-on effects of each mistake
}

Options is cli.Cli { original as "LTR", edition as "RTL" }

type Failure { message: Text }

fn read_export(file: cli.File, role: Role) -> Element {
  // Nothing is checked unless the whole file was read and accepted.
  claim if succeeds {
    any io.read(path, _) returned source {
      any exports.parse(parsed, parsed_as) returned screen {
        path == file.path() and parsed == source and parsed_as == role and screen == result
      }
    }
  }

  source = io.read(file.path()) catch e { fail Failure { message: "{e.unquoted()}" } }
  exports.parse(source, role) catch e {
    fail Failure { message: "{file.text()}: {e.public_message()}" }
  }
}

// Returns true if the screen has no mistakes.
fn run(options: Options) -> Bool {
  // The answer is the checker's, for the two exports in the order that they were named.
  claim if succeeds {
    any checker.check(original, edition) returned findings {
      result == findings.is_empty()
        and (any read_export(file, role) returned read {
          file == options.original and role == :original and read == original
        })
        and (any read_export(file, role) returned read {
          file == options.edition and role == :edition and read == edition
        })
    }
  }

  found =
    checker.check(read_export(options.original, :original), read_export(options.edition, :edition))
  io.with_stdout(add => add(report.render(found, options.all))) catch e {
    fail Failure { message: "the report is incomplete: {e.text()}" }
  }

  found.is_empty()
}

fn main() -> u8 {
  // Once the command line has been read, the exit code says how the check went.
  claim if run called {
    (result == 0) == (run returned true) and (result == 1) == (run returned false) and result <= 2
  }

  options = cli.read<Options>("mirrorcheck") catch e { return cli.report(e) }
  has_passed = run(options) catch failure {
    return io.report(2, "mirrorcheck: {system.unquoted_line(failure.message)}")
  }

  if has_passed { 0 } else { 1 }
}
