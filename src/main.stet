// sweep CACHE [--days N]
//
// Proposes a cleanup plan for a build cache.
import cli
import io
import system
import ./cache { Cache }
import ./manifest
import ./proposal

// Proposes a cleanup plan for a build cache.
data Options {
  cache: cli.File,  // the folder that holds manifest.json
  days: Size = 30,  // propose to delete what has been unused for N days
}

Options is cli.Cli { cache as "CACHE" }

fn run(options: Options) {
  artifacts = Cache.open(options.cache.path()).scan()
  Console.print(proposal.propose(artifacts, Clock.now(), options.days))
}

// Prints the message on standard error, with any control characters escaped, and returns the code.
fn report_error(exit_code: u8, message: Str) -> u8 {
  io.report(exit_code, "sweep: {system.unquoted_line(message)}")
}

fn main() -> u8 {
  options = cli.read<Options>("sweep") catch e { return cli.report(e) }
  run(options) catch failure {
    return match failure {
      io.Error(e) => report_error(2, "{e}")
      manifest.Invalid(e) => report_error(2, "{manifest.file_name}: {e.reason}")
    }
  }

  0
}
