// sweep CACHE
//
// Lists the artifacts of a build cache.
import cli
import io
import system
import ./cache { Cache }
import ./manifest

// Lists the artifacts of a build cache.
data Options { cache: cli.File }

Options is cli.Cli { cache as "CACHE" }

fn run(options: Options) {
  for name, artifact in Cache.open(options.cache.path()).scan() {
    Console.print("{name} {artifact.size}")
  }
}

// Prints the message on standard error, with any control characters escaped, and returns the code.
fn report_error(exit_code: u8, message: Str) -> u8 {
  io.report(exit_code, "sweep: {system.unquoted_line(message)}")
}

fn main() -> u8 {
  options = cli.read<Options>("sweep") catch e { return cli.report(e) }
  run(options) catch failure {
    return match failure {
      io.Error(e) => report_error(2, "{e}")
      manifest.Invalid(e) => report_error(2, "{manifest.file_name}: {e.reason}")
    }
  }

  0
}
