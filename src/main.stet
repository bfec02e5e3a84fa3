// sweep CACHE [--days N]
//
// Opens a cleanup plan for a build cache in your editor.
import cli
import io
import system
import ./cache { Cache }
import ./editor { Editor, NotSaved, UserEditor }
import ./manifest
import ./session

// Opens a cleanup plan for a build cache in your editor.
data Options {
  cache: cli.File,  // the folder that holds manifest.json
  days: Size = 30,  // propose to delete what has been unused for N days
}

Options is cli.Cli { cache as "CACHE" }

fn run(options: Options) {
  cache = Cache.open(options.cache.path())
  with Editor = UserEditor {} {
    for name in session.run(cache, options.days).deleted { Console.print("would delete {name}") }
  }
}

// Prints the message on standard error, with any control characters escaped, and returns the code.
fn report_error(exit_code: u8, message: Str) -> u8 {
  io.report(exit_code, "sweep: {system.unquoted_line(message)}")
}

fn main() -> u8 {
  options = cli.read<Options>("sweep") catch e { return cli.report(e) }
  run(options) catch failure {
    return match failure {
      NotSaved(e) => report_error(1, "nothing was deleted: {e.reason}")
      io.Error(e) => report_error(2, "{e}")
      manifest.Invalid(e) => report_error(2, "{manifest.file_name}: {e.reason}")
    }
  }

  0
}
