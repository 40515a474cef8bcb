// furnish ROOT
//
// Watches ROOT, and fills each new folder below it from a template in ROOT/Templates.
import cli
import io

// Fills new folders from templates, and keeps their untouched forms up to date.
data Options { root: cli.File }

Options is cli.Cli { root as "ROOT" }

fn main() -> u8 {
  options = cli.read<Options>("furnish") catch e { return cli.report(e) }
  _ = io.Folder.open_to_read(options.root.path()) catch e { return io.report(2, "furnish: {e}") }
  0
}
