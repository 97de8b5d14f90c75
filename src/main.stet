import cli
import io
import ./checker
import ./pieces
import ./publication { Publication }

// Audits the accessibility of a portal's pages, once for each piece that they share.
data Arguments { command: Command }

type Command =
  | split(file: cli.File)  // print one page's pieces, as a checker would get them

Arguments is cli.Cli { command as "COMMAND" }

fn print_pieces(file: Path) {
  page = Publication.parse(io.read(file))
  tree = page.tree else return
  for piece in pieces.split(tree, page.settings).pieces { Console.print(checker.question(piece)) }
}

fn run(command: Command) -> u8 {
  match command {
    :split(file) => print_pieces(file.path())
  }

  0
}

fn main() -> u8 {
  arguments = cli.read<Arguments>("fragment-audit") catch e { return cli.report(e) }
  run(arguments.command) catch e { io.report(1, "fragment-audit: {e}") }
}
