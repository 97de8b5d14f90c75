import cli
import io
import ./publication { Publication }

// Audits the accessibility of a portal's pages, once for each piece that they share.
data Arguments { command: Command }

type Command =
  | split(file: cli.File)  // show how one page is read

Arguments is cli.Cli { command as "COMMAND" }

fn print_page(file: Path) {
  page = Publication.parse(io.read(file))
  Console.print("edition {page.edition}")
}

fn run(command: Command) -> u8 {
  match command {
    :split(file) => print_page(file.path())
  }

  0
}

fn main() -> u8 {
  arguments = cli.read<Arguments>("fragment-audit") catch e { return cli.report(e) }
  run(arguments.command) catch e { io.report(1, "fragment-audit: {e}") }
}
