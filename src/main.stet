// dashsave: saves a dashboard's state in the moments after a shutdown warning.
import cli
import io
import ./catalog
import ./report
import ./store

// Saves a dashboard's state before the power fades.
type Command =
  | init(folder: cli.File, items: cli.File)  // make a new state for the items in a JSON file
  | report(folder: cli.File)  // say which saved items are current, and which are older

Command is cli.Cli

fn perform(command: Command) -> u8 {
  match command {
    :init(folder, items) => store.create(folder.path(), catalog.parse(io.read(items.path())))
    :report(folder) => for line in report.lines(store.inspect(folder.path())) {
      Console.print(line)
    }
  }

  0
}

fn main() -> u8 {
  command = cli.read<Command>("dashsave") catch e { return cli.report(e) }
  perform(command) catch e { io.report(1, "dashsave: {e}") }
}
