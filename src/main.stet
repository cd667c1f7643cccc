// dashsave: saves a dashboard's state in the moments after a shutdown warning.
import cli
import io
import ./catalog
import ./dashboard
import ./forget
import ./report
import ./saver
import ./state_folder
import ./store
import ./update

// Saves a dashboard's state before the power fades.
type Command =
  | init(folder: cli.File, items: cli.File)  // make a new state for the items in a JSON file
  | run(folder: cli.File, Settings)  // restore the items, then save the changes on standard input
  | report(folder: cli.File)  // say which saved items are current, and which are older
  // change the items, and keep the values
  | update(folder: cli.File, items: cli.File, UpdateOptions)
  | forget(folder: cli.File, names: Names)  // unset items, and leave no copy of their values

data Settings {
  window: Positive = 200ms,  // how long the power lasts after a warning
  interval: Positive = 30s,  // how often to save while the power is steady
}

data UpdateOptions {
  allow_loss: Bool,  // let it drop or clear values, though never a counter's
  dry_run: Bool,     // say what would happen, and change nothing
}

type Positive = Duration where it > 0s, "must be more than 0"
type Names = List<Text> where it.size > 0

Command is cli.Cli
Settings is cli.Cli { window as "--window TIME", interval as "--interval TIME" }
UpdateOptions is cli.Cli

// Only these change a file, and each has claims about what it may write.
claim never uses files except [
  files.read,
  io.lock,
  state_folder.create,
  state_folder.replace_items,
  state_folder.forget_items,
  store.open,
  store.Store.commit,
]

claim never uses dashboard.Dashboard.confirm except [saver.Saver.save]
claim never uses saver.Saver.save except [saver.Saver.work]

fn perform(command: Command) -> u8 {
  match command {
    :init(folder, items) => state_folder.create(folder.path(), catalog.parse(io.read(items.path())))
    :run(folder, settings) => {
      failures = saver.run(folder.path(), settings.window, settings.interval)
      if not failures.is_empty() { return fail_with(failures) }
    }
    :report(folder) => for line in report.lines(state_folder.inspect(folder.path())) {
      Console.print(line)
    }
    :update(folder, items, options) => {
      list = catalog.parse_list(io.read(items.path()))
      update_items(folder.path(), list, options) catch update.Refused(refused) {
        return fail_with(refused.lines())
      }
    }
    :forget(folder, names) => forget_items(folder.path(), names) catch forget.Refusal(refusal) {
      return fail_with(refusal.lines())
    }
  }

  0
}

fn fail_with(messages: [Text]) -> u8 {
  for message in messages { io.print_error("dashsave: {message}") }
  1
}

fn update_items(folder: Path, list: [catalog.Listed], options: UpdateOptions) {
  claim before state_folder.replace_items(_, _, allows_loss) {
    not options.dry_run and allows_loss == options.allow_loss
  }

  claim before Console.print(_) { options.dry_run or state_folder.replace_items returned _ }
  claim never uses files except [files.read, io.lock, state_folder.replace_items]

  decided = if options.dry_run {
    update.decide(state_folder.inspect(folder), list, options.allow_loss)
  } else {
    state_folder.replace_items(folder, list, options.allow_loss)
  }

  for line in decided.lines { Console.print(line) }
  if not options.dry_run { Console.print("updated") }
}

fn forget_items(folder: Path, names: [Text]) {
  claim before Console.print(_) { state_folder.forget_items returned _ }

  for line in state_folder.forget_items(folder, names).lines { Console.print(line) }
}

fn main() -> u8 {
  command = cli.read<Command>("dashsave") catch e { return cli.report(e) }
  perform(command) catch e { io.report(1, "dashsave: {e}") }
}
