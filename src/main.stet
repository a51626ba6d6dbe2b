// The command line. It reads the sheets, and prints either a whole report or what's wrong with
// them.
import cli
import io
import system
import ./deposits { DepositTooLarge }
import ./loading_list { loading_list }
import ./order_sheet { read_orders }
import ./plan_report { plan_report }
import ./setup { Setup, read_buyers, read_catalog, read_equipment }
import ./sheets { Mistakes }
import ./shipments { shipments_of }

// Converts flower orders to bunches, buckets, shelves and trolleys.
//
// SETUP is a folder with equipment.csv, products.csv and buyers.csv. ORDERS is a CSV file.
type Command =
  | plan(setup: cli.File, orders: cli.File)  // show each order's trolleys, deposits and suggestions
  | load(setup: cli.File, orders: cli.File)  // print the loading list

Command is cli.Cli

data BadSheet { path: Text, mistakes: Mistakes }

fn read_sheet<T: Owned>(path: Path, parse: fn(Str) -> T fails Mistakes) -> T {
  text = io.read_text(path)
  parse(text) catch mistakes { fail BadSheet { path: path.text(), mistakes } }
}

fn read_setup(folder: Path) -> Setup {
  (equipment, rates) = read_sheet("{folder}/equipment.csv", text => read_equipment(text))
  catalog = read_sheet("{folder}/products.csv", text => read_catalog(text))
  buyers = read_sheet("{folder}/buyers.csv", text => read_buyers(text))
  Setup { equipment, rates, catalog, buyers }
}

fn make_report(command: Command) -> Text {
  (:plan(folder, file) | :load(folder, file)) = command
  setup = read_setup(folder.path())
  shipments = shipments_of(read_sheet(file.path(), text => read_orders(text, setup)))
  match command {
    :plan(_, _) => plan_report(shipments, setup)
    :load(_, _) => loading_list(shipments, setup.equipment)
  }
}

fn report_mistakes(sheet: BadSheet) -> u8 {
  for mistake in sheet.mistakes.list {
    Log.line(system.unquoted_line("trolleys: {sheet.path}:{mistake.line}: {mistake.message}"))
  }

  1
}

fn main() -> u8 {
  command = cli.read<Command>("trolleys") catch e { return cli.report(e) }
  report = make_report(command) catch e {
    return match e {
      BadSheet(sheet) => report_mistakes(sheet)
      DepositTooLarge(_) => io.report(1, "trolleys: the deposit is too large to count")
      io.Error(reason) => io.report(2, "trolleys: {reason}")
    }
  }

  io.with_stdout(add => add(report)) catch e {
    return io.report(3, "trolleys: the output is incomplete: {e}")
  }

  0
}
