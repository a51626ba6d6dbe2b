// Runs the real main on a simulated machine. The tests of the command line itself are here, and
// worked_examples.tests, bad_input.tests and read_back.tests have those of what it prints.
import server/scenarios { CommandResult, run_command, start_command, write_file }
import ./samples { Files, orders_header, two_orders }

// Runs a test's commands on a machine that has these files.
fn with_files(files: Files, scene: fn()) {
  scenarios.run(main, autostart: false, () => {
    write_file("setup/equipment.csv", files.equipment)
    write_file("setup/products.csv", files.products)
    write_file("setup/buyers.csv", files.buyers)
    write_file("orders.csv", files.orders)
    scene()
  })
}

// Runs `plan` or `load` on these files.
pub fn result_of(command: Str, files: Files) -> CommandResult {
  var result = CommandResult {}
  with_files(files, () => { result = run_command("{command} setup orders.csv") })
  result
}

// What a command prints for files that it has to accept.
pub fn output_of(command: Str, files: Files) -> Text {
  result = result_of(command, files)
  expect result.stderr == "" and result.exit_code == 0
  result.stdout
}

test "a suggestion changes nothing until it's confirmed" with scenarios {
  with_files(Files(orders_header + "A,Meyer,Rose,90,410,stems,"), () => {
    expect run_command("plan setup orders.csv").stdout
      .contains("Rose 90 cm    410        400     -10")
    expect run_command("load setup orders.csv").stdout
      .ends_with("410 stems in 9 buckets on 2 trolleys.\n")

    write_file("orders.csv", orders_header + "A,Meyer,Rose,90,410,stems,400")
    expect run_command("load setup orders.csv").stdout
      .ends_with("400 stems in 8 buckets on 1 trolley.\n")
  })
}

test "a missing file or a wrong command exits with 2" with scenarios {
  with_files(Files(orders_header), () => {
    expect run_command("plan setup x")
      == CommandResult { exit_code: 2, stderr: "trolleys: \"x\": no such file or folder\n" }
    expect run_command("plan setup").exit_code == 2
    expect run_command("--help").stdout.contains("usage")
  })
}

test "a reader that goes away ends the tool with 141" with scenarios {
  with_files(Files(orders_header + two_orders), () => {
    process = start_command("plan setup orders.csv")
    process.close_output()
    expect process.wait_for_exit(1m) == 141
  })
}
