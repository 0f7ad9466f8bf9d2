// These tests run the real main on a simulated machine, on README.md's examples and on how its
// output is written. Those in end_to_end/ use the same helpers, and have a file for each subject.
import server/scenarios { CommandResult, run_command, start_command, write_file }
import ./samples

const example_sales: [u8] = embed "../example/sales.csv"
const example_premiums: [u8] = embed "../example/premiums.csv"
const example_rates: [u8] = embed "../example/rates.csv"
const example_index: [u8] = embed "../example/index.csv"
pub const example_report: [u8] = embed "../example/report.txt"
const example_indexed_report: [u8] = embed "../example/indexed_report.txt"
const example_exclusions_report: [u8] = embed "../example/exclusions_report.txt"

pub const all_files = "sales.csv -c usd -p premiums.csv -r rates.csv"

// Runs a test's commands on a machine that has the example's files.
pub fn with_tool(scene: fn()) {
  scenarios.run(main, autostart: false, () => {
    write_file("sales.csv", example_sales)
    write_file("premiums.csv", example_premiums)
    write_file("rates.csv", example_rates)
    scene()
  })
}

pub fn write_sales(lines: Str) { write_file("sales.csv", samples.sales_file(lines)) }

pub fn reported(lines: Str) -> CommandResult { CommandResult { stdout: "{lines}\n" } }

pub fn refused(message: Str) -> CommandResult {
  CommandResult { exit_code: 2, stderr: "comps: {message}\n" }
}

test "the example gives its report" with scenarios {
  with_tool(() => {
    expect run_command(all_files) == CommandResult { stdout: example_report.utf8_lossy() }
  })
}

test "the example with a valuation date and an index gives its report" with scenarios {
  with_tool(() => {
    write_file("index.csv", example_index)
    expect run_command("{all_files} --as-of 2026-06-30 --index index.csv")
      == CommandResult { stdout: example_indexed_report.utf8_lossy() }
  })
}

test "the example with exclusions gives its report" with scenarios {
  with_tool(() => {
    expect run_command("{all_files} --exclude 'D1, much restored' --exclude 'E1, royal provenance'")
      == CommandResult { stdout: example_exclusions_report.utf8_lossy() }
  })
}

test "a record can't control the terminal" with scenarios {
  with_tool(() => {
    write_sales("a,,,withdrawn,,,,,\u{1b}[2J")
    expect run_command(all_files).stdout.contains("a  \u{fffd}[2J\n")
  })
}

test "a reader that goes away ends the tool with 141" with scenarios {
  with_tool(() => {
    process = start_command(all_files)
    process.close_output()
    expect process.wait_for_exit(1m) == 141
  })
}
