// page-energy READINGS
import cli
import io
import ./input
import ./units { Charge }

// Totals the charge in a bench's readings.
data Options { readings: cli.FileOrDash }

Options is cli.Cli { readings as "READINGS" }

fn main() -> u8 {
  options = cli.read<Options>("page-energy") catch e { return cli.report(e) }
  var measured: Charge = 0
  io.reader_or_stdin(options.readings.path()).each_line(line => {
    if input.parse_bench_line(line) is :reading(reading) { measured += reading.charge() }
  }) catch e {
    return match e {
      input.Damage(damage) => io.report(1, "page-energy: {damage.message}")
      io.Error(reason) => io.report(2, "page-energy: {reason}")
    }
  }

  Console.print("final measured_pc={measured}")
  0
}
