// The command. It reads and checks all of its input before it writes anything.
import cli
import io
import json
import system
import time
import ./bill { MonthDays }
import ./compare
import ./held
import ./itemize
import ./output
import ./prices { PriceList }
import ./repeats
import ./reports { Report, Shelf, Spares }
import ./tally { Tally }
import ./usage { PackedBatch }

// Turns a month of metered usage into itemized bills, and compares price lists.
type Command =
  | bill(usage: cli.File, prices: cli.File, Options)  // write every customer's itemized bill
  | compare(usage: cli.File, current: cli.File, proposed: cli.File, Options)  // who gains or loses

data Options {
  month: time.YearMonth,  // the month that's billed, such as 2027-01
  out: cli.File?,         // write to this file, all or nothing, in place of standard output
}

Command is cli.Cli
Options is cli.Cli { month as "-m --month YYYY-MM", out as "-o --out FILE" }

table Trouble | exit_code: u8 {
  bad_input   | 1
  cannot_run  | 2
  output_lost | 3
}

data Failure { trouble: Trouble, message: Text }

fn main() -> u8 {
  command = cli.read<Command>("billing") catch e { return cli.report(e) }
  run(command) catch failure {
    message = system.unquoted_line(failure.message)
    return io.report(failure.trouble.exit_code, "billing: {message}")
  }

  0
}

fn run(command: Command) {
  with Spares = Shelf {} {
    match command {
      :bill(usage_file, prices_file, options) => bill_customers(usage_file, prices_file, options)
      :compare(usage_file, current, proposed, options) =>
        compare_prices(usage_file, current, proposed, options)
    }
  }
}

fn bill_customers(usage_file: cli.File, prices_file: cli.File, options: Options) {
  for input in [usage_file, prices_file] { refuse_to_overwrite(input, options.out) }
  month_days = options.month_days()
  batches = read_usage(usage_file, month_days)
  biller = itemize.Biller(read_prices(prices_file, batches, usage_file), month_days)
  _ = write_report(:bills(biller), batches, options.out)
}

fn compare_prices(usage_file: cli.File, current: cli.File, proposed: cli.File, options: Options) {
  for input in [usage_file, current, proposed] { refuse_to_overwrite(input, options.out) }
  month_days = options.month_days()
  batches = read_usage(usage_file, month_days)
  proposal = compare.Proposal(
    read_prices(current, batches, usage_file),
    read_prices(proposed, batches, usage_file),
    month_days,
  )

  io.print_error(write_report(:comparison(proposal), batches, options.out).summary())
}

fn Options.month_days(self) -> MonthDays { @month.last_day().day }

fn refuse_to_overwrite(input: cli.File, out: cli.File?) {
  target = out else return
  is_input = io.is_same_file(input.path(), target.path()) catch e {
    fail Failure { trouble: :cannot_run, message: "{e}" }
  }

  if is_input {
    fail Failure { trouble: :cannot_run, message: "--out is one of the inputs" }
  }
}

fn read_input(file: cli.File) -> List<u8> {
  io.read(file.path()) catch e { fail Failure { trouble: :cannot_run, message: "{e}" } }
}

fn bad_input(file: cli.File, problem: Str) -> Failure {
  Failure { trouble: :bad_input, message: "{file.text()}: {problem}" }
}

fn read_usage(file: cli.File, month_days: MonthDays) -> List<PackedBatch> {
  held.read_usage(file.path(), month_days) catch e {
    fail match e {
      io.Error(reason) => Failure { trouble: :cannot_run, message: "{reason}" }
      usage.BadLine(bad) => bad_input(file, "line {bad.line}: {bad.mistake.message()}")
      repeats.RepeatedCustomer(repeat) =>
        bad_input(file, "line {repeat.line}: this customer is also on line {repeat.first_line}")
    }
  }
}

// Also checks that the list has a plan for every customer.
fn read_prices(file: cli.File, batches: [PackedBatch], usage_file: cli.File) -> PriceList {
  bytes = read_input(file)
  price_list = prices.read(bytes) catch e {
    fail match e {
      json.Error(reason) => bad_input(file, "{reason}")
      prices.BadPlan(plan) => bad_input(file, "plan {json.quote(plan.name)}: {plan.flaw.message}")
    }
  }

  usage.check_plans(batches, price_list) catch e {
    fail bad_input(usage_file, "line {e.line}: plan {json.quote(e.name)} isn't in {file.text()}")
  }

  price_list
}

fn write_report(report: Report, batches: [PackedBatch], out: cli.File?) -> Tally {
  output.write(report, batches, out?.path()) catch e {
    fail Failure { trouble: :output_lost, message: "the output wasn't written: {e}" }
  }
}
