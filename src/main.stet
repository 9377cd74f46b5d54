// The command line.
import cli
import time
import ./bill { MonthDays }
import ./compare
import ./failures { Failure }
import ./itemize
import ./output
import ./routes

// Turns a month of metered usage into itemized bills, and compares price lists.
type Command =
  | bill(usage: cli.File, prices: cli.File, Options)  // write every customer's itemized bill
  | compare(usage: cli.File, current: cli.File, proposed: cli.File, Options)  // who gains or loses

data Options {
  month: time.YearMonth,  // the month that's billed, such as 2027-01
  out: cli.File?,         // write to this file, all or nothing, in place of standard output
}

Command is cli.Cli
Options is cli.Cli { month as "-m --month YYYY-MM", out as "-o --out FILE" }

// Output leaves only by these two ways, and routes has a claim for each about what's checked first.
claim never uses Stdout except [output.write, cli.read, cli.report]
claim never uses files except [files.read, output.write, routes.try_one_pass]
claim never uses output.write except [routes.make_report]

fn main() -> u8 {
  command = cli.read<Command>("billing") catch e { return cli.report(e) }
  run(command) catch failure {
    failures.say(failure.message)
    return failure.trouble.exit_code
  }

  0
}

fn run(command: Command) {
  // A comparison hasn't succeeded until its summary is out.
  claim if succeeds and command is :compare(_, _, _, _) { Stderr.write returned :done }

  match command {
    :bill(usage, prices, options) => {
      (month_days, out) = (options.month_days(), options.out?.path())
      _ = routes.make_report(usage, [prices], month_days, out, lists => {
        :bills(itemize.Biller(lists[0], month_days))
      })
    }
    :compare(usage, current, proposed, options) => {
      (month_days, out) = (options.month_days(), options.out?.path())
      tally = routes.make_report(usage, [current, proposed], month_days, out, lists => {
        :comparison(compare.Proposal(lists[0], lists[1], month_days))
      })

      if Stderr.write("{tally.summary()}\n") is not :done {
        fail Failure { trouble: :output_lost, message: "the summary wasn't written" }
      }
    }
  }
}

fn Options.month_days(self) -> MonthDays { @month.last_day().day }
