// The command. Nobody sees any of its output until all of its input has been checked.
import cli
import io
import json
import time
import ./bill { MonthDays }
import ./compare
import ./draft { Draft }
import ./failures { Failure }
import ./held
import ./itemize
import ./one_pass
import ./output
import ./pieces { Pieces }
import ./prices { PriceList }
import ./repeats
import ./reports { Report, Shelf, Spares }
import ./saving
import ./tally { Tally }
import ./usage { PackedBatch }

// Turns a month of metered usage into itemized bills, and compares price lists.
type Command =
  | bill(usage: cli.File, prices: cli.File, Options)  // write every customer's itemized bill
  | compare(usage: cli.File, current: cli.File, proposed: cli.File, Options)  // who gains or loses

data Options {
  month: time.YearMonth,  // the month that's billed, such as 2027-01
  out: cli.File?,         // write to this file, all or nothing, in place of standard output
}

Command is cli.Cli
Options is cli.Cli { month as "-m --month YYYY-MM", out as "-o --out FILE" }

// Output leaves only by these two ways, and each has a claim below about what's checked first.
claim never uses Stdout except [output.write, cli.read, cli.report]
claim never uses files except [files.read, output.write, try_one_pass]
claim never uses output.write except [make_report]

fn main() -> u8 {
  command = cli.read<Command>("billing") catch e { return cli.report(e) }
  run(command) catch failure {
    failures.say(failure.message)
    return failure.trouble.exit_code
  }

  0
}

fn run(command: Command) {
  // A comparison hasn't succeeded until its summary is out.
  claim if succeeds and command is :compare(_, _, _, _) { Stderr.write returned :done }

  match command {
    :bill(usage_file, prices_file, options) => {
      _ = make_report(usage_file, [prices_file], options, lists => {
        :bills(itemize.Biller(lists[0], options.month_days()))
      })
    }
    :compare(usage_file, current, proposed, options) => {
      tally = make_report(usage_file, [current, proposed], options, lists => {
        :comparison(compare.Proposal(lists[0], lists[1], options.month_days()))
      })

      if Stderr.write("{tally.summary()}\n") is not :done {
        fail Failure { trouble: :output_lost, message: "the summary wasn't written" }
      }
    }
  }
}

fn make_report(
  usage_file: cli.File,
  price_files: [cli.File],
  options: Options,
  report_for: fn([PriceList]) -> Report,
) -> Tally {
  // Rule 7. What's written is the usage that was checked, and it was checked against every list.
  claim before output.write(_, batches, _) {
    last held.read_usage returned checked and identical(checked, batches)
  }

  claim before output.write(_, batches, _) {
    last read_price_lists(files, checked, _) returned _
      and identical(files, price_files)
      and identical(checked, batches)
  }

  claim output.write.calls.size <= 1

  // However many tries it takes, a usage file is billed only if it's as it was when first opened.
  claim pieces.open.calls.size <= 1
  claim before output.write(_, _, _) {
    pieces.open returned none or last Pieces.fail_if_changed returned _
  }

  // Rule 10. Once the file may have been replaced, nothing is tried again or said to be unwritten,
  // and only a doubt about that can fail the command.
  claim before output.write(_, _, _) { draft.publish never returned _ }
  claim before saving.not_written(_) { draft.publish never returned _ }
  claim if fails { draft.publish never returned none }

  refuse_to_overwrite(usage_file, options.out)
  for file in price_files { refuse_to_overwrite(file, options.out) }
  opened = pieces.open(usage_file.path(), options.month_days()) catch e { fail unreadable(e) }
  with Spares = Shelf {} {
    // Whatever else stops the single pass, the steps after it work or report the first trouble.
    in_one_pass = try_one_pass(opened, price_files, options, report_for) catch e {
      if e is Failure(failure) { fail failure }
      none
    }

    if in_one_pass is some(tally) { return tally }

    batches = read_usage(usage_file, opened, options.month_days())
    price_lists = read_price_lists(price_files, batches, usage_file)
    output.write(report_for(price_lists), batches, options.out?.path()) catch io.Error(cause) {
      fail saving.not_written(cause)
    }
  }
}

// Returns none unless the output replaces a regular file, and all the inputs could be read again.
fn try_one_pass(
  opened: Pieces?,
  price_files: [cli.File],
  options: Options,
  report_for: fn([PriceList]) -> Report,
) -> Tally? {
  // Rule 7. The draft gets its name only once the whole pass has succeeded.
  claim before draft.publish(_, _) { one_pass.write returned _ }
  claim never uses Disk.publish except [draft.publish, draft.check_path]
  claim never uses files except [files.read, draft.save, Draft.add]

  target = try saving.target(try options.out?.path())
  if not price_files.all(file => pieces.is_regular_file(file.path())) { return none }
  usage_pieces = try opened
  price_lists = price_files.map(file => prices.read(io.read(file.path())))
  report = report_for(price_lists)
  target.save((take out) => one_pass.write(report, usage_pieces, out))
}

fn Options.month_days(self) -> MonthDays { @month.last_day().day }

fn refuse_to_overwrite(input: cli.File, out: cli.File?) {
  target = out else return

  // The output is looked up by itself first, so that its failure isn't taken for the input's.
  _ = io.stat(target.path()) catch e { fail saving.not_written(e) }
  is_input = io.is_same_file(input.path(), target.path()) catch e { fail unreadable(e) }
  if is_input {
    fail Failure { trouble: :cannot_run, message: "--out is one of the inputs" }
  }
}

fn read_input(file: cli.File) -> List<u8> {
  io.read(file.path()) catch e { fail unreadable(e) }
}

fn unreadable(cause: io.Error) -> Failure { Failure { trouble: :cannot_run, message: "{cause}" } }

fn bad_input(file: cli.File, problem: Str) -> Failure {
  Failure { trouble: :bad_input, message: "{file.text()}: {problem}" }
}

fn read_usage(file: cli.File, opened: Pieces?, month_days: MonthDays) -> List<PackedBatch> {
  held.read_usage(file.path(), opened, month_days) catch e {
    fail match e {
      io.Error(reason) => unreadable(reason)
      usage.BadLine(bad) => bad_input(file, "line {bad.line}: {bad.mistake.message()}")
      repeats.RepeatedCustomer(repeat) => {
        reason =
          "this customer is also on line {repeat.first_line}, and their rows must be together"
        bad_input(file, "line {repeat.line}: {reason}")
      }
    }
  }
}

// Also checks that each list has every plan that a customer was on.
fn read_price_lists(
  files: [cli.File],
  batches: [PackedBatch],
  usage_file: cli.File,
) -> List<PriceList> {
  claim before read_prices(file) { identical(files.get(read_prices.calls.size), some(file)) }
  claim if succeeds {
    result.size == files.size and read_prices.calls.size == files.size and read_prices never failed
  }

  claim if succeeds {
    any usage.check_plans(checked, price_lists) returned _ {
      identical(checked, batches) and identical(price_lists, result)
    }
  }

  price_lists = files.map(file => read_prices(file))
  usage.check_plans(batches, price_lists) catch e {
    problem = "plan {json.quote(e.name)} isn't in {files[e.list].text()}"
    fail bad_input(usage_file, "line {e.line}: {problem}")
  }

  price_lists
}

fn read_prices(file: cli.File) -> PriceList {
  bytes = read_input(file)
  prices.read(bytes) catch e {
    fail match e {
      json.Error(reason) => bad_input(file, "{reason}")
      prices.UnreadablePlan(plan) => bad_input(file, "plan {json.quote(plan.name)}: {plan.error}")
      prices.BadPlan(plan) => bad_input(file, "plan {json.quote(plan.name)}: {plan.flaw.message}")
    }
  }
}
