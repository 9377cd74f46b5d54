// Reads the files that the command line names, and words what's wrong with them.
import cli
import io
import json
import ./batch { PackedBatch }
import ./bill { MonthDays }
import ./failures { Failure }
import ./held
import ./mistakes
import ./pieces { Pieces }
import ./plan_check
import ./prices { PriceList }
import ./repeats
import ./saving

pub fn refuse_to_overwrite(input: cli.File, out: Path?) {
  target = out else return

  // The output is looked up by itself first, so that its failure isn't taken for the input's.
  _ = io.stat(target) catch e { fail saving.not_written(e) }
  is_input = io.is_same_file(input.path(), target) catch e { fail unreadable(e) }
  if is_input {
    fail Failure { trouble: :cannot_run, message: "--out is one of the inputs" }
  }
}

pub fn open_usage(file: cli.File, month_days: MonthDays) -> Pieces? {
  pieces.open(file.path(), month_days) catch e { fail unreadable(e) }
}

pub fn read_usage(file: cli.File, opened: Pieces?, month_days: MonthDays) -> List<PackedBatch> {
  held.read_usage(file.path(), opened, month_days) catch e {
    fail match e {
      io.Error(reason) => unreadable(reason)
      mistakes.BadLine(bad) => bad_input(file, "line {bad.line}: {bad.mistake.message()}")
      repeats.RepeatedCustomer(repeat) => {
        reason =
          "this customer is also on line {repeat.first_line}, and their rows must be together"
        bad_input(file, "line {repeat.line}: {reason}")
      }
    }
  }
}

// Also checks that each list has every plan that a customer was on.
pub fn read_price_lists(
  files: [cli.File],
  batches: [PackedBatch],
  usage_file: cli.File,
) -> List<PriceList> {
  claim before read_prices(file) { identical(files.get(read_prices.calls.size), some(file)) }
  claim if succeeds {
    result.size == files.size and read_prices.calls.size == files.size and read_prices never failed
  }

  claim if succeeds {
    any plan_check.check_plans(checked, price_lists) returned _ {
      identical(checked, batches) and identical(price_lists, result)
    }
  }

  price_lists = files.map(file => read_prices(file))
  plan_check.check_plans(batches, price_lists) catch e {
    problem = "plan {json.quote(e.name)} isn't in {files[e.list].text()}"
    fail bad_input(usage_file, "line {e.line}: {problem}")
  }

  price_lists
}

fn read_prices(file: cli.File) -> PriceList {
  bytes = io.read(file.path()) catch e { fail unreadable(e) }
  prices.read(bytes) catch e {
    fail match e {
      json.Error(reason) => bad_input(file, "{reason}")
      prices.UnreadablePlan(plan) => bad_input(file, "plan {json.quote(plan.name)}: {plan.error}")
      prices.BadPlan(plan) => bad_input(file, "plan {json.quote(plan.name)}: {plan.flaw.message}")
    }
  }
}

fn unreadable(cause: io.Error) -> Failure { Failure { trouble: :cannot_run, message: "{cause}" } }

fn bad_input(file: cli.File, problem: Str) -> Failure {
  Failure { trouble: :bad_input, message: "{file.text()}: {problem}" }
}
