// Takes the inputs to the output by one of two routes, and lets nobody see any of the output until
// all of the input has been checked.
//
// A save is first tried in one pass, as the usage is read. Otherwise, and for all other output, the
// usage is held in memory and checked before anything is written.
import cli
import io
import ./bill { MonthDays }
import ./draft { Draft }
import ./failures { Failure }
import ./held
import ./inputs
import ./one_pass
import ./output
import ./pieces { Pieces }
import ./prices { PriceList }
import ./reports { Report, Shelf, Spares }
import ./saving
import ./tally { Tally }

pub fn make_report(
  usage_file: cli.File,
  price_files: [cli.File],
  month_days: MonthDays,
  out: Path?,
  report_for: fn([PriceList]) -> Report,
) -> Tally {
  // Rule 7. What's written is the usage that was checked, and it was checked against every list.
  claim before output.write(_, batches, _) {
    last held.read_usage returned checked and identical(checked, batches)
  }

  claim before output.write(_, batches, _) {
    last inputs.read_price_lists(files, checked, _) returned _
      and identical(files, price_files)
      and identical(checked, batches)
  }

  claim output.write.calls.size <= 1

  // However many tries it takes, a usage file is billed only if it's as it was when first opened.
  claim pieces.open.calls.size <= 1
  claim before output.write(_, _, _) {
    pieces.open returned none or last Pieces.fail_if_changed returned _
  }

  // Rule 10. Once the file may have been replaced, nothing is tried again or said to be unwritten,
  // and only a doubt about that can fail the command.
  claim before output.write(_, _, _) { draft.publish never returned _ }
  claim before saving.not_written(_) { draft.publish never returned _ }
  claim if fails { draft.publish never returned none }

  inputs.refuse_to_overwrite(usage_file, out)
  for file in price_files { inputs.refuse_to_overwrite(file, out) }
  opened = inputs.open_usage(usage_file, month_days)
  with Spares = Shelf {} {
    // Whatever else stops the single pass, the steps after it work or report the first trouble.
    in_one_pass = try_one_pass(opened, price_files, out, report_for) catch e {
      if e is Failure(failure) { fail failure }
      none
    }

    if in_one_pass is some(tally) { return tally }

    batches = inputs.read_usage(usage_file, opened, month_days)
    price_lists = inputs.read_price_lists(price_files, batches, usage_file)
    output.write(report_for(price_lists), batches, out) catch io.Error(cause) {
      fail saving.not_written(cause)
    }
  }
}

// Returns none unless the output replaces a regular file, and all the inputs could be read again.
fn try_one_pass(
  opened: Pieces?,
  price_files: [cli.File],
  out: Path?,
  report_for: fn([PriceList]) -> Report,
) -> Tally? {
  // Rule 7. The draft gets its name only once the whole pass has succeeded.
  claim before draft.publish(_, _) { one_pass.write returned _ }
  claim never uses Disk.publish except [draft.publish, draft.check_path]
  claim never uses files except [files.read, draft.save, Draft.add]

  target = try saving.target(try out)
  if not price_files.all(file => pieces.is_regular_file(file.path())) { return none }
  usage_pieces = try opened
  price_lists = price_files.map(file => prices.read(io.read(file.path())))
  report = report_for(price_lists)
  target.save((take file) => one_pass.write(report, usage_pieces, file))
}
