// Writes a report's sections in order, while other cores work on the ones that follow.
import cores
import io
import ./batch { PackedBatch }
import ./reports { Report, Section }
import ./saving
import ./tally { Tally }

// This many batches are written out before the next are started, to limit the memory they take.
const batches_at_once = 32

pub fn write(report: Report, batches: [PackedBatch], out: Path?) -> Tally {
  path = out else return print(report, batches)

  // A pipe has no draft to remove, and a write to it may block, so signals are left alone.
  target = saving.target(path) else return stream(report, batches, path)
  target.save((take draft) => add_report(report, batches, bytes => draft.add(bytes)))
}

fn stream(report: Report, batches: [PackedBatch], out: Path) -> Tally {
  var tally = Tally {}
  io.save_or_print(out, add => tally = add_report(report, batches, add))
  tally
}

// Only this core may call `add`, so here the cores take turns with the writing.
fn add_report<E>(report: Report, batches: [PackedBatch], add: fn([u8]) fails E) -> Tally {
  var tally = Tally {}
  add(report.header())
  for some_batches in batches.chunks(batches_at_once) {
    for section in take cores.map(some_batches, batch => section_of(report, batch)) {
      add(section.page.bytes())
      section.finish(edit tally)
    }
  }

  tally
}

fn print(report: Report, batches: [PackedBatch]) -> Tally {
  print_now(report.header())
  cores.fold(
    batches,
    :in_order,
    Tally {},
    batch => section_of(report, batch),
    (edit tally, take section) => {
      print_now(section.page.bytes())
      section.finish(edit tally)
    },
  )
}

// Unlike `io.write_stdout`, this lets a closed pipe end the program in the usual way.
fn print_now(bytes: [u8]) {
  Stdout.write(bytes)
  if Stdout.flush() is :failed(reason) { fail io.Error { path: "standard output", reason } }
}

fn section_of(report: Report, batch: PackedBatch) -> Section {
  reports.with_workspace((edit workspace) => {
    workspace.batch.unpack(batch)
    report.section(edit workspace)
  })
}
