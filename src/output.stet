// Writes a report's sections in order, while other cores work on the ones that follow.
import cores
import io
import tasks
import ./interrupts
import ./reports { Report, Section }
import ./tally { Tally }
import ./usage { PackedBatch }

// This many batches are written out before the next are started, to limit the memory they take.
const batches_at_once = 32

pub fn write(report: Report, batches: [PackedBatch], out: Path?) -> Tally {
  path = out else return print(report, batches)

  // A pipe has no draft to remove, and a write to it may block, so signals are left alone.
  if io.stat(path) is some(stat) and stat.kind is not :file { return save(report, batches, path) }
  interrupts.with_clean_stop(() => save(report, batches, path))
}

fn save(report: Report, batches: [PackedBatch], out: Path) -> Tally {
  // Only this core may call `add`, so here the cores take turns with the writing.
  var tally = Tally {}
  io.save_or_print(out, add => {
    add(report.header())
    for some_batches in batches.chunks(batches_at_once) {
      if not tasks.yield_now() { fail io.error(out, :canceled) }
      for section in take cores.map(some_batches, batch => section_of(report, batch)) {
        add(section.page.bytes())
        section.finish(edit tally)
      }
    }
  })

  tally
}

fn print(report: Report, batches: [PackedBatch]) -> Tally {
  print_now(report.header())
  cores.fold(
    batches,
    :in_order,
    Tally {},
    batch => section_of(report, batch),
    (edit tally, take section) => {
      print_now(section.page.bytes())
      section.finish(edit tally)
    },
  )
}

// Unlike `io.write_stdout`, this lets a closed pipe end the program in the usual way.
fn print_now(bytes: [u8]) {
  Stdout.write(bytes)
  if Stdout.flush() is :failed(reason) { fail io.Error { path: "standard output", reason } }
}

fn section_of(report: Report, batch: PackedBatch) -> Section {
  reports.with_workspace((edit workspace) => {
    workspace.batch.unpack(batch)
    report.section(edit workspace)
  })
}
