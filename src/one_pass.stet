// Saves a report while the usage is still being read, and so holds nothing but its fingerprints.
//
// That's safe only for a file that's saved all or nothing. If the input turns out to be bad, the
// save fails, and nobody has seen any of it.
import cores
import file_changes { Writer }
import ./pieces { Pieces }
import ./repeats { Fingerprints }
import ./reports { Report }
import ./tally { Tally }
import ./usage { Batch }

pub data MissingPlan {}

data Progress { writer: Writer, tally: Tally = Tally {}, fingerprints: List<Fingerprints> = [] }

// A failure needn't be the input's first mistake, or have the right line.
pub fn save(report: Report, file: Pieces, out: Path) -> Tally {
  var tally = Tally {}
  file_changes.save_by_writer(out, (edit writer) => {
    writer.add(report.header())
    var progress = cores.fold(
      file.numbers(),
      :in_order,
      Progress { writer: writer.take() },
      number => reports.with_workspace((edit workspace) => {
        file.read(number, edit workspace.batch)
        if not workspace.batch.plans.all(name => report.has_plan(name)) { fail MissingPlan {} }
        (report.section(edit workspace), repeats.fingerprints(workspace.batch))
      }),
      (edit so_far, take next) => {
        so_far.writer.add(next.0.page.bytes())
        so_far.fingerprints.push(take next.1)
        next.0.finish(edit so_far.tally)
      },
    )

    repeats.check(progress.fingerprints, number => {
      var batch = Batch()
      file.read(number, edit batch)
      batch
    })

    file.fail_if_changed()
    (writer, tally) = (take progress.writer, take progress.tally)
  })

  tally
}
