// Saves a report while the usage is still being read, and so holds nothing but its fingerprints.
//
// That's safe only for a file that's saved all or nothing. If the input turns out to be bad, the
// save fails, and nobody has seen any of it.
import cores
import ./batch { Batch }
import ./draft { Draft }
import ./pieces { Pieces }
import ./repeats { Fingerprints }
import ./reports { Report }
import ./tally { Tally }

pub data MissingPlan {}

data Progress { draft: Draft, tally: Tally = Tally {}, fingerprints: List<Fingerprints> = [] }

// Writes into a draft, which must be dropped if this fails. The failure needn't be the input's
// first mistake, or have the right line.
pub fn write(report: Report, file: Pieces, take draft: Draft) -> Tally {
  claim if succeeds {
    any repeats.check(searched, _) returned _ { file.is_covered_by(searched.size) }
  }

  claim if succeeds { Pieces.fail_if_changed returned _ }
  claim if succeeds { Pieces.read never failed }
  claim if succeeds {
    after Pieces.read returned _ { Pieces.fail_if_changed returned _ }
  }

  draft.add(report.header())
  progress = cores.fold(
    file.numbers(),
    :in_order,
    Progress { draft },
    number => reports.with_workspace((edit workspace) => {
      fingerprints = file.read(number, edit workspace.batch)
      if not workspace.batch.plans.all(name => report.has_plan(name)) { fail MissingPlan {} }
      (report.section(edit workspace), fingerprints)
    }),
    (edit so_far, take next) => {
      (section, fingerprints) = take next
      so_far.draft.add(section.page.bytes())
      so_far.fingerprints.push(fingerprints)
      section.finish(edit so_far.tally)
    },
  )

  repeats.check(progress.fingerprints, number => {
    var batch = Batch()
    _ = file.read(number, edit batch)
    batch
  })

  file.fail_if_changed()
  take progress.tally
}
