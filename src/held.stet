// Reads a whole month's usage into memory, so that all of it can be checked before any is billed.
import cores
import io
import ./batch { Batch, PackedBatch }
import ./bill { MonthDays }
import ./mistakes { BadLine }
import ./pieces { Pieces }
import ./repeats { Fingerprints }
import ./reports
import ./usage { Rows }

// `ends` has the first customer and the last, if there are any.
data HeldBatch {
  packed: PackedBatch,
  fingerprints: Fingerprints,
  lines: Int,
  ends: (List<u8>, List<u8>)?,
}

fn HeldBatch.new(batch: Batch, take fingerprints: Fingerprints) -> HeldBatch {
  HeldBatch {
    packed: batch.pack(),
    fingerprints,
    lines: batch.lines,
    ends: batch.customers.last()
      .map(last => (copy batch.name(batch.customers[0]), copy batch.name(last))),
  }
}

type Held {
  batches: List<PackedBatch> = [],
  fingerprints: List<Fingerprints> = [],
  lines: Int = 0,
  last_customer: List<u8> = [],
}
  claim @fingerprints.size == @batches.size

fn Held.add(edit self, take next: HeldBatch) {
  claim @batches.size == old @batches.size + 1

  next.packed.move_down(@lines)
  @lines += next.lines
  if next.ends is some((_, last)) { @last_customer = last }
  @batches.push(take next.packed)
  @fingerprints.push(take next.fingerprints)
}

// `opened` is what `pieces.open` gave for the path.
pub fn read_usage(path: Path, opened: Pieces?, month_days: MonthDays) -> List<PackedBatch> {
  claim if succeeds {
    any repeats.check(searched, _) returned _ { searched.size == result.size }
  }

  claim if opened is not none { io.read never called and io.open never called }
  claim if succeeds and opened is not none { last Pieces.fail_if_changed returned _ }

  held = if opened is some(file) {
    // Whatever goes wrong with the pieces, reading it whole either works or says why it can't.
    read_pieces(file) catch _ { hold_whole(file.read_whole(), month_days) }
  } else {
    hold_whole(io.read(path), month_days)
  }

  repeats.check(held.fingerprints, at => held.batches[at].unpacked())
  take held.batches
}

data SplitCustomer {}

fn read_pieces(file: Pieces) -> Held {
  claim if succeeds {
    file.is_covered_by(result.batches.size) and Pieces.fail_if_changed returned _
  }

  claim if succeeds {
    after Pieces.read returned _ { Pieces.fail_if_changed returned _ }
  }

  held = cores.fold(
    file.numbers(),
    :in_order,
    Held {},
    number => reports.with_workspace((edit workspace) => {
      fingerprints = file.read(number, edit workspace.batch)
      HeldBatch(workspace.batch, fingerprints)
    }),
    (edit so_far, take next) => {
      if next.ends is some((first, _)) and first == so_far.last_customer { fail SplitCustomer {} }
      so_far.add(next)
    },
  )

  file.fail_if_changed()
  held
}

fn hold_whole(contents: [u8], month_days: MonthDays) -> Held {
  var held = Held {}
  for (next, mistake) in take usage.read(
    contents,
    month_days,
    keep: (take rows) => hold(rows, month_days),
  ) {
    lines_before = held.lines
    held.add(next)
    if mistake is some(bad) {
      // What's held stops short of this mistake, so anyone who has come back did so before it.
      repeats.check(held.fingerprints, at => held.batches[at].unpacked())
      fail bad.moved_down(lines_before)
    }
  }

  held
}

// Also returns the first mistake in a customer's parts, which has to wait its turn to be reported.
fn hold(take rows: Rows, month_days: MonthDays) -> (HeldBatch, BadLine?) {
  claim Batch.join_parts called

  var batch = Batch()
  hashes = batch.join_parts(rows, month_days) catch mistake {
    return (HeldBatch(batch, repeats.fingerprints(batch)), mistake)
  }

  (HeldBatch(batch, repeats.into_buckets(hashes)), none)
}
