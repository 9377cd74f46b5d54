// Saves --out all or nothing. This is all that a save can say, and when:
//
//   the new file is safely in place                   nothing
//   a failure has left the old file                   "wasn't written"
//   a failure came too late to be sure of that        "was replaced, but" or "may have been"
//   a signal has left the old file                    nothing, and the signal ends the command
//   a signal came too late for that                   "was replaced", and then the same
import file_details
import io
import system { FsError }
import ./draft { Doubt, Draft }
import ./failures { Failure }
import ./interrupts

// `file` is what a save to `out` would replace or create, at the end of any links.
pub type Target { out: Path, file: Path }

// Returns none for what `io` has to write in place or refuse, such as a pipe, or a link to standard
// output.
pub fn target(out: Path) -> Target? {
  if io.stat(out) is some(stat) and stat.kind is not :file { return none }
  file = file_details.resolve_link(out) catch io.Error { reason: :denied, .. } { return none }
  if io.stat_no_follow(file)?.kind is some(:link) { none } else { Target { out, file } }
}

// `fill` writes the new contents. A `Failure` means that the file may have been replaced. Any other
// failure has left the old file, so the caller may try again, or report it by `not_written`.
pub fn Target.save<R: Owned, E>(self, fill: fn(take Draft) -> R fails E | FsError) -> R {
  // Rule 10.
  claim if fails { draft.publish never returned none }
  claim if fails and draft.publish returned _ { fails Failure }

  saved = interrupts.with_clean_stop(
    () => draft.save(@file, fill),
    if_too_late: late => failures.say(replaced(late.doubt)),
  ) catch FsError(reason) {
    fail io.error(@out, reason)
  }

  if saved.doubt is not none {
    fail Failure { trouble: :output_lost, message: replaced(saved.doubt) }
  }

  take saved.result
}

// Output that's printed, or written in place, fails with these words too.
pub fn not_written(cause: io.Error) -> Failure {
  Failure { trouble: :output_lost, message: "the output wasn't written: {cause}" }
}

fn replaced(doubt: Doubt?) -> Text {
  match doubt {
    none => "the output file was replaced"
    some(:maybe_not_durable(reason)) =>
      "the output file was replaced, but may not survive a power cut: {reason}"
    some(:maybe_replaced(reason)) => "the output file may have been replaced: {reason}"
  }
}
