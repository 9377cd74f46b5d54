# Notes

## Rules that must always hold
1. My bill's lines add up to its total.
2. Every unit that I used is counted in exactly one line.
3. If my usage is exactly on a boundary, it belongs to the lower tier.
4. The SIMD code charges me what the plain version would, to the cent.
5. I never pay more than my cap or less than my minimum, and I pay for no unit within my allowance.
6. I get exactly one bill, and a comparison shows the totals that my two bills would have.
7. Bad input produces no bills at all, and never some of them. That includes usage that's cut off anywhere
   but just after a line break, and a name that has a zero byte, or starts or ends with a space or a tab.
8. If I change plans, rules 3 and 5 hold for each part, with its own boundaries, minimum and cap, and
   neither a minimum nor a cap is doubled. If I stay within each part's allowance, I pay no more than the
   largest of my plans' minimums. If all my plans have caps, I never pay more than the largest.
9. Waiving never touches my bill if it comes to `waive_under` or more, or the price list has none.
10. If a save says that the output wasn't written, my old file is as it was. So it is if Ctrl-C, SIGTERM or
    SIGHUP ends the save, unless the command says that it was replaced, and such a save leaves no draft,
    however slow the disk is. Only a second Ctrl-C overrides this.
11. A save removes all of its file's dead drafts. It never removes a running save's draft, or any other file.

## Other rules that a user would notice
These are the ones that neither SPEC.md nor README.md gives.

### Bills and comparisons
- Customers come out in the order of the usage file. A line with no units and no amount is left out,
  so a bill may be just its total.
- For a customer with one row, a partial month shrinks only the allowance. If they were active for one
  day, they pay the whole minimum, and have the whole cap and the same tier boundaries.
- A part's last tier has no upper boundary to shrink, so it still holds all the rest.
- With volume pricing, one more unit can lower a bill, and a free allowance can raise one by keeping a
  customer out of a cheaper tier.
- A minimum above 0.00 stops a bill from being waived, whether or not the bill has a `minimum` line. A
  part's minimum that rounds down to 0.00 doesn't.
- If several customers tie for the largest gain or loss, the summary names the first. It shows a line
  break or another control character in a name as U+FFFD.

### Input
- `days` is at least 1. Someone who was never active belongs out of the file, or they'd owe a minimum.
- Other spaces in a name, such as U+00A0, count as letters do, so two names that look the same can get
  two bills. A plan's name may have a zero byte.
- Blank lines may come between a customer's parts, and the name may be quoted in some and not in others.
- A usage file whose size or modification time changes while it's being read is refused, with exit
  code 2.
- An unknown field in a price list is refused, and so is a price or an amount with too many places.
- A `cap` or a `waive_under` of `null` is the same as leaving it out.
- A comparison keeps each customer on the plans of the same names, and is refused if either list lacks one.

### Which mistake is reported
- A row that can't be read comes first, wherever it is. Then comes the earliest row where a customer comes
  back after another's row, has a plan twice, or has too many days or units in all. If that row makes
  several of these four mistakes, it's the first in that order.
- A price list that can't be read, or has a mistake, comes next. Text that isn't JSON is reported by its place.
- A plan that isn't listed comes last. The message has the line of the first part whose plan is missing
  from either list, and names the list that lacks it, or the current one if both do.
- A last line with no line break is reported as cut off, whatever is left of that row, with the line that
  the row starts on. A mistake on an earlier line may be reported first. A file that's empty, or that's cut
  just after a line break inside quotes, is refused for its missing header or its unclosed quote.
- A zero byte in a name is reported before the row's other mistakes, unless the row isn't CSV or UTF-8
  or is cut off.

### Saving
- `--out` is refused if it names one of the inputs.
- A pipe, a device or an open descriptor that's given as `--out` is written in place, as standard output is.
  It has no old file to keep, so it may have had part of an output that "wasn't written".
- If the rename that replaces `--out` reports a failure, and the file then can't be looked at either, the
  message says that it "may have been replaced", with exit code 3.
- Once a save has finished, Ctrl-C, SIGTERM and SIGHUP have nothing left to stop. The command writes any
  summary, and exits as usual.
- Dead drafts are removed as a save begins to write. They stay, with no warning, if this user can't list the
  folder or write the draft, or the disk has no locks. Another file's drafts wait for that file's next save.
