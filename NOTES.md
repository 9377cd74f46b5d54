# Notes

## Rules that must always hold
1. My bill's lines add up to its total.
2. Every unit that I used is counted in exactly one line.
3. If my usage is exactly on a boundary, it belongs to the lower tier.
4. The SIMD code charges me what the plain version would, to the cent.
5. I never pay more than my cap or less than my minimum, and I pay for no unit within my allowance.
6. I get exactly one bill, and a comparison shows the totals that my two bills would have.
7. Bad input produces no bills at all, and never some of them.
8. Usage that's cut off anywhere but just after a line break produces no bills at all.
9. Nobody is billed under a name that starts or ends with a space or a tab.
10. Changing plans never doubles a minimum or a cap. If I stay within each part's allowance, I pay no
    more than the largest of my plans' minimums. If all my plans have caps, I never pay more than the
    largest.
11. If my bill comes to `waive_under` or more, or the price list has none, waiving leaves it exactly as
    it was.
12. Nobody is billed under a name with a zero byte, and such usage produces no bills at all.
13. If a save says that the output wasn't written, my old file is as it was.
14. If Ctrl-C, SIGTERM or SIGHUP ends a save, it leaves no draft, however slow the disk is. My old file is
    as it was, unless the command says that it was replaced. Only a second Ctrl-C overrides this.
15. A save removes all of its file's dead drafts. It never removes a running save's draft, or any other file.

If I change plans, rules 3 and 5 hold for each part, with its own boundaries, minimum and cap.

## Other rules that a user would notice
- Tiers count from the end of the allowance, with either kind of pricing. With 100 units free and a
  first tier up to 1,000, the 1,100th unit is still in the first tier.
- For a customer with one row, a partial month shrinks only the allowance, which rounds down to a whole
  unit. If they were active for one day, they pay the whole minimum, and have the whole cap and the same
  tier boundaries.
- A customer who changes plans has a row, called a part, for each plan, and gets one bill. Each part is
  charged by itself. Its minimum, cap and boundaries shrink to its days out of the customer's active
  days, rounded down. The last tier has no upper boundary, so it still holds all the rest.
- A unit may cost less than a cent. Each line is rounded to the cent, with a half going up, and the
  total is the sum of the rounded lines.
- A whole bill of more than 0.00 and less than `waive_under` is written off by one `waived` line, unless
  the customer has a minimum above 0.00, whether or not it's on the bill. With a change of plan, that's
  the shrunk minimum of any part, so one that rounds down to 0.00 doesn't count. No bill is partly waived.
- `"waive_under": null` is the same as leaving it out, as it is for a cap.
- Usage whose last line doesn't end in LF or CRLF is refused as cut off, whatever is left of that row.
  The message gives the line that the row starts on. A mistake on an earlier line may be reported first.
- A file that's empty, or that's cut just after a line break inside quotes, has no unfinished line. It's
  refused for its missing header or its unclosed quote.
- A name that starts or ends with a space or a tab is refused, quoted or not, and is never trimmed.
  Otherwise names are compared byte for byte, so other spaces, such as U+00A0, count as letters do.
- A zero byte in a name is reported before the row's other mistakes, unless the row isn't CSV or UTF-8
  or is cut off. A plan's name may have one.
- Names are written as given, even `=1+1` or `+4477009`.
- Customers come out in the order of the usage file. A line with no units and no amount is left out,
  so a bill may be just its total.
- A customer is refused if they come back after another customer's row, have a plan twice, or have more
  days than the month or more than a trillion units in all. The earliest row that makes one of these four
  mistakes is reported, and if it makes several, the first in that order. A row that can't be read is
  reported before them, and a plan that isn't listed after them, wherever it is.
- Blank lines may come between a customer's parts, and the name may be quoted in some and not in others.
- `days` is at least 1. Someone who was never active belongs out of the file, or they'd owe a minimum.
- A comparison keeps each customer on the plans of the same names, and is refused if either list lacks
  one. The message has the line of the first part whose plan is missing from either, and names the list that
  lacks it, or the current one if both do. A list that can't be read, or has a mistake, is reported first.
- With volume pricing, one more unit can lower a bill, and a free allowance can raise one by keeping a
  customer out of a cheaper tier.
- If several customers tie for the largest gain or loss, the summary names the first. It shows a line
  break or another control character in a name as U+FFFD.
- An unknown field in a price list is refused, and so is a price or an amount with too many places.
- The message for a mistake in a plan names that plan. Text that isn't JSON is reported by its place.
- Printing may hold the usage in memory, so that bad input prints nothing.
- Dead drafts are removed as a save begins to write. They stay, with no warning, if this user can't list the
  folder or write the draft, or the disk has no locks. Another file's drafts wait for that file's next save.
- Once a save has finished, Ctrl-C, SIGTERM and SIGHUP have nothing left to stop. The command writes any
  summary, and exits as usual.
- If the rename that replaces `--out` reports a failure, and the file then can't be looked at either, the
  message says that it "may have been replaced", with exit code 3.
- A pipe, a device or an open descriptor that's given as `--out` is written in place, as standard output is.
  It has no old file to keep, so it may have had part of an output that "wasn't written".
- `--out` is refused if it names one of the inputs.
- A usage file whose size or modification time changes while it's being read is refused, with exit
  code 2.
