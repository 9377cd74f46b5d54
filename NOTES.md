# Notes

## Open questions
SPEC.md leaves these open. The program does as follows.
- **Do tiers count from zero, or from the end of the allowance?** From the end of the allowance.
  With 100 units free and a first tier up to 1,000, the 1,100th unit is still in the first tier.
- **Does a partial month shrink anything but the allowance?** No. A customer who was active for one
  day pays the whole minimum, and has the whole cap and the same tier boundaries.
- **Which way does a shrunken allowance round?** Down, to a whole unit.
- **May a unit cost less than a cent?** Yes. Each line of a bill is rounded to a whole cent, with
  halves going up, and the total is the sum of the rounded lines.
- **How does usage show that it's complete?** It doesn't. If an export has died or paused, whoever is
  in it is billed. The last row needs no line break, so one that's cut from 30 days to 3 gets a tenth of
  its allowance. Requiring that line break would catch this, and a count of rows would catch the rest.
- **Are `ada` and `ada ` one customer?** No, and each pays a minimum. Names are compared byte for byte,
  with no trimming. The alternative is to refuse a name that starts or ends with a space.
- **Will the output be opened in a spreadsheet?** It's taken to be for programs, so names are written as
  they were given. A spreadsheet would run one that starts with `=` as a formula. The alternatives are
  to refuse such a name, or to put `'` before it.

## Rules that must always hold
1. My bill's lines add up to its total.
2. Every unit that I used is counted in exactly one line.
3. If my usage is exactly on a boundary, it belongs to the lower tier.
4. The SIMD code charges me what the plain version would, to the cent.
5. I never pay more than my cap or less than my minimum, and I pay for no unit within my allowance.
6. I get exactly one bill, and a comparison shows the totals that my two bills would have.
7. Bad input produces no bills at all, and never some of them.

## Other rules that a user would notice
- Customers come out in the order of the usage file. A line with no units and no amount is left out,
  so a bill may be just its total.
- A customer who's listed twice is refused, even on different plans, so nobody can change plans
  partway through a month.
- `days` is at least 1. Someone who was never active belongs out of the file, or they'd owe a minimum.
- A comparison keeps each customer on the plan of the same name, and is refused if either list lacks it.
- With volume pricing, one more unit can lower a bill, and a free allowance can raise one by keeping a
  customer out of a cheaper tier.
- If several customers tie for the largest gain or loss, the summary names the first. It shows a line
  break or another control character in a name as U+FFFD.
- An unknown field in a price list is refused, and so is a price or an amount with too many places.
- `--out` is refused if it names one of the inputs.
- A usage file whose size or modification time changes while it's being read is refused, with exit
  code 2.
