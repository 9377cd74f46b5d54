# Reviews

## 2027-01-07, at df228c1
**No bug found.**

### What was tried
- About 3,100 generated files of up to 20,000 customers, against a separate model. Each went through both
  commands, from a file and a pipe, printed and saved. They mixed boundaries, the largest amounts, changes of
  plan, waiving, long and multi-line names, and CRLF. Half had mistakes or cuts planted in them, and the
  reasons and lines in those messages were checked too.
- 8,000 files with damaged bytes, against a separate CSV reader. Odd JSON, odd `waive_under` values and leap years.
- A million customers at the largest bill, on a plan each, on 20,000 tiers, and listed ten times over.
  A name of 50 MB. The slowest load was 100,000 changes of plan on 20,000 tiers, at 20 s.
- `--out` through links, onto an input, a pipe, a full device and a size limit. Six saves at once, signals
  during a save, and the program piped into itself. Usage that was added to, cut, rewritten, replaced or
  removed while it was being read.
- Not tried: a processor without AVX-512, and a real power cut.

### For the owner to decide
README.md or NOTES.md already gives each of these, so none counts as a bug. But each could cost someone
money, and exits with 0 and no warning. The amounts are for November 2026, on the plans in example/.

1. **Usage that's cut between two rows is billed as if it were whole.** If an export dies after the first two
   customers of example/usage.csv, `--out` is replaced with two bills out of five. If only `ada,starter,0,10`
   arrives, without her `ada,bulk,70000,20`, she's billed 5.00 and not 211.66. Should usage end with a row
   count or a marker?
2. **A change of plan can take nearly all of a heavy user's bill away,** since the cap shrinks with the days
   however many units were used. 90,000 units on starter cost 200.00. The same units in one day on starter,
   and then 29 idle days on bulk, cost 6.66. The ticket for changes of plan asked for this, but a customer who
   can choose when to switch could do it every month. Should a cap shrink that far?
3. **A bill with a minimum isn't waived, so some still can't be collected.** Add starter to
   example/waiving.json, and the rows `a,starter,0,1` and `a,payg,0,29` are billed 0.16. A bill of 0.30 stands
   too, if its plan's minimum is 0.10. TICKET.md makes no such exception, but rule 5 forbids going below a
   minimum. This is the open question in NOTES.md.
4. **Names that look the same can get two bills.** `ada`, and `ada` followed by U+00A0, each pay starter's
   minimum of 5.00. So do the two Unicode spellings of `José`. Should such names be refused?
5. **A name such as `=1+1` is written as given,** so a spreadsheet may run it. That matters if customers
   choose their own names. Should they be refused or escaped?
6. **With volume pricing, a free allowance can raise a bill.** 100,001 units on bulk cost 300.00, and 396.00 if
   bulk is given 1,000 free units. Should the free units count towards reaching a tier?
