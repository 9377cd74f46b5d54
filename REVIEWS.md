# Reviews
All that's below has since been fixed or settled. README.md and NOTES.md say what holds today.

## 2027-01-07, at df228c1
**No bug found.**

### What was tried
- About 3,100 generated files of up to 20,000 customers, against a separate model. Each went through both
  commands, from a file and a pipe, printed and saved. They mixed boundaries, the largest amounts, changes of
  plan, waiving, long and multi-line names, and CRLF. Half had mistakes or cuts planted in them, and the
  reasons and lines in those messages were checked too.
- 8,000 files with damaged bytes, against a separate CSV reader. Odd JSON, odd `waive_under` values and leap years.
- A million customers at the largest bill, on a plan each, on 20,000 tiers, and listed ten times over.
  A name of 50 MB. The slowest load was 100,000 changes of plan on 20,000 tiers, at 20 s.
- `--out` through links, onto an input, a pipe, a full device and a size limit. Six saves at once, signals
  during a save, and the program piped into itself. Usage that was added to, cut, rewritten, replaced or
  removed while it was being read.
- Not tried: a processor without AVX-512, and a real power cut.

### For the owner to decide
README.md or NOTES.md already gives each of these, so none counts as a bug. But each could cost someone
money, and exits with 0 and no warning. The amounts are for November 2026, on the plans in example/.

1. **Usage that's cut between two rows is billed as if it were whole.** If an export dies after the first two
   customers of example/usage.csv, `--out` is replaced with two bills out of five. If only `ada,starter,0,10`
   arrives, without her `ada,bulk,70000,20`, she's billed 5.00 and not 211.66. Should usage end with a row
   count or a marker?
2. **A change of plan can take nearly all of a heavy user's bill away,** since the cap shrinks with the days
   however many units were used. 90,000 units on starter cost 200.00. The same units in one day on starter,
   and then 29 idle days on bulk, cost 6.66. The ticket for changes of plan asked for this, but a customer who
   can choose when to switch could do it every month. Should a cap shrink that far?
3. **A bill with a minimum isn't waived, so some still can't be collected.** Add starter to
   example/waiving.json, and the rows `a,starter,0,1` and `a,payg,0,29` are billed 0.16. A bill of 0.30 stands
   too, if its plan's minimum is 0.10. TICKET.md makes no such exception, but rule 5 forbids going below a
   minimum. This is the open question in NOTES.md.
4. **Names that look the same can get two bills.** `ada`, and `ada` followed by U+00A0, each pay starter's
   minimum of 5.00. So do the two Unicode spellings of `José`. Should such names be refused?
5. **A name such as `=1+1` is written as given,** so a spreadsheet may run it. That matters if customers
   choose their own names. Should they be refused or escaped?
6. **With volume pricing, a free allowance can raise a bill.** 100,001 units on bulk cost 300.00, and 396.00 if
   bulk is given 1,000 free units. Should the free units count towards reaching a tier?

## 2027-01-07, second review, at 4a83d97
**Three small bugs found.** Each is something that README.md or NOTES.md rules out. None makes a bill wrong.

### Bugs, worst first
1. **The draft of a killed save stays behind, if another save of that file was running.**

       { echo customer,plan,units,days; seq -f 'c%.0f,starter,90000,30' 10000000; } > many.csv
       mkdir out
       save() { $2 tmp/main bill $1 example/current.json -m 2026-11 -o out/bills.csv; }
       save many.csv & sleep 0.1
       save many.csv 'timeout -s KILL 0.4'; wait
       save example/usage.csv; ls -lA out

   Only bills.csv should be left, since README.md says that a draft stays "until the next save of the same
   FILE removes it". But `.bills.csv.*-2.saving~` was still there after three more saves, which gave no
   warning. It was 250 to 620 MB of customers' bills, in three tries out of three. When six saves at once were
   killed, five drafts stayed.
2. **SIGTERM leaves the draft if the disk is slow to sync.** Save 100,000 customers with `--out`, while each
   sync takes 8 s, and send the command SIGTERM after 1 s. The slow disk was simulated, by
   `strace -f -e inject=fsync,fdatasync:delay_enter=8s`. README.md says that SIGTERM removes the draft before
   it ends the command, and gives no time limit. The command printed "stopped: the grace period after a signal
   ran out" and a list of its functions, and left the whole draft. The old file was intact, and the next save
   removed the draft.
3. **A comparison doesn't always report the first missing plan.** Compare example/current.json with
   example/waiving.json, on the rows `ada,starter,1,30` and `hal,payg,1,30`. NOTES.md says that it's refused
   "if either list lacks one", with "the line of the first part whose plan is missing". That's line 2, since
   waiving.json has no starter. The message was `line 3: plan "payg" isn't in example/current.json`.

### What was tried
This review looked where the first one didn't.
- Without AVX-512, by a `--no-avx512` build and under valgrind, and on one core and three. The output was the
  same, byte for byte.
- 8,900 files that slide awkward rows across the cuts between pieces and batches, printed, saved and piped,
  against the model in test/million.py. They had a usage file inside a name, byte-order marks, parts 4 KB apart
  and a customer who comes back.
- 1,900 runs with a failure or a signal injected into a read, write, sync, rename or other system call. None
  exited with 0 and wrong output, or left `--out` partly written.
- Pipes that stall for 75 s or don't block, named pipes that open late, a terminal, closed streams, `nohup`,
  stopping and continuing, inputs through links, and the draft or its folder removed during a save.
- 105 million customers in 4.5 GB, which took up to 15 s. Two dozen shapes of large file that might be slow,
  such as CR-only lines, a stray quote and 31 parts each. Repeated JSON keys, exponents and odd months.
- Not tried: a real power cut, a network disk, and a user who isn't root.

### For the owner to decide
The first review's six questions still stand. These are new.

7. **Usage with a run of zero bytes can lose customers, with exit 0 and no warning.** A crash or a broken copy
   can leave such a run, and a name may hold any control character. Zero the 39 bytes after the header of
   example/usage.csv, and ada and bo get no bill, while cy's name starts with 39 NULs. In 100,000 customers
   from bench/make_load.py, 76 of 300 zeroed 4 KB blocks were accepted, and each lost about 120 customers.
   Should a name with a NUL be refused?
8. **A save that seems to have failed may have replaced `--out`,** though always with the whole new output.
   If the folder can't be synced, the command exits with 3 and says "the output wasn't written". And with syncs
   of 3 s, a SIGTERM during one ended the command by that signal, but only after it had replaced the file. Both
   were simulated. A script that takes either to mean that the old bills are still there would be wrong.
   Should the command say that the file was replaced?
