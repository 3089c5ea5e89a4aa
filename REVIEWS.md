# Reviews

## 2027-01-07, of commit 07fd0d8
**No bug was found.** There are some questions for the owner below.

### What was tried, on the built server
- 388 random seasons of 250 steps, with about 200 kills and restarts, held to a separate model of
  README.md's and NOTES.md's rules. They had every route that changes data but those for keys. The only
  difference was on the reload list, while a blank is unconfirmed (question 5).
- 2,703 salinities with digits past the third place, and odd ones such as -0, 1e400 and 200,000 digits.
  Also odd volumes, order numbers, designs, labels and page marks.
- Every route as a stranger, a sampler, a technician and a scientist, and repeats of the two that give a key.
- 60 rounds of races: for a study's last gaps, for one cartridge, and of an acceptance with a cleaning.
- 600 samplers of 1,000 cartridges, where the reload list took 0.4 s at most, and 34,500 orders over 200
  targets, where a check-in took 20 ms.
- Data from the first documented build (884e869): its orders and counts were the same, and its 45 clogs
  could be accepted.
- A linked data folder works, and a second server on one folder is refused. So is a data file that's
  cut short after a clean stop. If it's cut after a kill, the store's library takes that for a torn
  write: it logs one line, and starts without the changes that were cut off.
- Not tried: anything that needs the clock to move, such as the end of a rest or of the 12 hours.

### For the owner to decide
Each was seen, and could hurt a user, but follows from a rule in README.md or NOTES.md, or is a fair
reading of one. The worst is first. The study has `volume_ml` 1000 and no rest.

1. **Should a cartridge be kept out of use when a report that names it matches no order?** Pier is told
   to run order 1 on c1, and the service is restored from a backup made before that. Pier reports 1000 ml
   through c1, and gets `unknown_order`. c1 is then just `missing`: a reload with it gets 200, and pier is
   told to run it. The same happens to c2 if pier runs that by mistake and reports it under c1's order
   (`contradicts_record`). Rule 9 asks for the second, but in both the service was told that the filter
   was used, and staff never see the report.
2. **Should staff hear when a sampler contradicts a volume that they entered by hand?** A closing blank
   is confirmed by hand at 1000 ml, and pier then reports 100 ml. Only pier is told. The blank stays
   `full`, pier can be cleaned, and judging the blank clean verifies its sample. A blank can't be struck.
   The other way round, a sample that's confirmed at 0 ml and then reported at 1000 can never count.
3. **Should a report have to name its cartridge?** After a restore, pier is given a new order 1 on c2,
   and repeats its old report of order 1 with no `cartridge`. That's `recorded`, and a sample that was
   never taken counts, with nothing to mark it. README.md warns of this.
4. **Should a blank on a set-aside cartridge verify samples?** Pier gives back order 2, a closing blank
   on c2, and gets order 3 on c2. It reports 1000 ml for both. The blank is listed as unread with no
   mark, can be judged clean, and verifies its sample. Only the orders show `set_aside`.
5. **Should the reload list have a sampler whose unconfirmed blank has lost its cartridge?** In question
   4, between the two reports, pier shows `owes_blank` true and nothing `ready`, and its one cartridge is
   set aside. In a covered study the list is empty, though NOTES.md lists "samplers that owe a blank and
   have no cartridge". It's listed once it confirms the order short, so never if it falls silent.
6. **Should a visit warn of short samples?** c1 stops at 990 ml, and pier is closed. It owes no blank,
   and neither it nor the reload list shows the clog. A technician's cleaning gets 200, and accepting c1
   gets `cleaned_before_blank` for good. This is the first open question in NOTES.md.
7. **Should a sample be accepted when its blank will never be taken?** This is the second. A retired,
   emptied sampler's clog gets `blank_owed`. After a reload with any label it's accepted and counts,
   and a retired sampler is never on the reload list. It's also accepted with no cartridge left while a
   repeat is unconfirmed, and if that repeat clogs, the acceptance alone is why a blank is owed.
8. **Should README.md ask for three cartridges after a cleaning?** It says "at least two", and that an
   opening blank which clogs is ordered again. With two, one clog leaves pier waiting with
   `last_cartridge_kept`, and it takes another visit.

Also seen, and already settled by the owner: a sample taken after a failed blank counts, and a later clean
blank ends the quarantine with no cleaning; in a covered study, nobody is sent to a closed sampler that
`needs_blank`; and a volume of -1 gets 400 and saves nothing, even when a closing blank is waiting on it.
