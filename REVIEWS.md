# Reviews

## 2027-01-09, of f93e00d

**No bug was found.**

### What was tried
- **The built server:** a stranger and a neighbor asking about a gate, eight records saved at once, a
  put-off repeated after a report, a kill and a restart, the edges of the day and the reason, extreme
  record numbers, and invitations to the same address spelled differently.
- **The screens:** the editor through a lost reply, an outage, a restart and an ended session. Odd
  markings through "Record as planned". Dialogs and forms left open while someone else books, reports,
  answers, edits, demotes the reader or hands the gate over. The notice as it reads in Honolulu.
- **Size:** 60,000 random chains of up to 20 padlocks were laid out with nothing overlapping. In
  Chromium, a list of 1,345 visits and a landowner's 300 gates each came in about a second, and the
  slowest plan tried was redrawn in under 0.1 s.

### For the owner to decide
Each of these was seen. They follow the ticket, README.md or NOTES.md, but could hurt someone. The
worst come first.

1. **A gate that locks someone out can't be put off.** The ticket gives every gate on the list the
   button, but that gate's is disabled, and the server refuses it. So flooded gates of that kind
   still head the list. This is the open question in NOTES.md.
2. **A report that arrives while the "Put off" form is open is put off with the gate.** The supervisor
   opens the form for Mill race, Ann reports "Chain cut, cattle on the road", and the supervisor
   presses "Put off". The gate leaves the list until August. The report only showed behind the form.
   A changed booking would have stopped that press, and a report just after it brings the gate back.
3. **A gate stays put off when it gets worse.** Mill race is put off for an unknown padlock, and Gus
   then records that it has no padlocks at all. It stays off the list while it stands open.
4. **A landowner with 10 open reports can't bring a gate back.** Their next report is refused, so the
   gate stays put off however bad the new trouble is.
5. **A new landowner reads what was written by and about the last.** After Ann's gate went to Bo, he
   saw her report "We're away all June" under her name, and the reason "Ann is in hospital". He was
   also said to get through, though the padlock was hers.
6. **Two padlocks hooked through a third's shackle can give a false lockout.** Ann's is through the
   post end. Hooked through hers are one from the post end and one from the gate end, recorded as Ann
   post–1, VP post–1, PC 1–gate. Opening hers frees the gate, but she's said to be locked out.
7. **An agent can let a disabled landowner back in,** by inviting them at another address.
8. **A gate with 21 parties can never be put right.** With 20 padlocks in a row, the last party is
   locked out. The gate has no plan, and by item 1 it can't be put off.
9. **The hardest chains slow the list of visits.** It took 4.7 s with 500 of them, and 11.6 s with
   1,200. A real line is unlikely to have any.

### Smaller things
- A company that's added by an edit is locked out until it has a padlock. If the next record is the
  same chain, the history has "Checked, with no change" beside a badge that says it locked them out.
  If the next record hangs their padlock, it has no "Let … back in" badge.
- The register's search goes by parts of words, so "put off" also finds "Putnam cutoff". The badge's
  own words "Locks out Bo Lindqvist and Valley Power" find nothing.
- A reason or a company's name that's just an invisible direction mark (U+200E) isn't taken as blank.
- A gate's name that's 60 letters with no space runs off a phone's screen.
