# Reviews

## 2027-01-09, of f93e00d

**No bug was found.**

### What was tried
- **The built server:** a stranger and a neighbor asking about a gate, eight records saved at once, a
  put-off repeated after a report, a kill and a restart, the edges of the day and the reason, extreme
  record numbers, and invitations to the same address spelled differently.
- **The screens:** the editor through a lost reply, an outage, a restart and an ended session. Odd
  markings through "Record as planned". Dialogs and forms left open while someone else books, reports,
  answers, edits, demotes the reader or hands the gate over. The notice as it reads in Honolulu.
- **Size:** 60,000 random chains of up to 20 padlocks were laid out with nothing overlapping. In
  Chromium, a list of 1,345 visits and a landowner's 300 gates each came in about a second, and the
  slowest plan tried was redrawn in under 0.1 s.

### For the owner to decide
Each of these was seen. They follow the ticket, README.md or NOTES.md, but could hurt someone. The
worst come first.

1. **A gate that locks someone out can't be put off.** The ticket gives every gate on the list the
   button, but that gate's is disabled, and the server refuses it. So flooded gates of that kind
   still head the list. The owner has since made that part of rule 7 in NOTES.md.
2. **A report that arrives while the "Put off" form is open is put off with the gate.** The supervisor
   opens the form for Mill race, Ann reports "Chain cut, cattle on the road", and the supervisor
   presses "Put off". The gate leaves the list until August. The report only showed behind the form.
   A changed booking would have stopped that press, and a report just after it brings the gate back.
3. **A gate stays put off when it gets worse.** Mill race is put off for an unknown padlock, and Gus
   then records that it has no padlocks at all. It stays off the list while it stands open.
4. **A landowner with 10 open reports can't bring a gate back.** Their next report is refused, so the
   gate stays put off however bad the new trouble is.
5. **A new landowner reads what was written by and about the last.** After Ann's gate went to Bo, he
   saw her report "We're away all June" under her name, and the reason "Ann is in hospital". He was
   also said to get through, though the padlock was hers.
6. **Two padlocks hooked through a third's shackle can give a false lockout.** Ann's is through the
   post end. Hooked through hers are one from the post end and one from the gate end, recorded as Ann
   post–1, VP post–1, PC 1–gate. Opening hers frees the gate, but she's said to be locked out.
7. **An agent can let a disabled landowner back in,** by inviting them at another address.
8. **A gate with 21 parties can never be put right.** With 20 padlocks in a row, the last party is
   locked out. The gate has no plan, and by item 1 it can't be put off.
9. **The hardest chains slow the list of visits.** It took 4.7 s with 500 of them, and 11.6 s with
   1,200. A real line is unlikely to have any.

### Smaller things
- A company that's added by an edit is locked out until it has a padlock. If the next record is the
  same chain, the history has "Checked, with no change" beside a badge that says it locked them out.
  If the next record hangs their padlock, it has no "Let … back in" badge.
- The register's search goes by parts of words, so "put off" also finds "Putnam cutoff". The badge's
  own words "Locks out Bo Lindqvist and Valley Power" find nothing.
- A reason or a company's name that's just an invisible direction mark (U+200E) isn't taken as blank.
- A gate's name that's 60 letters with no space runs off a phone's screen.

## 2027-01-09, of c9c4a47

**One small bug was found.** This review looked where the one above didn't.

### Bug: the history says "Chain changed" of a chain that hasn't
- **Input:** Mill race is Ann's, and lists Valley Power. Gus records Ann post–1, VP gate–1. Later he
  opens the editor, presses "Hang in a row" and saves, which records Ann post–1, VP 1–gate.
- **Right answer:** "2. Checked, with no change". A record says which two points each padlock joins
  (SPEC.md), and those "have no direction" (share/chain.stet). The same padlocks join the same points.
- **What it did:** "2. Chain changed", beside a drawing that's the same as the first record's. So Ann
  is told that her chain was rehung when it wasn't.
- It also happens when two ends are swapped by hand, or the same padlocks are entered in another
  order: Ann post–1, VP 1–gate, and then VP 1–gate, Ann post–1. Who gets through is still right.

### What was tried
All of it was on the built server, or its page in Chromium, apart from a few scenes.
- **Plans and drawings, as the page shows them:** 700 random chains of up to 8 padlocks, with keys
  marked as unavailable. The 1,557 plans were followed from their wording, and matched a separate
  search of every choice, in ties, spare links and what to bring too. So did the verdicts, and the 525
  answers that more keys are needed. Each padlock was drawn to its own links, and through no others.
- **Running it:** an upgrade from the data of 64f57fe with an editor left open, a rollback, two servers
  on one folder, a store's file cut short, a missing folder, and mail that's unset or down.
- **Accounts:** two supervisors demoting or disabling each other at once, 150 times. ADMIN_EMAIL naming
  a demoted or invited person, odd addresses, and an invitation followed from its link to signing in.
- **Forms:** markings through Remove and Undo, Back and reloads around a newer record, a half-typed
  landowner, odd mileposts, odd addresses for the register, and a visit due today in Honolulu.
- **Size:** with 3,000 people, 5,000 gates, and 1,000 records and reports at one gate, the register,
  the people, that gate and its history each came in under a second.
- **Not tried:** the Dockerfile and out/backup, since this toolchain lacks what `stet deploy` needs.
  `stet release --verify` passed, but lacked the tool that verifies.

### For the owner to decide
Each of these was seen, and none breaks a written rule. The worst come first.

1. **Retiring a gate strands its open reports.** Ann reports "Cattle out", and the gate is retired. She
   still sees "Waiting for an answer", but neither the register nor the list of visits shows the report.
2. **Two agents with the same name look alike in "Who goes",** so the wrong one can be booked. That
   list also offers someone who hasn't accepted their invitation, and doesn't say so.
3. **A double click on a padlock's Remove button takes off two padlocks.** The drawing shows it.
4. **Disabling an invited person ends their link, even once they're enabled again.** "Get a new link"
   then mails nothing. They have to be invited again.
5. **Long names can be drawn alike.** Northern Illinois Gas and Northern Illinois Power are both "NI"
   and "Northern Illinois…" on their padlocks, and may be given the same color.
