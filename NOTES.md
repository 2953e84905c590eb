# Notes

## Rules that must always hold
1. A party gets through exactly when taking off its own padlocks leaves the chain's two ends
   unconnected.
2. A landowner sees only their own gates. Anyone else's looks like a gate that doesn't exist.
3. An agent's record of a chain is refused if someone has saved a newer one than they began from.
4. A record is never changed or removed, and it names the person who saved it.
5. Only land agents and supervisors register gates, change them and record chains.
6. Only a supervisor keeps the list of companies, books visits and retires gates.
7. A gate in use that locks a party out is always on the supervisor's list of visits. So it can't be
   put off, and one that's put off comes back if it locks a party out.
8. Only a gate's landowner or the staff can report trouble with it, and only in their own name.
9. A company that's a party to a recorded gate stays one until a supervisor takes it off.
10. No invitation changes anyone's role, and only a supervisor enables anyone.
11. Following a plan's steps gives the chain that it draws, which holds the gate shut and lets every
    party through.
12. A plan never moves a padlock whose key it doesn't ask for, and never loses a known padlock.
13. No row like a plan's can be made with fewer of the available keys.
14. Only a supervisor puts a gate off or presses "Bring back".
15. From its day on, a gate that was put off and still needs a visit is on the list again, without
    anyone doing anything.
16. Putting a gate off changes none of its records, reports or parties.
17. Putting a gate off never hides an open report, or that it isn't held shut, unless the supervisor
    was shown that first.
18. Nobody can retire a gate while it has an open report.
19. The history says "Checked, with no change" exactly when the same padlocks join the same points as
    in the record before.

## Other rules

### People
| | Landowner | Land agent | Supervisor |
|-|-|-|-|
| See a gate, its plan, its history and its reports | Their own | All | All |
| Report trouble | Their own | All | All |
| Register a gate, record a chain, answer a report | | Yes | Yes |
| Mark keys as unavailable, record as planned | | Yes | Yes |
| See the list of visits | | Those booked for them | All |
| Take a company off a gate | | Before its first record | Yes |
| Book visits, retire gates, edit companies | | | Yes |
| Put a gate off, bring it back | | | Yes |
| Invite and disable people | | Landowners | Anyone else |
| Give roles, rename people, enable people | | | Yes |

- Nobody joins without an invitation. One can't be withdrawn while its person has gates, and only a
  supervisor withdraws a disabled person's.
- Inviting someone again before they've accepted replaces their link and their name. It's refused if
  an agent gives a different name. It's also refused if the role differs, and then says which role
  they have.

### Gates and companies
- A gate's parties are its landowner and the companies listed for it. Companies have no accounts, and
  a gate can be registered before its landowner has one.
- A company is listed for a gate once it's ticked there or has a padlock in the latest record, and
  until it's taken off (rule 9). Nobody can take it off while it has that padlock. An edit that tries
  is refused whole, and a box that its editor can't untick is ticked and fixed, with the reason.
- No two companies have the same name, whatever its case, spacing or invisible characters.
- A retired gate keeps its history, needs no visits and takes no records or reports, until it's put
  back in use. Gates and companies are never deleted.
- The register's filter and search find a gate by any of its conditions.

### Records and the history
- A padlock may hang on a single link, where it joins nothing. One whose owner isn't known is opened
  by no party, and a gate's page says how many of those it has.
- Every party gets through a chain that doesn't hold its gate shut, even one with no padlock.
- An agent whose record is refused is shown the newer one. They can then start from it, or say that
  theirs is how the chain hangs now and save that after it. The two are never merged, and Undo takes
  either choice back.
- An agent is asked before they leave a record unsaved, unless they press Cancel.
- For rule 19, the order of a record's padlocks or of a padlock's two ends is no change, and nor is a
  new landowner. A different owner, marking, link number or count of padlocks is one.
- A record that was saved under another landowner calls that party "Earlier landowner" in the history,
  and so do its badges. A record that ends a lockout which came with the gate says that it let the new
  landowner back in. The gate's own page always names the present landowner.

### Drawings
- On a phone, a chain that's more than three padlocks long scrolls sideways. So does one on any screen
  that would be too small to read and has no zoom buttons. Those buttons are below the picture.
- A drawing gives each owner's whole name, and no name runs over another, a marking, a padlock or the
  picture's edge. If the names all have 18 characters or fewer and keep clear on one line, each name and
  marking has one. Otherwise they're all wrapped, at spaces where they can be, and the drawing is taller.

### Repair plans
- A gate in use has a plan if its latest chain locks someone out or doesn't hold it shut.
- A plan ends in one row from the post end to the gate end, of every known padlock and a new one for
  each party that has none. Unknown padlocks are cut off, and that takes no key. Nor does a new one.
- A padlock that isn't opened stays through the same two points. Links keep their numbers, and freed
  ones are used before any spare. A spare takes the lowest number that the record doesn't have.
- Of two plans that are otherwise as good, the one that opens the earliest padlock on which they
  differ is chosen.
- A plan's steps cut, then move, then add, and otherwise go in the record's order. Its result keeps
  that order too, with the new padlocks last.
- A key that's marked unavailable changes only the plan on that screen, until the person leaves it.
  Its party may still be asked for a new padlock.
- "Record as planned" opens the editor on the result that was showing, as begun from the record that
  the plan was made from. That counts as an unsaved record, even before it's changed.

### Visits
- A gate needs a visit if a party is locked out, the chain doesn't hold it shut, a report is
  unanswered, a padlock's owner isn't known, its chain has never been recorded, or its last record
  is 365 days old. The list is in that order, and then by milepost.
- A visit isn't booked for a day that has ended in every time zone. It ends when its gate no longer
  needs one, and is canceled if its agent is disabled or made a landowner.
- A gate's page tells everyone who sees it who is coming and by when, and whether its plan needs the
  landowner's key or new padlock.
- Each gate on a list of visits says what to bring for its plan, and an agent's list begins with the
  total. Each landowner is a party of their own in that, whatever their name, and so is the landowner
  of each gate that has no landowner's account.

### Putting a gate off
- Putting a gate off takes a reason of up to 200 characters, which isn't blank. A gate that locks
  someone out has its "Put off" button disabled, and says why.
- A gate that's put off leaves the list of visits and its count, and an empty list says if any gates
  are put off. Its page gives the day and the reason to everyone who sees the gate. The register and
  its landowner's card give it a "Put off" badge, and the register counts it under "Need a visit".
- A gate stops being put off when its day begins in UTC (rule 15), a supervisor brings it back, it
  locks a party out (rule 7), it no longer needs a visit, or it has new trouble. New trouble is a new
  report, or a record that doesn't hold it shut where the record before did or there was none. Being
  put off never resumes. A gate that comes back has its usual place in the list, with nobody booked,
  and may be put off again.
- "Put off" is refused if, since its form was opened, the gate's booking has changed or it has gained
  an open report or the condition "Not held shut". Trouble that has come and gone again doesn't count.
  The form shows what's new and keeps the day and the reason, and the next press goes through unless
  there's more. "Bring back" has to be pressed again too, if the day or the reason has changed.
