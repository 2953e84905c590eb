# Notes

## Rules that must always hold
1. A party gets through exactly when taking off its own padlocks leaves the chain's two ends
   unconnected.
2. A landowner sees only their own gates. Anyone else's looks like a gate that doesn't exist.
3. An agent's record of a chain is refused if someone has saved a newer one than they began from.
4. A record is never changed or removed, and it names the person who saved it.
5. Only land agents and supervisors register gates, change them and record chains.
6. Only a supervisor keeps the list of companies, books visits and retires gates.
7. A gate in use that locks a party out is always on the supervisor's list of visits. So it can't be
   put off, and one that's put off comes back if it locks a party out.
8. Only a gate's landowner or the staff can report trouble with it, and only in their own name.
9. A company that's a party to a recorded gate stays one until a supervisor takes it off.
10. No invitation changes anyone's role, and only a supervisor enables anyone.
11. Following a plan's steps gives the chain that it draws, which holds the gate shut and lets every
    party through.
12. A plan never moves a padlock whose key it doesn't ask for, and never loses a known padlock.
13. No row like a plan's can be made with fewer of the available keys.
14. Only a supervisor puts a gate off or presses "Bring back".
15. From its day on, a gate that was put off and still needs a visit is on the list again, without
    anyone doing anything.
16. Putting a gate off changes none of its records, reports or parties.
17. Putting a gate off never hides an open report, or that it isn't held shut, unless the supervisor
    was shown that first.
18. Nobody can retire a gate while it has an open report.
19. The history says "Checked, with no change" exactly when the same padlocks join the same points as
    in the record before.

| | Landowner | Land agent | Supervisor |
|-|-|-|-|
| See a gate, its plan, its history and its reports | Their own | All | All |
| Report trouble | Their own | All | All |
| Register a gate, record a chain, answer a report | | Yes | Yes |
| Mark keys as unavailable, record as planned | | Yes | Yes |
| See the list of visits | | Those booked for them | All |
| Take a company off a gate | | Before its first record | Yes |
| Book visits, retire gates, edit companies | | | Yes |
| Put a gate off, bring it back | | | Yes |
| Invite and disable people | | Landowners | Anyone else |
| Give roles, rename people, enable people | | | Yes |

## Other rules
- Nobody joins without an invitation. An invitation can't be withdrawn while its person has gates.
  If they've been disabled, only a supervisor withdraws it, since they could then be invited again.
- Inviting someone again before they've accepted replaces their link and their name. An agent who
  gives a different name is refused, since that would rename them.
- An invitation whose role differs from the person's is refused, and says which role they have. A
  link that they've already been sent still works.
- A gate's parties are its landowner and the companies listed for it. Companies have no accounts.
- A company with a padlock in a gate's latest record counts as listed, and stays listed when a later
  record has none. A padlock in an older record, or one that's only tried in the editor, lists
  nobody.
- Nobody takes a company off a gate while it has a padlock in the latest record. An edit that's
  refused changes nothing. A box that its editor can't untick is ticked and fixed, with the reason.
- A gate can be registered before its landowner has an account.
- When a gate changes hands, its history and reports go to the new landowner, and the last one no
  longer sees any of it. The landowner's padlock goes with the gate too.
- In the history, a record that was saved under another landowner calls that party "Earlier
  landowner". One that was saved when the gate had no landowner's account, or before records kept
  their landowner, names the present one. So does the gate's own page.
- The order of a record's padlocks, or of a padlock's two ends, is no change. A different owner,
  marking, link number or count of padlocks is one. A new landowner isn't, since the padlock goes with
  the gate.
- A record's badges call the landowner what that record does. So one that ends a lockout which came
  with the gate says that it let the new landowner back in.
- A chain has up to 20 padlocks. One may hang on a single link, where it joins nothing. One whose
  owner isn't known is opened by no party.
- A padlock that's hooked through another's shackle is recorded as if a link lay between them.
- Every party gets through a chain that doesn't hold its gate shut, even one with no padlock.
- A chain is saved as the agent found it, even if it locks someone out.
- A gate in use has a plan if its latest chain locks someone out or doesn't hold it shut. If the row
  would need more than 20 padlocks, the gate's page says that in its place.
- A plan ends in one row from the post end to the gate end, of every known padlock and a new one for
  each party that has none. Unknown padlocks are cut off, and that takes no key. Nor does a new one.
- A padlock that isn't opened stays through the same two points. Links keep their numbers, and freed
  ones are used before any spare. A spare takes the lowest number that the record doesn't have.
- The plan is the one with the fewest parties' keys, then without the landowner's, then with the
  fewest padlocks opened, and then the one that opens the earliest padlock on which they differ.
- A plan's steps cut, then move, then add, and otherwise go in the record's order. Its result keeps
  that order too, with the new padlocks last.
- A key that's marked unavailable changes only the plan on that screen, until the person leaves it.
  Its party may still be asked for a new padlock. Visits and their notices ignore the marks.
- "Record as planned" opens the editor on the result that was showing, as begun from the record that
  the plan was made from. That counts as an unsaved record, even before it's changed.
- On a phone, a chain that's more than three padlocks long scrolls sideways. So does one on any screen
  that would be too small to read and has no zoom buttons. Those buttons are below the picture.
- A drawing gives each owner's whole name, and no name runs over another, a marking, a padlock or the
  picture's edge. If the names all have 18 characters or fewer and keep clear on one line, each name and
  marking has one. Otherwise they're all wrapped, at spaces where they can be, and the drawing is taller.
- A gate's page says how many of its padlocks have no known owner.
- An agent whose record is refused is shown the newer one. They can then start from it, or say that
  theirs is how the chain hangs now and save that after it. The two are never merged, and Undo takes
  either choice back.
- An agent is asked before they leave a record unsaved, unless they press Cancel.
- The register's filter and search find a gate by any of its conditions.
- A gate needs a visit if a party is locked out, the chain doesn't hold it shut, a report is
  unanswered, a padlock's owner isn't known, its chain has never been recorded, or its last record
  is 365 days old. The list is in that order, and then by milepost.
- A visit is booked only to a gate on the list, and not for a day that has ended in every time zone.
  The gate's landowner sees who is coming, and by when.
- The notice of a visit says if its plan needs the landowner's key or new padlock. Staff see that too.
- Each gate on a list of visits says what to bring for its plan, and an agent's list begins with the
  total. A supervisor's has no total. Each landowner is a party of their own in it, whatever their
  name, and so is the landowner of each gate that has no landowner's account.
- A booked visit ends when its gate no longer needs one. It's also canceled if its agent is disabled
  or made a landowner, and the gate then stays on the list.
- A gate on the list that locks nobody out can be put off until a day that's after today and at most
  180 days ahead, by UTC. That takes a reason of up to 200 characters, which isn't blank.
  A gate that locks someone out has its "Put off" button disabled, and says why.
- A gate that's put off leaves the list of visits and its count, and its booking is canceled. Its page
  gives the day and the reason to everyone who sees the gate, even a new landowner.
- The register gives it a "Put off" badge, which its filter and search find, and so does its
  landowner's card. The register's "Need a visit" still counts it, and an empty list of visits says
  if any gates are put off.
- It stops being put off when its day begins in UTC, a supervisor brings it back, anyone reports new
  trouble, it locks a party out, or it no longer needs a visit. That never resumes. It then has its
  usual place in the list, with nobody booked, and may be put off again.
- It also stops being put off when a record doesn't hold it shut, and the record before did or there
  was none. One that already stood open stays put off while it stays open.
- If someone has changed a gate's booking since it was shown, "Put off" says so and has to be pressed
  again. So does "Bring back", if the day or the reason has changed.
- "Put off" is refused, and changes nothing, if the gate has an open report or the condition "Not held
  shut" that the list didn't show when the form was opened. Trouble that has come and gone again
  doesn't count. The form shows what's new, and keeps the day and the reason. The next press goes
  through unless there's more that's new, even if the booking had changed too.
- A report stays open until one of the staff answers it. A gate has at most 10 open reports.
- No two companies have the same name, whatever its case, spacing or invisible characters.
- A retired gate keeps its history, needs no visits and takes no records or reports. Gates and
  companies are never deleted.
- A gate that an earlier release retired with a report open stays retired. The report can be answered
  on its page, and the gate can be put back in use either way.
