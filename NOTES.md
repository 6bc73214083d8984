# Notes

## Open questions
- **Should a doctor be able to answer a call for a hard week that they've used up?** The owner asks that whoever "reserves, answers or books" such a week be told first that it unlocks nothing. But a doctor who has held a week can't answer a call for it, and anyone who has used one up has held it. So today they're refused, and can only reserve it or be booked.

## Rules that always hold
### Who may do what
- **A visitor** is anyone who hasn't signed in, such as an islander. They see which weeks have a doctor coming and from which day, the island's name and the surgery's number. They change nothing.
- **A doctor** also sees how each week is marked, its note and who holds it. They reserve, pair and give back their own weeks, and nobody else's, and answer calls for cover. Doctors see each other's names. They see the cottage's notes while they hold any week that hasn't ended, however far off it is.
- **A manager** posts, marks and withdraws weeks, releases a doctor's week, marks a hard week as missed, calls for cover, cancels a call, books a stand-in, changes a stand-in's first day, edits the practice's details, reads the history of the weeks, invites people and disables them. They never take a week themselves, and only give one to a doctor by booking a stand-in.
- **Nobody joins** without a manager's invitation.

### The weeks
1. Two doctors never hold the same week, and reserving a week never takes it from someone else.
2. Every popular week that a doctor holds is paired with a hard week that the same doctor holds. The exceptions are a stand-in's, which uses no hard week, and one that had begun when the manager released its hard week, or marked it as missed.
3. One hard week never pays for two of a doctor's popular weeks, even if it's taken again.
4. Giving back a hard week releases its popular week too, and the doctor is warned of that first.
5. Only a posted week can be held, and it can't be marked differently or withdrawn while it's held.
6. Nobody but a stand-in gets a week that has begun, and a doctor can't give one back. No week that has ended loses its doctor, except a hard week that a manager marks as missed in the eight weeks after it ends.
7. Visitors never see a doctor's name, and can't tell which doctor holds a week. Mail that names a doctor only goes to someone who is a manager when it's sent.
8. No pair is made or changed so that its hard week begins more than 52 weeks after its popular week.
9. A hard week that's marked as missed unlocks nothing.
10. Only managers see other people's email addresses.
11. A doctor only becomes a stand-in at short notice, which is for this week or one of the next two, and only if a manager booked them or called for cover.
12. A hard week whose first day is after Thursday never supports a popular week.
13. Islanders are never told that a stand-in is here before their first day, or who it is. They never see a call for cover.
14. Only a manager changes a first day, and only to a day of that week that hasn't passed.
15. The stand-in keeps the week whose first day is changed.
16. Nobody is sent an email about a change to the weeks after the one about a later change.

## Other rules
- The public page has no free text but the island's name, since a notice could name a doctor. A week that isn't posted shows there as having no doctor.
- Another doctor sees who holds a week, but not how it's paired.
- People may share a name, and change their own. So a manager gets the doctor's email address, in brackets after the name, in the mail about a week that's given back, in the history, on a held week's sheet, and in the warnings for releasing it or marking it as missed.
- The history shows the latest 1,000 entries, and doesn't say which manager released a week.
- A doctor can reserve, change a pair or answer a call 250 times in any seven days. Moving a pair to a week that they didn't hold counts twice. Giving back has no limit, and being booked or having a first day changed doesn't count.
- A week runs from Monday to Sunday, and begins at midnight in Scotland.
- Weeks can be posted from this one until three years ahead, and the form starts at next Monday. June to August is suggested as popular, and November to February as hard to fill.
- A week's note can change while it's held, and its doctor isn't told. A doctor who would reserve a week from a screen with an old note is asked to look again, and nothing changes. That includes a hard week that's reserved in making or changing a pair.
- The hard week may come any time before its popular week, and the two can be reserved in one step.
- A hard week that's too late for a popular week isn't offered for it, and doesn't unlock it. A doctor whose spare hard weeks are all too late for it is told so.
- A pair that was saved more than 52 weeks apart stands, and can only be changed to a week within the limit.
- A manager can release any week that hasn't ended, with the same effect on its pair as giving it back.
- A popular week that stands when its hard week is released, or its doctor is disabled, has used that hard week up for that doctor. They can take it again, but it unlocks nothing for them and isn't offered for a pair. It works as usual for any other doctor. A release from before this rule used nothing up.
- Whoever reserves or books a week that its doctor has used up is told so first, and is refused if their screen was out of date about that.
- A popular week that a manager cuts short doesn't use up its hard week, since that's for a doctor who couldn't work it. That's so even if the hard week was released first.
- A doctor who is disabled keeps the present week until a manager releases it, and islanders are told of them as before. That includes a stand-in whose first day hasn't come. The warning for disabling them names that week and says so. If the warning is out of date, nothing changes.
- A hard week counts as worked until it's marked as missed, so its doctor can spend it or move a pair to it meanwhile.
- A manager's calendar shows the held hard weeks that ended in the last eight weeks, and who held each. They aren't counted in its figures.
- For a manager, the present week counts as open until it has a doctor or ends, in "Next to fill", the counts and "Only open weeks". Its tile says "No doctor". A week that isn't posted isn't counted, even the present one.
- Marking a week as missed takes it from its doctor, with the same effect on its pair as a release. The manager is first warned of that, and that it can't be undone. If the warning is out of date, nothing changes.
- The doctor's email and the history say that the week was missed, and name a popular week that was released with it. As for a release, they don't name one that stands.
- A doctor can move a popular week to another hard week, until its present one begins.
- Giving back a popular week keeps its hard week, which then unlocks another.
- A spare hard week never expires.
- My weeks says of each hard week that a doctor holds or has worked, if it unlocks nothing, that it doesn't and why. One that's marked as missed is no longer theirs, and isn't shown.
- A doctor who has spent hard weeks and has none spare is told that theirs are in use.
- Managers get an email when a doctor gives a week back, and a doctor gets one when a manager releases theirs. If the relay is down or refuses one, it's tried at least hourly until it's taken.
- An email about a week that's held up delays that person's later ones, and nobody else's. Invitations and password links don't wait for it.
- Each email about a week gives the date and time of its change in Scotland, to the second, and is dated then.
- Disabling a doctor releases their weeks after this one. That's so that islanders don't expect them. It also lets them off any hard week that they owe, as the manager is warned. A doctor with weeks to come can't be made a manager.
- Managers can demote or disable each other, but not themselves.
- An invitation still works after the manager who sent it is disabled, unless it's withdrawn under People.

### Stand-ins
- A manager can call for cover, or book a stand-in, for a posted week at short notice that has no doctor. For a popular week they're first warned that it will need no hard week, so a call from a screen with an old mark is refused.
- Any doctor who has never held that week can answer a call, and the first gets it. Until the week begins, any doctor can still reserve it in the usual way.
- An open call is at the top of the calendar for managers, and for the doctors who can answer it. Each of those doctors gets one email, with the dates and no names, unless they're disabled or haven't joined. One who joins or is enabled during the call sees it, but isn't emailed.
- A week has one call at a time. It ends when the week gets a doctor, ends, is withdrawn or has its mark changed, or when a manager cancels it. A new note doesn't end it, and freeing the week doesn't reopen it.
- A call's email that's still unsent is dropped once that call has ended, even if the week has a new one, or once its doctor has been disabled or made a manager.
- A manager can book any doctor who has joined and isn't disabled, even one who has held the week before. That doctor is emailed. Managers are emailed who answered a call, with their address.
- An answer or a booking from a screen with an old mark or note is refused. The history has each answer and booking, but not the calls.
- Whoever answers or books gives the first day, which is any day of that week that hasn't passed in Scotland. For a hard week, they're first told that a day after Thursday unlocks nothing.
- A manager can change a first day from the week's sheet until the week ends, even if the old day has passed. The new one is any other day of that week that hasn't passed in Scotland, and is then the first day everywhere. A week that was reserved in the usual way has none to change.
- The stand-in gets one email with the old day and the new one, and the history gets an entry with both. A change from a screen with an old first day, or another doctor, is refused.
- A spare hard week stops unlocking a popular one when its first day is changed to after Thursday. Unless it's used up, it unlocks one when that's changed to Thursday or earlier. The stand-in's email says when either happens.
- A hard week that supports a popular one can't be changed to start after Thursday. The sheet says why, and advises only what would be accepted: releasing the popular week unless it has ended, or releasing the hard week and booking it again, after enabling its doctor if need be.
- The first day is on the week's sheet, in My weeks, in the history and in the email about the answer or the booking, and the diary file starts on it. Other doctors see it too, and so can tell that a popular week is a stand-in's.
- Before a stand-in's first day, islanders are told that there's no doctor now, and when one arrives. "There's cover until" stops at such a gap, but My weeks still names the doctors on either side of it. It gives the next doctor's first day too, unless that's the Monday.
- In other ways a stand-in's week is like any other that's held.
