# Notes

There are no open questions about the spec.

## Rules that always hold
### Who may do what
- **A visitor** is anyone who hasn't signed in, such as an islander. They see which weeks have a doctor coming and from which day, the island's name and the surgery's number. They change nothing.
- **A doctor** also sees how each week is marked, its note, who holds it and a stand-in's first day, but not how another doctor's weeks are paired. They reserve, pair and give back only their own weeks, and answer calls for cover. They see the cottage's notes while they hold any week that hasn't ended, however far off it is.
- **A manager** posts, marks and withdraws weeks, releases a doctor's week, marks a hard week as missed, makes and cancels calls for cover, books a stand-in, changes a first day, edits the practice's details, reads the history, and invites and disables people. They never take a week themselves, and only give one to a doctor by booking a stand-in.
- **Nobody joins** without a manager's invitation.
- **Visitors** never see a doctor's name or a call for cover, and can't tell which doctor holds a week. Mail that names a doctor only goes to someone who is a manager when it's sent.
- **Only managers** see other people's email addresses.

### The weeks
1. Two doctors never hold the same week, and reserving a week never takes it from someone else.
2. Every popular week that a doctor holds is paired with a hard week that the same doctor holds. The exceptions are a stand-in's, which uses no hard week, and one that had begun when the manager released its hard week, or marked it as missed.
3. One hard week never pays for two of a doctor's popular weeks, even if it's taken again.
4. A hard week supports no popular week if it's marked as missed, or if its first day is after Thursday.
5. No pair is made or changed so that its hard week begins more than 52 weeks after its popular week.
6. Giving back a hard week releases its popular week too, and the doctor is warned of that first.
7. Only a posted week can be held, and it can't be marked differently or withdrawn while it's held.
8. Nobody but a stand-in gets a week that has begun, and a doctor can't give one back. No week that has ended loses its doctor, except a hard week that a manager marks as missed in the eight weeks after it ends.
9. A doctor only becomes a stand-in at short notice, which is for this week or one of the next two, and only if a manager booked them or called for cover.
10. Only a manager changes a first day, and only to a day of that week that hasn't passed. The stand-in keeps the week.
11. Islanders are never told that a stand-in is here before their first day.
12. Nobody is sent an email about a change to the weeks after the one about a later change.

## Other rules
### Screens that are out of date
- A request is refused, and nothing changes, if what the person was shown for that decision has since changed. That covers a week's mark and note (only its mark, for a call), the note of a hard week that's reserved for a pair, whether the doctor has used the week up, a stand-in and their first day, and the warning for freeing a week or disabling a doctor.

### Posting
- A week runs from Monday to Sunday. Weeks and days begin at midnight in Scotland.
- Weeks can be posted from this one until three years ahead. The form starts with the first 26 weeks after this one that aren't posted. It suggests June to August as popular, and November to February as hard to fill.
- A week's note can change while it's held, and its doctor isn't told.

### Pairs
- The hard week may come any time before its popular week, and the two can be reserved in one step. A spare hard week never expires.
- A hard week that's too late for a popular week isn't offered for it, and doesn't unlock it. A doctor is told if their spare hard weeks are all too late, or if they've spent some and have none spare.
- A doctor can move a popular week to another hard week, until its present one begins. A pair that an earlier version saved more than 52 weeks apart stands until it's changed.
- A doctor can reserve, change a pair or answer a call 250 times in any seven days. Moving a pair to a week that they didn't hold counts twice. Giving back has no limit, and being booked or having a first day changed doesn't count.

### Freeing a week
- A manager can release any week that hasn't ended. Releasing a hard week, or marking it as missed, takes its popular week too unless that has begun. The manager is warned of the effect first, and that marking a week as missed can't be undone.
- Freeing a popular week keeps its hard week, which then unlocks another.
- A hard week counts as worked until it's marked as missed, so its doctor can spend it or move a pair to it meanwhile. After that it's no longer theirs.
- Disabling a doctor releases their weeks after this one, which lets them off any hard week that they owe. They keep the present week until a manager releases it, even as a stand-in who hasn't arrived, and islanders go on being told of them. The warning says all of that.

### Hard weeks that unlock nothing
- A popular week that stands when its hard week is taken away has used that hard week up, for that doctor alone. They can take it again, but it unlocks nothing for them and isn't offered for a pair. Whoever reserves or books it is told so first.
- A popular week that a manager cuts short uses nothing up, even if its hard week was released first.
- A stand-in's hard week unlocks a popular one if their present first day is Thursday or earlier. Whoever chooses the day is told so first, and the stand-in's email says when a new day stops or starts the unlocking.
- My weeks says why each such week of a doctor's unlocks nothing, and their calendar does until the week ends. If it's both used up and starts after Thursday, they only say that it's used up.

### Stand-ins
- A manager can call for cover, or book a stand-in, for a posted week at short notice that has no doctor. For a popular week they're first warned that it will need no hard week.
- Any doctor who has never held that week can answer a call, and the first gets it. So a doctor who has used a week up can't answer for it. Until the week begins, any doctor can also reserve it in the usual way.
- An open call is at the top of the calendar for managers, and for the doctors who can answer it.
- A week has one call at a time. It ends when the week gets a doctor, ends, is withdrawn or has its mark changed, or when a manager cancels it. A new note doesn't end it, and freeing the week doesn't reopen it.
- A manager can book any doctor who has joined and isn't disabled, even one who has held the week before.
- Whoever answers or books gives the first day, which is any day of that week that hasn't passed. A manager can change it until the week ends, even if the old day has passed. A week that was reserved in the usual way has none.
- A hard week that supports a popular one can't be changed to start after Thursday. The sheet says why, and advises only what would be accepted: releasing the popular week unless it has ended, or releasing the hard week and booking it again, after enabling its doctor if need be.
- The first day is on the week's sheet, in My weeks, in the history and in the emails, and the diary file starts on it. So other doctors can tell that a popular week is a stand-in's.
- My weeks names the doctors before and after each week, even across the gap before a stand-in arrives. It gives the next doctor's first day, unless that's the Monday.

### What islanders see
- The public page has no free text but the island's name, since a notice could name a doctor. A week that isn't posted shows there as having no doctor.
- Before a stand-in's first day, it says that there's no doctor now, and when one arrives. "There's cover until" stops at such a gap.

### What managers see
- Their calendar also shows the held hard weeks that ended in the last eight weeks, and who held each. Those aren't counted in its figures, and nor is a week that isn't posted.
- The present week counts as open until it has a doctor or ends, in "Next to fill", the counts and "Only open weeks". Its tile says "No doctor".
- The history shows the latest 1,000 entries. It has each answer, booking and change of first day, but not the calls, and doesn't say which manager acted.
- People may share a name, and change their own. So a doctor's email address follows their name in a manager's mail, in the history, on a held week's sheet, and in the warnings for booking a week, releasing it or marking it as missed.

### Mail
- Managers are emailed when a doctor gives a week back or answers a call. A doctor is emailed when they're booked or given another first day, and when a week of theirs is released or marked as missed.
- The doctor's email and the history name a popular week that was released with its hard week, but not one that stands. For a change of first day, they give the old day and the new one.
- When a call is made, each doctor who can then answer it gets one email, with the dates and no names. One who joins or is enabled later sees the call, but isn't emailed.
- A call's email that's still unsent is dropped once that call has ended, even if the week has a new one, or once its doctor has been disabled or made a manager.
- An email about a week is tried at least hourly until the relay takes it. Meanwhile it delays that person's later ones, and nobody else's. Invitations and password links don't wait for it.
- Each email about a week gives the date and time of its change in Scotland, to the second, and is dated then.

### Accounts
- Managers can demote or disable each other, but not themselves. A doctor with weeks to come can't be made a manager.
- An invitation still works after the manager who sent it is disabled, unless it's withdrawn under People.
