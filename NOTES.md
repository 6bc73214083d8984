# Notes

## Open questions
- **May a doctor use a hard week that they missed, before the manager has marked it?** They can, since it counts as worked until then. If they spend it on a popular week that begins first, or move to it one that they've already worked and give back the hard week that they owed, marking it leaves that popular week standing with no hard week. The manager is warned of that. The alternative is to have the doctor owe another.

## Rules that always hold
### Who may do what
- **A visitor** is anyone who hasn't signed in, such as an islander. They see which weeks have a doctor coming, the island's name and the surgery's number. They change nothing.
- **A doctor** also sees how each week is marked, its note and who holds it. They reserve, pair and give back their own weeks, and nobody else's. Doctors see each other's names. They see the cottage's notes while they hold any week that hasn't ended, however far off it is.
- **A manager** posts, marks and withdraws weeks, releases a doctor's week, marks a hard week as missed, edits the practice's details, reads the history of the weeks, invites people and disables them. They don't reserve weeks, for themselves or for a doctor.
- **Nobody joins** without a manager's invitation.

### The weeks
1. Two doctors never hold the same week, and reserving a week never takes it from someone else.
2. Every popular week that a doctor holds is paired with a hard week that the same doctor holds. The one exception is a popular week that had begun when the manager released its hard week, or marked it as missed.
3. Each hard week supports only one popular week at a time.
4. Giving back a hard week releases its popular week too, and the doctor is warned of that first.
5. Only a posted week can be held, and it can't be marked differently or withdrawn while it's held.
6. Nobody reserves a week that has begun, and a doctor can't give one back. No week that has ended loses its doctor, except a hard week that a manager marks as missed in the eight weeks after it ends.
7. Visitors never see a doctor's name, and can't tell which doctor holds a week. Mail that names a doctor only goes to someone who is a manager when it's sent.
8. No pair is made or changed so that its hard week begins more than 52 weeks after its popular week.
9. A hard week that's marked as missed unlocks nothing.
10. Only managers see other people's email addresses.

## Other rules
- The public page has no free text but the island's name, since a notice could name a doctor. A week that isn't posted shows there as having no doctor.
- Another doctor sees who holds a week, but not how it's paired.
- People may share a name, and change their own. So a manager gets the doctor's email address, in brackets after the name, in the mail about a week that's given back, in the history, on a held week's sheet, and in the warnings for releasing it or marking it as missed.
- The history shows the latest 1,000 entries, and doesn't say which manager released a week.
- A doctor can reserve or change a pair 250 times in any seven days. Moving a pair to a week that they didn't hold counts as both. Giving back has no limit.
- A week runs from Monday to Sunday, and begins at midnight in Scotland.
- Weeks can be posted from next Monday until three years ahead. June to August is suggested as popular, and November to February as hard to fill.
- A week's note can change while it's held, and its doctor isn't told. A doctor who would reserve a week from a screen with an old note is asked to look again, and nothing changes. That includes a hard week that's reserved in making or changing a pair.
- The hard week may come any time before its popular week, and the two can be reserved in one step.
- A hard week that's too late for a popular week isn't offered for it, and doesn't unlock it. A doctor whose spare hard weeks are all too late for it is told so.
- A pair that was saved more than 52 weeks apart stands, and can only be changed to a week within the limit.
- A manager can release any week that hasn't ended, with the same effect on its pair as giving it back.
- A popular week that a manager cuts short doesn't use up its hard week, since that's for a doctor who couldn't work it.
- Nobody can be given a week that has begun, even as a stand-in. A doctor who is disabled keeps the present week, and shows as here, until a manager releases it.
- A manager's calendar shows the held hard weeks that ended in the last eight weeks, and who held each. They aren't counted in its figures.
- Marking a week as missed takes it from its doctor, with the same effect on its pair as a release. The manager is first warned of that, and that it can't be undone. If the warning is out of date, nothing changes.
- The doctor's email and the history say that the week was missed, and name a popular week that was released with it. As for a release, they don't name one that stands.
- A doctor can move a popular week to another hard week, until its present one begins.
- Giving back a popular week keeps its hard week, which then unlocks another.
- A spare hard week never expires.
- Managers get an email when a doctor gives a week back, and a doctor gets one when a manager releases theirs. If the relay is down or refuses one, it's tried at least hourly until it's taken.
- Disabling a doctor releases their weeks after this one. That's so that islanders don't expect them. It also lets them off any hard week that they owe, as the manager is warned. A doctor with weeks to come can't be made a manager.
- Managers can demote or disable each other, but not themselves.
- An invitation still works after the manager who sent it is disabled, unless it's withdrawn under People.
