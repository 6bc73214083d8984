# Notes

## Open questions
The brief is silent on these. Each says what the app does today.

- **What if the popular week comes first, and the doctor then gives back the hard one?** A week that has begun can't be released, so they'd get it for nothing. The app refuses. They may pair it with another hard week, or the manager may excuse them. Nothing limits how often they move it to a later one, though the manager is told each time that a week is given back.
- **Does a hard week's right expire?** It doesn't. A hard week that has been worked, and supports nothing, still unlocks one popular week in any later year.
- **Is a doctor a "visitor to the page"?** No. Doctors see each other's names, since they hand over the post and the cottage to each other. Visitors are those who haven't signed in.
- **Who vouches for a doctor?** The manager, by inviting them. Nobody can join by themselves.

## Rules that always hold
### Who may do what
- **A visitor,** such as an islander, sees which weeks have a doctor coming, the island's name and the surgery's number. They change nothing.
- **A doctor** also sees how each week is marked, its note and who holds it. They reserve, pair and give back their own weeks, and nobody else's. They see the cottage's notes while they hold a week that hasn't ended.
- **A manager** posts, marks and withdraws weeks, releases a doctor's week, edits the practice's details, reads the history of the weeks, invites people and disables them. They don't reserve weeks, for themselves or for a doctor.

### The weeks
1. Two doctors never hold the same week, and reserving a week never takes it from someone else.
2. Every popular week that a doctor holds is paired with a hard week that the same doctor holds. The one exception is a popular week that had begun when the manager released its hard week.
3. Each hard week supports only one popular week.
4. Giving back a hard week releases its popular week too, and the doctor is warned of that first.
5. Only a posted week can be held, and it can't be marked differently or withdrawn while it's held.
6. Nobody reserves a week that has begun, and a doctor can't give one back. Nobody is taken off a week that has ended.
7. Visitors never see a doctor's name, and can't tell which doctor holds a week.

## Other rules
- The public page has no free text but the island's name, since a notice could name a doctor. A week that isn't posted shows there as having no doctor.
- Another doctor sees who holds a week, but not how it's paired.
- The history shows the latest 1,000 entries.
- A week runs from Monday to Sunday, and begins at midnight in Scotland.
- Weeks can be posted from next Monday until three years ahead. June to August is suggested as popular, and November to February as hard to fill.
- The hard week may come before or after its popular week, and the two can be reserved in one step.
- A manager can release any week that hasn't ended, with the same effect on its pair as giving it back.
- A doctor can move a popular week to another hard week, until its present one begins.
- Giving back a popular week keeps its hard week, which then unlocks another.
- Managers get an email when a doctor gives a week back, and a doctor gets one when a manager releases theirs.
- Disabling a doctor releases their weeks after this one. That's so that islanders don't expect them. A doctor with weeks to come can't be made a manager.
- Managers can demote or disable each other, but not themselves.
