# Notes

## Open questions about the spec
- **Whose consent does a swap need?** "Everyone's" is taken to mean everyone who moves. Suitemates who stay aren't asked.
- **How private can an approval be?** Only the coordinator can read one. Even its student can't, since staff hand out students' tokens and could use one to look. But the rule itself tells something: whoever knows who took an accessible suite before the cutoff knows that one of them is approved, and a pick or a swap that's refused for this reason shows that none of them is.
- **Where do students' tokens come from?** Staff issue them, so staff are trusted not to act as a student. A student can replace theirs with one that staff haven't seen.
- **Who sleeps in which bed?** The service gives each student a place in a suite, and its residents share out the rooms. Giving out the accessible room by name would show who is approved.
- **What happens the next spring?** One data folder holds one draw. The next draw starts with a new folder.

## Rules that must always hold
1. I'm never put in a group unless I agreed to it.
2. I never have two beds, and nobody is given mine.
3. A group takes a suite only once its turn has come, and only a vacant one that it fills exactly.
4. Until the cutoff, a suite with an accessible room goes only to a group with an approved member, whether by a pick or by a swap.
5. A swap moves all of us or none of us, and only once each of us has agreed to it.
6. Only the coordinator can give, withdraw or read an approval.
7. The lottery is drawn once, and my group's number never changes.
