# Notes

## Open questions
**What does it mean to end at "none"?** The brief's rules can't leave anyone with no theory. An example is only asked if some survivors accept it and others reject it, so either answer leaves at least one. Ruling out the last would take a further question, which the rule about stopping forbids.

The app keeps the rules, and counts someone under "None" when they finish at no *single* theory: several still fit, and no example tells them apart. If "none" should mean "contradicts every theory", the owner has to allow a few checking questions after one theory is left. As it is, someone who answers the sample at random ends at a theory after two or three questions.

**How anonymous do participants have to be?** They're told that the researcher sees a number, and not their name. But the results are live, so an owner who knows when someone starts can tell their number, as can an admin who watches the People screen too. Whoever runs the server can read who gave each answer. The alternative is to show only totals, and only once a study has closed, on a server that the researcher doesn't run.

**Should a study be by invitation?** Anyone with an email address can join. Any of them can freeze an open study by starting it, or use a second address to be counted twice and see other questions. Setting `anyone_may_join` to false in share/joining.stet stops that, but an admin then has to invite each participant.

**What should disabling an account do to its studies and answers?** Today it does nothing. A disabled researcher's open studies go on taking answers, and nobody can close them or read the results. A disabled participant is still counted, and can't withdraw. The alternative is to close the studies and withdraw the answers.

## Rules that always hold
Who may see and do what:
- Only a researcher or an admin can create a study.
- Only a study's owner can change it, or see its theories, verdicts and results. That shuts out admins and other researchers too.
- Participants never see the theories' verdicts.
- Nobody takes part in their own study, since they know its verdicts.
- Nobody can answer or withdraw for someone else.
- Nothing that a study's owner is sent says who a participant is, even if the owner is an admin. So the list of accounts is in order of address, and doesn't show when anyone joined.
- Only an admin can see the list of accounts, or give out roles.

Studies:
- Once anyone starts a study, its theories, examples and verdicts never change.
- An open study has a verdict from every theory on every example, and at least one example that theories disagree on.
- Nobody starts or answers a study that isn't open.
- No two of a study's theories share an id or a name, and no two of its examples share an id, a label or their code.
- A participant's number never changes, and nobody else in that study has it.

Questioning:
- A theory survives only if it matches every answer that the person gave.
- The next example is the one that most evenly splits the surviving theories.
- Nobody is asked the same example twice in a study.
- Questioning stops when no example can separate the survivors, and not before.
- An answer can't be changed, and nobody takes a study twice.
- Everyone who has finished is counted once, at one theory or at none.

## Other rules
- If several examples split the survivors equally well, the one that was added first is asked.
- Participants aren't shown the theories' names, the examples' labels or where they ended, since those would give verdicts away.
- The owner sees participants by number, in the order that they started, and not by name.
- Every open study is listed for everyone who is signed in.
- An open study can be edited until someone starts, but an edit that would leave it unready is refused.
- A study's title and introduction can be edited at any time.
- A closed study can be reopened, and people go on from where they were. Until they finish, they count as in progress.
- A participant can withdraw at any time, even from a closed study. Their answers leave the results, they can't start again, and the study stays frozen.
- A study that anyone has started can't be deleted. To revise it, its owner makes a copy, which has no participants.
- Someone who stops being a researcher keeps their studies, but can't create or copy one.
- A study has up to 20 theories and 100 examples, and an example has up to 2,000 characters.
- Two names or labels count as the same if they differ only in case, or in spaces at either end. For code, case counts, but spaces at the end of a line don't, and a tab counts as four spaces.
- Changing an example's code keeps the verdicts on it.
- A dialog with unsaved typing asks before Escape or a click outside closes it. Cancel doesn't ask.
- An example's lines are numbered, and a long one wraps.
