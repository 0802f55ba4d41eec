# Notes

## Open questions
None.

## Rules that always hold
Who may see and do what:
- Only a researcher or an admin can create, copy or accept a study.
- Only a study's owner can change it, or see its theories, verdicts, number of checking questions and results. That shuts out participants, admins, other researchers, former owners and anyone who has only been offered it. The only changes that others make are by disabling and handing over, as below.
- Nobody takes part in a study that they own or have owned, since they know its verdicts. Nobody who has started a study comes to own it, even after withdrawing. A copy is a study of its own, so neither rule carries over to one.
- Nothing marks a question as a check to a participant, and once their checks begin, nothing that they're sent depends on whether they agree with them.
- Nobody can answer or withdraw for someone else.
- Nothing that a study's owner is sent says who a participant is, even if the owner is an admin. So the list of accounts is in order of address, and doesn't show when anyone joined. And someone who has started a study can be offered it like anyone else, and it's their Accept that's refused.
- What someone's list of studies shows, and whether it loads, doesn't depend on studies that aren't in it, however many there are.
- Only an admin can see the list of accounts, give out roles, or set someone else's name.

Studies:
- **Handing over.** A study always has exactly one owner. It changes hands only when the person that its owner has offered it to accepts, and that person may decline instead. It keeps its link, status, design, answers, participant numbers and counts.
- **Disabling.** Disabling an account closes every open study that it owns, in the same step, and enabling it reopens none. Neither changes anything else about any study, design, answer or count. So a disabled participant is still counted, and an admin can't learn their number by watching it drop out.
- **Repeats.** No two of a study's theories share an id or a name, and no two of its examples share an id, a label or their code.
  - Names and labels are the same if they differ only in case, or in spaces at either end.
  - In code, case counts. Line endings, how an accent was typed, and spaces at either end of the code or at the end of a line don't. A tab counts as four spaces, every Unicode space separator counts as an ordinary space, and U+200B, U+2060 and U+FEFF are ignored. Code is saved as it was entered.
  - A study that an earlier release saved with two examples that now count as the same keeps both and still works, and so do its copies. An edit to either is refused, even to its label, unless it makes their code differ. Either can be removed, and the rest of the design can be edited.
- Once anyone starts a study, it can't be deleted, and its theories, examples, verdicts and number of checking questions never change, even if they withdraw.
- An open study has a verdict from every theory on every example, and at least one example that theories disagree on. An edit that would leave it otherwise is refused.
- Nobody starts or answers a study that isn't open.
- Participants are numbered in the order that they start. A number never changes, and nobody else in that study has it.

Questioning:
- A theory survives only if it matches every answer that the person gave, checks included.
- While some example separates the surviving theories, the next is the one that most evenly splits them.
- When no example separates the survivors, those are the theories that the person is checked against. They're then asked the study's number of checks, or as many as there are examples left, even after disagreeing with one. Questioning stops then, and not before.
- Each check is the unasked example on which the most of the study's theories disagree with those being checked, even if none does.
- Nobody is asked the same example twice in a study, changes an answer, or takes a study twice.
- Everyone who has finished is counted once: at a theory if it's the only survivor, as tied if there are several, or at None if no theory matches every answer that they gave. Nobody whom a theory fits is at None.

## Other rules
Designing:
- A study has up to 20 theories and 100 examples, and an example has up to 2,000 characters.
- "Checking questions" is a whole number from 0 to 10. It's 0 in the sample, and in any study that was saved without one.
- Changing an example's code keeps the verdicts on it. Removing an example removes them.
- A study's title and introduction can be edited at any time.
- A copy has the original's design, and no participants or offer. Its title ends in " (copy)" if that fits in 100 characters, and is otherwise the same.
- Once a study is ready, the Design tab gives the fewest and the most questions that anyone can be asked, checks included. It warns that anyone who fits theories that no example separates ends tied.
- Wherever a verdict is in view on the Design tab, so is its theory's name, also once the study is frozen. The verdicts come last on that tab, and scroll under the names and beside the examples, each level with its example's label. On a narrow screen the name is beside each verdict.

Taking part:
- Every open study is listed under "Take part" for everyone who is signed in, apart from its owner and former owners. So is a closed one, for those who have started it. The newest comes first.
- The owner can't edit away what participants are told about anonymity before they start. A start is refused if the title or introduction has changed since the person read it.
- Participants aren't shown the theories' names, the examples' labels or where they ended, since those would give verdicts away.
- If several examples split the survivors equally well, or would be equally good checks, the one that was added first is asked.
- A check continues the numbering of questions, and takes a reason.
- A closed study can be reopened, and people go on from where they were. One that nobody has started is shown as a Draft. People count as in progress until their last check is answered.
- A participant can withdraw at any time, even from a closed study. Their answers leave the results.

The Results and Answers tabs:
- After the theories' bars comes Tied, shown only if someone is tied, and then None, always shown. Percentages are of those who have finished, and each tie is listed below with its count.
- In the list of participants, a tie reads "Tied (Strict or Nominal)", with the names in the design's order, and None reads "None (checked against Strict or Nominal)". In a study with checks, the Checks column gives how many a finished person agreed with, as in "1 of 2", or "0 of 0" if no example was left.
- Everywhere on the Results tab, and only there, a theory's name is in straight double quotes if one of its words is None, Tied or "or", in any case. Any white space separates words, including a no-break space, and punctuation doesn't.
- The Results tab says that ending at a theory doesn't mean agreeing with its other verdicts. In a study with checks, it says that one disagreement is enough for None. In one without, it says why None is 0, and mentions the setting.
- "How the theories held up", in a study with checks, counts only people who finished and had at least one check. For each theory or tie that they were checked against, it gives how many were checked and how many agreed with every check. Under that is each example in the order asked, with the expected verdict and how many disagreed. Those with the most people checked come first, and equals go in the design's order of their first theory.
- In a study with checks, the Answers tab marks each check "Agrees" or "Disagrees", even if that person is still in progress, and can be filtered to either.

Offers and roles:
- A study is offered to one person at a time, whether it's a draft, open or closed, and no mail is sent. The owner's own address is refused. So is any that isn't an enabled researcher's or admin's, with "No researcher has that address." Case and spaces at either end don't count, and an invited researcher needn't have signed in yet.
- An offer stands until it's accepted, declined or taken back, or the study is deleted, even if either person is disabled or demoted or the invitation is withdrawn. It doesn't pass to a later account with that address.
- While an offer stands, each of the study's tabs gives the address, with "Take back", and the menu has no "Hand over". The owner isn't told why one was declined, or that an Accept was refused.
- Offers are at the top of the recipient's Studies screen, the newest study first. Each shows only the study's title and its owner's name, with Accept and Decline. Copies of an accepted study stay with whoever made them.
- Someone who stops being a researcher keeps their studies, and any that are open stay open. They can still run and offer theirs, and decline an offer.
- The People screen says that disabling closes a person's studies.

Any screen:
- A dialog with unsaved typing asks before Escape or a click outside closes it. Cancel doesn't ask.
- A name that's too long for the top bar is cut short there.
- An example's lines are numbered, and a long one wraps.
