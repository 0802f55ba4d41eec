# Notes

## Open questions
None.

## Rules that always hold
Who may see and do what:
- Only a researcher or an admin can create a study.
- Only a study's owner can change it, or see its theories, verdicts, number of checking questions and results. That shuts out admins, other researchers, former owners and anyone who has only been offered it. There are two exceptions: an admin who disables an account thereby closes its open studies, and the person who is offered a study can accept or decline it.
- Participants never see the theories' verdicts.
- Once someone's checks begin, nothing that they're sent depends on whether they agree with them. Nothing marks a question as a check to them.
- Nobody takes part in a study that they own or have owned, since they know its verdicts. Nobody who has started a study comes to own it, even after withdrawing. A copy is a study of its own, so neither rule carries over to one.
- Nobody can answer or withdraw for someone else.
- Nothing that a study's owner is sent says who a participant is, even if the owner is an admin. So the list of accounts is in order of address, and doesn't show when anyone joined, and offering a study to a participant looks like offering it to anyone else.
- Whether someone's list of studies loads, and what it shows, doesn't depend on other people's drafts that aren't offered to them. No study that isn't in their list keeps it from loading, and nothing limits how many studies a researcher has.
- Only an admin can see the list of accounts, or give out roles.

Disabling an account:
- It closes every open study that the account owns, in the same step. Nobody starts or answers those until their owner reopens them.
- Disabling or enabling an account changes no design, answer or count, and nothing else about any study. So a disabled participant is still counted, and an admin can't learn their number by watching it drop out.

Handing over:
- A study always has exactly one owner. It changes hands only when the person that its owner has offered it to accepts, and they have to be a researcher or an admin then.
- Handing over changes no verdict, answer, participant number or count.

Studies:
- Once anyone starts a study, its theories, examples, verdicts and number of checking questions never change.
- An open study has a verdict from every theory on every example, and at least one example that theories disagree on.
- Nobody starts or answers a study that isn't open.
- No two of a study's theories share an id or a name, and no two of its examples share an id, a label or their code.
- No example can be added or edited to have the same code as another in its study, as code is compared below. A study that was saved with two such examples keeps both and still works, and so do its copies.
- A participant's number never changes, and nobody else in that study has it.

Questioning:
- A theory survives only if it matches every answer that the person gave, checks included.
- While some example separates the surviving theories, the next is the one that most evenly splits them.
- Nobody is asked the same example twice in a study.
- When no example separates the survivors, those are the theories that the person is checked against. They're then asked the study's number of checks, or as many as there are examples left, even after disagreeing with one. Questioning stops then, and not before.
- Each check is the unasked example on which the most of the study's theories disagree with those being checked, even if none does.
- An answer can't be changed, and nobody takes a study twice.
- Everyone who has finished is counted once: at a theory if it's the only survivor, as tied if there are several, or at None if no theory matches every answer that they gave. Nobody whom a theory fits is at None.

## Other rules
- If several examples split the survivors equally well, or would be equally good checks, the one that was added first is asked.
- "Checking questions", on the Design tab, is a whole number from 0 to 10. It's 0 in a new study, the sample and any study that was saved without one, and a copy keeps it.
- Once a study is ready, the Design tab gives the fewest and the most questions that anyone can be asked, checks included.
- A check looks like any other question, continues the numbering, and takes a reason. A person is in progress until their last check is answered.
- Participants aren't shown the theories' names, the examples' labels or where they ended, since those would give verdicts away.
- The owner sees participants by number, in the order that they started, and not by name.
- Results are live. So before they start, participants are told that they're shown by number, that the researcher could work out which answers are theirs from when they took part, and that whoever runs the server can see who gave each answer. The owner can't edit this away.
- After the theories' bars comes Tied, shown only if someone is tied, and then None, always shown. Percentages are of those who have finished, and each tie is listed below with its count.
- In the list of participants, a tie reads "Tied (Strict or Nominal)", with the names in the design's order.
- Everywhere on the Results tab, and only there, a theory's name is in straight double quotes if one of its words is None, Tied or "or", in any case. Any white space separates words, including a no-break space, and punctuation doesn't. No name is refused for it.
- The Results tab says that ending at a theory doesn't mean agreeing with its other verdicts. In a study with checks, it says that one disagreement is enough for None. In one without, it says why None is 0, and mentions the setting.
- In a study with checks, the list of participants has None as "None (checked against Strict or Nominal)". Its Checks column gives how many a finished person agreed with, as in "1 of 2", or "0 of 0" if no example was left.
- "How the theories held up", in a study with checks, counts only people who finished and had at least one check. For each theory or tie that they were checked against, it gives how many were checked and how many agreed with every check. Under that is each example in the order asked, with the expected verdict and how many disagreed. Those with the most people checked come first, and equals go in the design's order of their first theory.
- In a study with checks, the Answers tab marks each check "Agrees" or "Disagrees", even if that person is still in progress, and can be filtered to either.
- Wherever a verdict is in view on the Design tab, so is its theory's name, also once the study is frozen. The verdicts come last on that tab, and scroll under the names and beside the examples, each level with its example's label. On a narrow screen the name is beside each verdict.
- The Design tab warns that anyone who fits theories that no example separates ends tied.
- Every open study is listed under "Take part" for everyone who is signed in, apart from its owner and former owners. So is a closed one, for those who have started it. The newest comes first.
- An open study can be edited until someone starts, but an edit that would leave it unready is refused.
- A study's title and introduction can be edited at any time.
- A closed study can be reopened, and people go on from where they were. Until they finish, they count as in progress.
- A participant can withdraw at any time, even from a closed study. Their answers leave the results, they can't start again, and the study stays frozen.
- A study that anyone has started can't be deleted. To revise it, its owner makes a copy, which has no participants.
- Someone who stops being a researcher keeps their studies, and any that are open stay open, but they can't create, copy or accept one. They can still offer theirs, and decline an offer.
- "Hand over", in a study's menu, offers it to one person at a time, whether it's a draft, open or closed. The owner's own address is refused. So is any that isn't an enabled researcher's or admin's, with "No researcher has that address." Case and spaces at either end don't count. No mail is sent.
- While an offer stands, each of the study's tabs gives the address, with "Take back", and the menu has no "Hand over".
- Offers are at the top of the Studies screen, the newest study first. Each shows only the study's title and its owner's name, with Accept and Decline.
- Someone who has started a study can be offered it, since a refusal would tell the owner who took part. It's their Accept that's refused.
- An offer stands until it's accepted, declined or taken back, or the study is deleted, even if either person is disabled or demoted. The owner isn't told why one was declined, or that an Accept was refused.
- A researcher who has been invited can be offered a study before they first sign in. If the invitation is withdrawn, the offer stays until it's taken back, and doesn't pass to a later account with that address.
- A study that's handed over keeps its link, status, design and participants, and "A study by" gives the new owner's name. Copies stay with whoever made them, and a copy carries no offer.
- The People screen says that disabling closes a person's studies. One that nobody has started is then a Draft, as after "Close study". Enabling the account reopens nothing.
- A study that an earlier release left open when its owner was disabled stays open, until she's enabled and either closes it or is disabled again.
- A disabled participant has to be enabled again to withdraw.
- A study has up to 20 theories and 100 examples, and an example has up to 2,000 characters.
- Two names or labels count as the same if they differ only in case, or in spaces at either end. For code, case counts, but spaces at the end of a line don't, and a tab counts as four spaces. Every Unicode space separator counts as an ordinary space, and U+200B, U+2060 and U+FEFF are ignored. Code is still saved as it was entered.
- If a saved draft or a copy has two examples that count as the same, an edit to either is refused, even to its label, unless it makes their code differ. Either can be removed, and the rest of the design can be edited.
- Changing an example's code keeps the verdicts on it.
- A dialog with unsaved typing asks before Escape or a click outside closes it. Cancel doesn't ask.
- A name that's too long for the top bar is cut short there.
- An example's lines are numbered, and a long one wraps.
