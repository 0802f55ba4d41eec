# Reviews

## 2027-01-09, after handing over was added
One small bug was found. No count was wrong, no saved answer was lost, and nobody could read or change a study that wasn't theirs.

### Bug: a no-break space gets the same example asked twice
- **Input.** Add the two-line example `x = 1`, `print(x)`. Add it again under another label, with a no-break space (U+00A0) after the `1`, as code that's pasted from a web page can have. Have one theory allow both and another reject both. Set one checking question, open the study, and take part.
- **Right answer.** The second is refused with "Another example has the same code.", as it is with an ordinary space. NOTES.md says that spaces at the end of a line don't count, and SPEC.md that no example is repeated.
- **What it did.** It saved both, from the form as well as by a direct call. Questions 1 and 2 then showed what looks like the same code, so the check only repeats the first question.

### For the owner to decide
Each of these was seen, and none is counted as a bug. These aren't in README.md's limits:
1. **A participant can be handed the verdicts through a copy.** A researcher answers question 1 of a study. Its owner, who can't know that, copies it and offers them the copy. They accept, read every verdict, and are still asked question 2 of the original. README.md gives only the other direction, which was seen too: a former owner took part in a copy of the study that she'd handed over.
2. **One click can strand a study whose owner has been disabled.** Decline doesn't ask first. And a study that's on offer is also under "Take part", where Start bars that person from ever accepting it. Only the offer warns of that, and the study's own page doesn't. Either way, nobody can read the results until an admin enables the owner again.
3. **One researcher's drafts can break the list of studies for participants.** With 18,000 drafts that have the longest introduction, a participant's list got 507, though none of them was open. With 16,000 it worked. Nothing limits how many studies a researcher makes, but nobody would make that many by accident.
4. **A theory may be named "None" or "Tied".** One named None gives the Results tab two None bars, and its people read "None" under "Ended at", though a theory fits them.
5. **Two examples can look alike in other ways.** `ab`, a tab and `c` is drawn just like `ab`, two spaces and `c`, and both are accepted. So are two that differ by a no-break space within a line.

These are in README.md's limits, and could hurt someone:

6. A stranger who joins can find an open study with no link, and freeze it by starting. With `s@example.com` and `s+2@example.com`, they were counted twice. The owner can't leave anyone out of the counts.
7. An owner who watches someone start sees which number is theirs. A new owner reads the reasons that were given before the handover, and participants aren't asked.
8. A disabled participant can't withdraw, and their answers stay.
9. Offering a study shows whether an address is a researcher's.

### What was tried
All of it was on the built server, and the page was in Chromium.
- **Questioning and counts.** 78 random designs with 12 people each, against a separate model of the picks, checks, ties, None and "How the theories held up". All agreed.
- **Size.** The largest design with 3,000 participants, who each gave 29 answers with 500-character reasons. Results took 0.3 s and Answers 0.5 s, for a reply of 55 MB, and both tabs opened.
- **Strangers, races and restarts.** A call with no session, and one with someone else's idempotency key. An admin changing their own account, and inviting an existing one. 60 races of accepting, starting and taking back. A kill while 20 people were answering, which lost no confirmed answer.
- **The page.** Double clicks on Accept, Decline, Open, Close and Send answer. Quick changes to a verdict on a slow network, and answering offline. Back, reload and closing the study while a reason is typed. Two edits of one theory, Escape in dialogs, and Back after signing out. Every filter on Results and Answers, with odd labels. Removing the only example on the last page, and the verdicts on a phone.
- **Odd text.** Blank, invisible, control and right-to-left characters, HTML and mixed line endings in names or code, and case, accents and `+` in addresses.

Not tried: real mail, a proxy, backups, and data from an earlier release.

## 2027-01-09, a second review of the same code
This one looked where the first didn't. It found one bug, in releasing the app, and none in the running server or its page.

### Bug: the app can't be released as invitation-only by README.md's steps
- **Input.** In a clean checkout, set `anyone_may_join` to false in share/joining.stet, as README.md's limits say to. Then run `stet release --verify`, as under "Putting it online".
- **Right answer.** A release that only invited people can join. README.md offers that as the way to keep strangers from freezing a study or being counted twice. With the setting unchanged, `stet release` passes.
- **What it did.** It exited with 1 and said "The release wasn't built." Two tests fail, and they're the only ones that do in `stet test src share`:
  - "the list of people is in order of address, and not of joining" (src/people.tests:70)
  - "someone who has been disabled can be enabled again" (src/people.tests:91)

The server from `stet build` does work with that setting. It refused a stranger, and let an invited person in.

### For the owner to decide
Each of these was seen, and none is counted as a bug or is in the first review's list.
1. **The theories' names scroll out of sight while verdicts are entered.** With ten two-line examples in a window of 1200 by 900, the last rows are unlabeled ticks and crosses, and a button's tooltip doesn't name its theory either. A verdict in the wrong column is frozen by the first start. Narrow screens do name the theory beside each verdict.
2. **An open study that nobody has started offers "Add theory" and "Add example", but always refuses them,** since their verdicts would be missing. It says "Close it first" only on Save, and closing it from that tab means leaving the dialog and its typing.
3. **An admin who is added by ADMIN_EMAIL is named "Admin" for good.** No screen changes the name of someone who has signed in. README.md's first steps have her run the study from that account, so participants read "A study by Admin".
4. **An admin's invitations outlast her being disabled.** One that gave the role of admin was accepted afterwards. It's on the People screen, but nothing says who sent it.
5. **A study that an earlier release left open goes on taking answers that nobody can read,** if its owner was disabled then. README.md's limits say so. Someone new took one to its end after the upgrade, and was told nothing.

### What was tried
All of it was on built servers, and the page was in Chromium.
- **Mail, through a local relay.** Joining, invitations and resets, with links that were used twice, replaced, or sent to someone who was then disabled. Recipients that were refused, deferred or hung didn't hold up a good one, and a deferred code arrived after a kill.
- **Accounts.** 150 races of two admins demoting each other, which always left one. ADMIN_EMAIL naming an existing, demoted or disabled account. A session that ends during an edit, followed by the same person or another signing in, and a change of user in a second tab.
- **Strangers.** Calls and a frame from another origin, a wrong host name, and a participant asking for live updates of the owner's results. All were refused.
- **Upgrades.** Data from the releases before handing over and before disabling closed studies. An upgrade with tabs open kept a half-typed reason. The release before handing over refuses data that uses it, and loses nothing.
- **Stored data.** Each file cut in half, changed or removed. The server either refused to start or gave the same results. A second server on the same folder was refused, and a linked folder worked.
- **A proxy with TLS.** 200 people from one address joined and took a study with the most theories, examples and checks, while Results and Answers were open. Both tabs ended with the right totals. An answer that was sent while the server was down was saved when it came back.
- **The page.** Lost replies to copying, adding, answering, offering and accepting. 30 verdicts set offline or on a slow network, and then opening the study, leaving or reloading. Back with a dialog or a confirmation open, one question or example in two tabs, and an edit that a start interrupts. Sorting, searching and paging the tables, the code field, and text just over its limit.

Not tried: backups, since `stet deploy backup` can't make out/backup with this copy of Stet. Nor were a relay that needs TLS or a login, a full disk, or a browser other than Chromium.
