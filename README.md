# Should This Be Allowed

A questionnaire that finds out which of several type rules a programmer intuitively follows. A researcher enters short examples, and records whether each of her theories allows them. Participants judge one example at a time, and each is chosen to split the theories that still fit them as evenly as possible. She can add checking questions after those, so that a theory can fail. She sees how many people ended at each theory, tied between several, or at none, and how each theory held up under its checks. NOTES.md has the rules.

## Starting it

    ADMIN_EMAIL=you@example.com ADMIN_PASSWORD=a-long-password stet run --watch

That needs Node 22.15 or later, serves http://127.0.0.1:8081, and prints the mail that it would send. Sign in, load the sample study, set its checking questions, open it, and send people its link. Anyone can join as a participant. Admins appoint researchers on the People screen, and can demote or disable each other. Disabling someone closes their open studies, and nobody else can read those. So before a researcher leaves, she should offer each study to a colleague, with "Hand over" in its menu. They can accept it on their Studies screen, even after she's been disabled.

## Limits to know before a real study
- **Without checking questions, None is always 0.** A study has none until its owner sets them, which she can only do before anyone starts. None counts people whom no theory fits, but any other example is only asked if the remaining theories disagree on it, so either answer leaves one. Even someone who answers at random ends at a theory or tied. Ending at a theory means that it fits the answers given, and not that the person would agree with its other verdicts.
- **With them, one slip is enough for None.** The Checks column and the reasons help to tell a slip from a different rule. Someone at None is only compared with the theories that they were checked against.
- **Participants aren't fully anonymous.** The researcher sees them by number, but results are live, so she could work out who is who from when they took part. Whoever runs the server can see who gave each answer. Participants are told both before they start.
- **Anyone with an email address can join.** A start by anyone freezes a study, and someone with two addresses can be counted twice. To allow only invited people, set `anyone_may_join` to false in share/joining.stet, and make a release as under "Putting it online". An admin then invites each person on the People screen. That covers the whole server, and people who have already joined stay until they're disabled.
- **Nobody can accept a study that they've started,** even if they withdrew, and a former owner can't take part. So a supervisor who may take a study over should try out a copy. A copy is a study of its own, and nothing stops someone who knows its verdicts from the original from taking part in it.
- **Participants aren't told of a handover,** beyond the name on the study. The new owner reads the answers that were given before it.
- **Anyone who owns a study can find out whether an address is a researcher's or an admin's,** by offering it.
- **Some examples that look alike aren't noticed.** A repeat is refused even with no-break or zero-width spaces in it. Other look-alikes are accepted, such as a tab that's drawn two spaces wide, or a letter from another alphabet.
- **A theory's name with quotes of its own can mislead.** The Results tab puts quotes around a name that has the word None, Tied or "or". So a theory named `"None"`, with its quotes, reads the same there as one named None.
- **A huge list of studies may not load.** With the longest titles and introductions, a list of 8,000 loads, and one of 9,000 or 10,000 fails with 507, as its Studies screen then does. That goes for a researcher's own studies, and for "Take part", which has every open study. Studies that aren't in someone's list, such as other people's drafts, don't count.
- **A disabled participant is still counted,** and has to be enabled again to withdraw.
- **An earlier release left a disabled researcher's studies open,** and upgrading doesn't close them. To close them, enable her and disable her again.

## What's proved
`stet prove` shows these for every input, with three gaps that they share:
- They're about the server, and not the page. They trust the store to save and read rows, and sign-in to say who is calling and to shut out anyone who is disabled.
- They say nothing of a call that panics, or that exceeds the server's limits on memory or time.
- A copy counts as a separate study, though it has the same verdicts. So someone who is taking part in a study can accept a copy of it and read them, and someone who has owned a study can take part in a copy.

**Questioning** (share/)
- A theory survives if it matches every answer, and only then.
- A design is ready just when every verdict is in and two theories disagree on some example.
- With every verdict in, no example splits the survivors more evenly than the one that's picked. Of equally good examples it's the earliest, and it's never one that has been answered.
- That goes on for as long as some example separates the survivors. Either answer to such a question keeps at least one survivor, and rules out at least one.

**Checks** (share/checking.stet)
- Checks begin when no example separates the survivors, and not before. A person finishes when they've then had the study's number of checks, or the examples have run out, and no sooner. No check repeats an example.
- With every verdict in, a check is the unasked example on which the most theories disagree with those being checked. Of equals it's the earliest.
- Someone who agrees with every check keeps all the theories that they were checked against, and anyone else keeps none.
- Once checks have begun, what comes next, and whether anything does, is the same whatever verdicts and reasons were given for them.

**Designing** (src/designing.stet)
- One function saves the edits to a design, and it's never given a new or changed example whose code counts as the same as another's in that study. Which code counts as the same is only tested.

**Taking part** (src/taking_part.stet)
- A participant is sent the code of the example that was picked. Their answer is saved against that example, with the verdict and reason that they gave, and as a check just when it was one.
- A question that's due is sent, and an answer is accepted just when it's to that question. Anyone who has never owned it can start an open study, unless its title or introduction has changed since they read it. Anyone who has started can withdraw.
- Someone's list has just the studies that were never theirs, and that are open or that they've started. They're told that they've withdrawn just when they have.
- A start, an answer or a withdrawal changes nothing but that person's part in that study, and a second start changes nothing.

**The counts** (src/results.stet)
- A study's owner is never refused its results. They list every theory, with the number of people who finished with just that one left. Each tie's count is right too, and the ties add up to those who finished with several left. None counts just those who finished with no theory matching every answer, checks included, so nobody whom a theory fits is there.
- Everyone who has finished is counted once, at a theory, as tied or at None, and nobody who is in progress or has withdrawn is counted. Everyone who has started is listed once, with the right status.
- Theories are counted by name. That no two have the same name isn't proved, but is checked on every change.

**Disabling an account** (src/people.stet)
- A disabling that's accepted leaves none of that account's studies open. It changes nothing else about any study, design or answer, and enabling changes none of them at all.
- The compiler checks that no other code disables anyone.

**Handing over** (src/handing_over.stet)
- An offer is made just when the caller owns the study, no other offer stands, and the address is that of someone else who is an enabled researcher or admin. So whether they've taken part has no say in it.
- Someone's list of offers has just those that stand for them, each with the study's title and its owner's name.
- Only the owner can take an offer back, and only the person who was offered it can decline or accept. They can accept just when they're a researcher or an admin and haven't started the study. Each of these is also refused if the address, title or name on the caller's screen is out of date.
- Offering, taking back and declining change nothing but that study's offer. Accepting changes the owner of the study and its design, removes the offer, and records the former owner. It changes no verdict, answer or participant number, which are what the counts come from, and no other study.

**Every mutation,** including any that's added later (src/state.stet)
- Only a researcher or an admin creates a study, and nobody changes someone else's answers.
- Only its owner changes a study, with two exceptions. Whoever is offered it can accept or decline it, and an admin may close it if its owner is disabled. That the owner is disabled isn't proved, but is checked on every call.
- A study and its design have one owner, which changes only by a call from the researcher or admin who was offered it.
- No owner or former owner of a study is among its participants, whichever they became first.
- An open study is ready. Once anyone has started a study, it stays, and its theories, examples, verdicts and number of checks never change.
- People start and answer only open studies that were never their own. Each saved answer is to the example that was picked, and is never changed. Withdrawing removes all of that person's answers, and they can't start again.
- A participant gets the next number and keeps it, so no two in a study have the same one.

These are checked on every change as well. Data that another release saved is taken on trust, except that the server checks as it starts up that an open study is ready, that a study and its design have one owner, and that a design has no repeats.

**Secrets** (src/privacy.stet)
- Someone who doesn't own a study learns nothing of its design from a reply about it, except the code that they're asked about next, or that there's none. Its verdicts, names, descriptions, labels, other examples and number of checks could be anything else, and they'd get the same reply or refusal.
- Nor does such a reply show them anyone else's answers, that a question is a check, or whether they agreed with one.
- That's proved for listing and reading studies, starting, answering and withdrawing, for listing, accepting and declining offers, and for asking for a design, results or answers. The other routes are only tested. Once someone has accepted a study they own it, and see all of it.
- Which code comes next, and when questioning stops, do depend on the verdicts and the number of checks, as they have to. So someone could work out part of a design by comparing several people's questions.

The compiler also checks that only the functions listed in src/main.stet can look inside a saved design or a participant's answers. Two of them read a design on behalf of someone who doesn't own it:
- For a participant, one is proved to give only the example that their own saved answers lead to, and whether to save it as a check.
- For a new owner, the other is proved to give it only to someone who was offered the study and hasn't started it.

## What's checked on every change, and tested
- No two of a study's theories share an id or a name, and no two of its examples share an id, a label or their code.
- Only an admin sets someone else's name.

## What's only tested
- The other routes give away no secret, and a study's owner can't tell who a participant is. Tests compare every route's replies with one thing changed: a verdict, a name, a description, a label, the number of checks, an answer, whether someone agreed with a check, the theory that someone ends at, who gave which answers, who joined first, or whether the person who is offered a study has started it. Nothing checks timing, so an owner who watches someone start can tell which number they got.
- An edit to a design saves what was entered, the Answers tab lists what was saved, and the results are in order of size. src/model.tests compares the server with a plain model, on generated studies and calls.
- Which code counts as the same. An example is refused if it differs from another only in spaces at the ends of its lines, a tab for four spaces, line endings, how an accent was typed, the kind of space, or the invisible U+200B, U+2060 and U+FEFF. A study that was saved with two such examples still works (test/old_look_alikes.py).
- Accounts and roles. That includes that an admin's disabling is accepted, and that the person can then do nothing, even by a call that's already on its way. test/many_studies.py, which needs Python 3.9, disables someone with 17,000 open studies.
- That a release can be made with joining off, and then lets in only those who are invited. slow/invitation_only.py checks that on the last commit. It takes minutes, so run it by hand after a change to accounts or to the tests.
- That the lists on the Studies screen are newest first, and need no memory for studies that aren't in them. test/many_drafts.py loads them beside 20,000 of the longest drafts.
- That a copy carries no offer, that an offer lasts until it's answered, taken back or deleted with its study, and that the owner is shown the address. The plain model covers handing over too, and its calls are raced against each other, a start and a disabling.
- That None stays at 0 without checks, how a tie or None is worded in the list of participants, and which names are put in quotes on the Results tab.
- The Checks column, "How the theories held up", the marks on the Answers tab, and the fewest and most questions on the Design tab.
- That a study saved before there were checks has none, and keeps its counts (test/old_study.py). test/largest_study.py takes people through the largest study. Both then hand their study over.
- Everything about the page, including its percentages and its totals for Tied and for each status, and what it tells participants about anonymity. Of its looks, tests check only that the study screens and offers fit their longest text, that an example's long lines wrap and are numbered, and that a verdict in view has its theory's name and its example's label in view too.
- Races, lost replies, crashes and restarts. Each race gets some dozens of orders, and not all of them.

## The code
Start with share/questioning.stet and share/checking.stet, which pick the examples. src/state.stet has the saved data and its rules, src/access.stet says who may see what, and src/privacy.stet proves that secrets are kept. The other files in src/ export what the screens in site/src/ call. Run the tests with `stet test --scripts`.

The verdicts are drawn by extra/data_table's plain table and not its grid, so that one click sets a verdict.

## Putting it online
Stet's pages are experimental, and `stet doc KNOWN.pages` lists their known bugs.

For a hosting service, run `stet release --verify --target x86_64-linux-gnu` and then `stet deploy docker`, which adds a Dockerfile and out/backup. Ship everything in out/, and give it these settings. `stet doc DEPLOY BACKUPS` has the rest.
- HOST=0.0.0.0 serves other machines, and PORT is 8080 by default. HOSTS lists the names that people call it by, separated by commas, such as notes.example.com or a router's nas.lan or nas.fritz.box. The server refuses any other, apart from an address or a local name such as localhost.
- STET_BEHIND_PROXY=https says that a proxy in front of it handles TLS. With no proxy, as on a local network, set it to `none`. Passwords and cookies then travel unencrypted.
- DATA is the folder that it saves in, which has to be on a disk that lasts. After the first start, set DATA_THERE=1, so that it won't start empty if that disk is missing. Back it up with `out/backup --from FOLDER --to NEW_FOLDER`, and never with cp.
- A release from before checking questions or handing over won't start on data that uses them, so back up before you upgrade.
- DATA, its backups and the server's log show who took part and when, and withdrawn answers can stay in the first two. Keep them from the researchers.
- ADMIN_EMAIL and ADMIN_PASSWORD add an admin. Use an address that's yours, since its mail can reset the password. If no admin can sign in, a new address adds another.
- SMTP is the mail relay's HOST:PORT, and SMTP_LOGIN is user:password@HOST if it needs a login. MAIL_FROM is the sender's address, and SITE_URL is where a mail's links lead.
