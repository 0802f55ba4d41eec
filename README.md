# Should This Be Allowed

This is a questionnaire that finds out which of several type rules a programmer intuitively follows.

A researcher enters her *theories*, which are the rules that someone might follow, and some short programs as *examples*. She gives each theory a *verdict* on each example, which is to allow it or reject it. Participants then judge one example at a time, and never see the verdicts. Each example is chosen to split the theories that still fit that person as evenly as possible. She can add *checking questions* after those, so that the theory that's left can still fail. She sees how many people ended at each theory, tied between several, or at None.

## Try it
You need Stet, and Node 22.15 or later.

1. Start the server from this folder, and wait until it prints "Open http://127.0.0.1:8081". It saves its data in data/.

       ADMIN_EMAIL=you@example.com ADMIN_PASSWORD=a-long-password stet run --watch

2. Open that address, and sign in as `you@example.com` with `a-long-password`.
3. Press "Load a sample study", which has six theories and five examples. Press "Change" beside "Checking questions", enter 1, and press "Save". Then press "Open to participants".
4. You can't take part in your own study, so open the same address in a private window. Press "Create an account", enter `pat@example.com`, `Pat` and `another-password`, and press "Join".
5. The server prints its mail instead of sending it, so look in the terminal for these lines. Enter the code, which will differ from this one, and press "Join" again.

       mail: not sent, to "pat@example.com": "Your code to join"
       mail:   vn3k-c3ak-x7sr

6. Choose "What counts as a type error?", and press "Start". Give these answers, and press "Send answer" after each.

   | Question | Its code begins with | Press |
   |-|-|-|
   | 1 | `count = 3` | Allow it |
   | 2 | `if false:` | Reject it |
   | 3 | `answer = 42` | Reject it |
   | 4 | `for item in` | Reject it |

7. Go back to the first window, and open the Results tab. It shows one person, or 100%, at "Numbers widen", and participant 1 has "1 of 1" under Checks.

Pat's first three answers ruled out every other theory. The fourth question was the check, and Pat agreed with "Numbers widen" on it. Allowing that example would have put Pat at None.

## Running your own study
1. Have an admin invite you as a researcher, or make you one, on the People screen. Anyone who joins by themselves is a participant. Admins can demote or disable each other.
2. Create a study on the Studies screen. On its Design tab, add the theories and examples, give every verdict, and set the number of checking questions.
3. Open the study, and send people the address from "Copy link". The first start freezes the design, so to revise it after that, use "Make a copy" in the study's menu.
4. Read the counts on the Results tab, and each answer and its reason on the Answers tab. Press "Close study" when you have enough.
5. Only its owner can read a study. So before you leave, offer it to a colleague with "Hand over" in its menu. They can accept it on their Studies screen, even after your account has been disabled.

## Limits to know before a real study
Designing and reading a study:
- **Without checking questions, None is always 0,** and a new study has none. Any other example is only asked if the remaining theories disagree on it, so even someone who answers at random ends at a theory or tied. Ending at a theory means that it fits the answers given, and not that the person would agree with its other verdicts.
- **With them, one slip is enough for None.** The Checks column and the reasons help to tell a slip from a different rule. Someone at None is only compared with the theories that they were checked against.
- **An open study has to be closed before a theory or an example is added,** since the new one has no verdicts yet.
- **Some examples that look alike aren't noticed.** A repeat is refused even with no-break or zero-width spaces in it, but not with a tab that's drawn two spaces wide, or a letter from another alphabet.
- **A theory's name with quotes of its own can mislead.** The Results tab puts quotes around a name that has the word None, Tied or "or", so theories named `"None"` and `None` read the same there.
- **A huge list of studies may not load.** With the longest titles and introductions, a list of 8,000 loads, and one of 9,000 fails with error 507, as its Studies screen then does. That goes for a researcher's own studies, and for "Take part", which has every open study. Other people's drafts don't count.

People and accounts:
- **Participants aren't fully anonymous.** The researcher sees them by number, but results are live, so she could work out who is who from when they took part. Whoever runs the server can see who gave each answer. Participants are told both before they start.
- **Anyone with an email address can join.** A start by anyone freezes a study, and someone with two addresses can be counted twice. To allow only invited people, set `anyone_may_join` to false in share/joining.stet, and make a release as under "Putting it online". That covers the whole server, and people who have already joined stay until they're disabled.
- **The admin from ADMIN_EMAIL is named "Admin" for good,** and participants read "A study by Admin". So a real study is better run from an account in the researcher's own name.
- **An invitation still works after its sender is disabled or demoted,** until it's withdrawn or expires.
- **A disabled participant is still counted,** and has to be enabled again to withdraw.
- **An earlier release left a disabled researcher's studies open,** and upgrading doesn't close them. To close them, enable her and disable her again.

Handing over:
- **Nobody can accept a study that they've started,** even if they withdrew, and a former owner can't take part. So a supervisor who may take a study over should try out a copy. A copy is a study of its own, so nothing stops someone from knowing the verdicts of one and taking part in the other.
- **Decline doesn't ask first.** If an offer is declined or its recipient starts the study, a disabled owner's results can't be read until she's enabled.
- **Participants aren't told of a handover,** beyond the name on the study. The new owner reads the answers that were given before it.
- **Anyone who owns a study can find out whether an address is a researcher's or an admin's,** by offering it.

## What's proved
`stet prove` shows these for every input. They're about the server and not the page, and say nothing of a call that panics or runs out of memory or time. They trust the store, sign-in, and the data that other releases saved. A copy counts as a separate study.

- **Questioning.** A theory survives just when it matches every answer. Each question is the example that splits the survivors most evenly, for as long as one separates them. Then come the study's checks, each on the unasked example where the most theories disagree with those being checked. No example is asked twice.
- **Answers.** Only the question that's due can be answered, in an open study. The answer is saved as it was given, and nobody can change it, except that withdrawing removes all of that person's answers.
- **Counts.** Everyone who has finished is counted once, at the one theory that fits them, as tied, or at None. Nobody else is counted, and no two participants have the same number.
- **Designs.** An open study has every verdict, and an example that theories disagree on. Once anyone has started it, it can't be deleted and its design never changes.
- **Owners.** Only a researcher or an admin creates or accepts a study. Only its owner changes it, except that an admin's disabling closes it, and whoever is offered it can accept or decline. Neither changes a verdict or an answer. No owner or former owner is among its participants.
- **Secrets.** Someone who doesn't own a study learns nothing of its design from a reply, except the code that they're asked about next, or that there's none. Nor do they learn anyone else's answers, that a question is a check, or whether they agreed with one. That's proved for listing and reading studies, taking part, answering offers, and asking for a design, results or answers. Comparing several people's questions could still give away part of a design.

Three rules aren't proved, but are checked on every change. A design has no two theories or examples with the same id, name, label or trimmed code, which the counts rely on. Only an admin sets someone else's name. An admin closes someone else's study only if its owner is disabled.

## What's only tested
- The other routes give away no secret, and an owner can't tell from a reply who a participant is. Nothing checks timing.
- An edit to a design saves what was entered. It's proved that no edit repeats an example's code, but which code counts as the same is only tested.
- The Answers tab, the Checks column, "How the theories held up", the wording of an ending and the order of each list are right. src/model.tests compares the server with a plain model, on generated studies and calls.
- Accounts, roles, mail and copies work, and so does data from earlier releases.
- The page shows what it should, including its percentages and totals. It has been tried in no real browser but Chromium.
- Races, lost replies and crashes do no harm. Each race is tried in some dozens of orders, and not in all of them.

## The code
Start with share/questioning.stet and share/checking.stet, which pick the examples. src/state.stet has the saved data and its rules, src/access.stet says who may see what, and src/privacy.stet proves that secrets are kept. src/routes.stet lists the files that the screens in site/src/ call. NOTES.md has the program's rules in words.

Run the tests with `stet test --scripts`, whose scripts need Python 3.9. After a change to accounts or to the tests, commit and run slow/invitation_only.py too, which takes minutes to make and try a release with joining off.

The verdicts are drawn by extra/data_table's plain table and not its grid, so that one click sets a verdict.

## Putting it online
This app has never been put on a hosting service, and Stet's pages are experimental. The steps that are marked below have never been tried, so try them before a real study depends on them.

1. Run `stet release --verify --target x86_64-linux-gnu`. The release builds and runs, but **the verifying has never been tried,** since this copy of Stet lacks the tool for it.
2. Run `stet deploy docker`, which should add a Dockerfile and out/backup. **This has never been tried,** since this copy of Stet can't do it either.
3. Ship everything in out/, and give it the settings below. It has run behind a proxy with TLS, but **serving other machines has never been tried.**
4. Back up the data with `out/backup --from FOLDER --to NEW_FOLDER`, and never with cp. **Neither backing up nor restoring has ever been tried.** Back up before each upgrade too, since a release from before checking questions or handing over won't start on data that uses them.

These are the settings:
- HOST=0.0.0.0 serves other machines, and PORT is 8080 by default. HOSTS lists the names that people call it by, separated by commas, such as study.example.com or a router's nas.lan. The server refuses any other, apart from an address or a local name such as localhost.
- STET_BEHIND_PROXY=https says that a proxy in front of it handles TLS. With no proxy, as on a local network, set it to `none`, which **has never been tried.** Passwords and cookies then travel unencrypted.
- DATA is the folder that it saves in, which has to be on a disk that lasts. After the first start, set DATA_THERE=1, so that it won't start empty if that disk is missing. DATA, its backups and the server's log show who took part and when, and withdrawn answers can stay in the first two. Keep them from the researchers.
- ADMIN_EMAIL and ADMIN_PASSWORD add an admin. Use an address that's yours, since its mail can reset the password. If no admin can sign in, a new address adds another.
- SMTP is the mail relay's HOST:PORT, and SMTP_LOGIN is user:password@HOST if it needs a login. MAIL_FROM is the sender's address, and SITE_URL is where a mail's links lead. Mail has gone through a relay on the same machine, but **one that needs TLS or a login has never been tried.**
