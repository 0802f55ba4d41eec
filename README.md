# Should This Be Allowed

A questionnaire that finds out which of several type rules a programmer intuitively follows. A researcher enters short examples, and records whether each of her theories allows them. Participants judge one example at a time, and each is chosen to split the theories that still fit them as evenly as possible. She sees how many people ended at each theory, or at none. NOTES.md has the rules, and an open question about what "none" means.

## Starting it

    ADMIN_EMAIL=you@example.com ADMIN_PASSWORD=a-long-password stet run --watch

That needs Node 22.15 or later, serves http://127.0.0.1:8081, and prints the mail that it would send. Sign in, load the sample study, open it, and send people its link. Anyone can join as a participant. Admins appoint researchers on the People screen, and can demote or disable each other.

## What's proved
`stet prove` shows these for every input:
- A theory survives if it matches every answer, and only then.
- No example splits the survivors more evenly than the one that's picked, and that's never one that has been answered.
- No example is picked if none separates the survivors, and otherwise one is. Either answer to it agrees with some survivor and contradicts another.
- A person's outcome is a theory only if that's their one survivor.
- No mutation changes a study's theories, examples or verdicts once anyone has started it.
- No mutation changes someone else's study or answers.

The compiler also checks that only the functions listed in src/main.stet can look inside a saved design or a participant's answers.

## What's checked on every change, and tested
- Only a researcher or an admin creates a study, and an open study has all its verdicts.
- People start and answer only open studies that aren't their own.
- Each saved answer is to the example that was picked, and is never changed, though a person can withdraw them all.

## What's only tested
- No reply gives away a verdict, or another person's answer. Tests compare every route's replies with the secret changed. Which example comes next does depend on the verdicts, as it has to.
- The counts in the results, and everything about the page.
- Races, lost replies, crashes and restarts.

## The code
Start with share/questioning.stet, which picks the examples. src/state.stet has the saved data and its rules, and src/access.stet says who may see what. The other files in src/ export what the screens in site/src/ call. Run the tests with `stet test --scripts`.

The verdicts are drawn by extra/data_table's plain table and not its grid, so that one click sets a verdict.

## Putting it online
Stet's pages are experimental, and `stet doc KNOWN.pages` lists their known bugs.

For a hosting service, run `stet release --verify --target x86_64-linux-gnu` and then `stet deploy docker`, which adds a Dockerfile and out/backup. Ship everything in out/, and give it these settings. `stet doc DEPLOY BACKUPS` has the rest.
- HOST=0.0.0.0 serves other machines, and PORT is 8080 by default. HOSTS lists the names that people call it by, separated by commas, such as notes.example.com or a router's nas.lan or nas.fritz.box. The server refuses any other, apart from an address or a local name such as localhost.
- STET_BEHIND_PROXY=https says that a proxy in front of it handles TLS. With no proxy, as on a local network, set it to `none`. Passwords and cookies then travel unencrypted.
- DATA is the folder that it saves in, which has to be on a disk that lasts. After the first start, set DATA_THERE=1, so that it won't start empty if that disk is missing. Back it up with `out/backup --from FOLDER --to NEW_FOLDER`, and never with cp.
- ADMIN_EMAIL and ADMIN_PASSWORD add an admin. Use an address that's yours, since its mail can reset the password. If no admin can sign in, a new address adds another.
- SMTP is the mail relay's HOST:PORT, and SMTP_LOGIN is user:password@HOST if it needs a login. MAIL_FROM is the sender's address, and SITE_URL is where a mail's links lead.
