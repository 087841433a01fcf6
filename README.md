# Smaller Flat, Smaller Rent

A swap board for a Berlin housing cooperative. Members list their flat, and say what they need to save or the most that they can spend. The app finds direct swaps, and works out the smallest monthly contribution that lets the downsizer pay less without breaking the other household's budget. Both households agree to the figure, then see each other's address, and the office approves the exchange.

NOTES.md has the open questions and the rules.

## Starting it
It's written in Stet, and its tests and `stet run --watch` need Node 22.15 or later.

    ADMIN_EMAIL=office@example.com ADMIN_PASSWORD=choose-a-password stet run --watch

Open http://127.0.0.1:8081. Emails, such as the code to join, are printed instead of sent. It also starts with no settings, but then there's no office to let a listing onto the board.

To try a swap, create two accounts, and list a flat for each. Sign in as the office and put both on the board, and each then sees the other under Matches. On the People screen, an admin gives colleagues the office's role. Admins can demote or disable each other.

    stet prove              # proves the claims
    stet test --scripts     # runs the tests, and opens the built server's page in Chromium
    stet accept             # records the saved types, after they change

## What's proved
For any two listings (src/matching.stet, share/contribution.stet):
- They match exactly when the flats suit each other and some contribution satisfies both. The suggested one is the smallest that gives the downsizer their saving, and keeps the other household within its budget.
- The downsizer never pays more than today, and never gets more than their new rent.

For every change that the server can save (src/rules.stet). These are also checked on each change as it runs.
- A swap's contribution is that smallest amount, and its terms never change.
- A swap is proposed by one of its households and agreed by the other, while both listings are on the board and say what the swap says.
- A flat number is in only one agreed swap at a time, and a listing's flat, rents and wishes don't change while it's in one. That the number is the right one rests on the office's check.
- Only the office approves a swap, only once it's agreed, and never their own. Only the office lets a listing onto the board, and never their own.
- Only its owner can change a listing's flat, rents, wishes or address. The office can delete a listing, but only one that was in an agreed swap.

For addresses (src/access.stet):
- Only two functions can read a saved address or phone number. One gives users their own. The other gives it only while a swap is agreed or approved, to that swap's households or the office. That each query passes them the real caller, and sends the answer to nobody else, is only tested.

The proofs take the store and the sign-in library at their word.

## What's only tested
- That the board lists every match, and that the screens and their bars show the right figures.
- That names, current rents, savings, budgets and proposals stay hidden. For an address, a budget and a rent, tests compare what each query sends in two worlds that differ only in that.
- That allowed steps succeed, that proposals lapse, the moving day's rules, the limit on proposals, and the emails.
- Screens that are out of date, people acting at once, lost replies and restarts.

## The code
src/ is the server. Start at state.stet for the data, rules.stet for its rules, and access.stet for who may see and do what. site/src/ is the page, which starts in app.stet, and share/ has what both use. The .tests files are the tests.

The page uses Stet's look, data tables, dialogs, tabs, toasts and icons. Matches and listings to check are cards and not tables, since each has a drawing or a description to read. The cost bars are drawn by hand, since there's no part for charts.

## Putting it online
Stet's pages are experimental, and `stet doc KNOWN.pages` lists their known bugs.

For a hosting service, run `stet release --verify --target x86_64-linux-gnu` and then `stet deploy docker`, which adds a Dockerfile and out/backup. Ship everything in out/, and give it these settings. `stet doc DEPLOY BACKUPS` has the rest.
- HOST=0.0.0.0 serves other machines, and PORT is 8080 by default. HOSTS lists the names that people call it by, separated by commas, such as notes.example.com or a router's nas.lan or nas.fritz.box. The server refuses any other, apart from an address or a local name such as localhost.
- STET_BEHIND_PROXY=https says that a proxy in front of it handles TLS. With no proxy, as on a local network, set it to `none`. Passwords and cookies then travel unencrypted.
- DATA is the folder that it saves in, which has to be on a disk that lasts. After the first start, set DATA_THERE=1, so that it won't start empty if that disk is missing. Back it up with `out/backup --from FOLDER --to NEW_FOLDER`, and never with cp.
- ADMIN_EMAIL and ADMIN_PASSWORD add an admin. Use an address that's yours, since its mail can reset the password. If no admin can sign in, a new address adds another.
- SMTP is the mail relay's HOST:PORT, and SMTP_LOGIN is user:password@HOST if it needs a login. MAIL_FROM is the sender's address, and SITE_URL is where a mail's links lead.
