# Smaller Flat, Smaller Rent

This is a swap board for a Berlin housing cooperative. An old lease on four rooms can cost less than a new one on two, so people who'd like less space stay where they are. The app pairs such a *downsizer* with a *growing household*, and works out the smallest monthly *contribution* from the growing household that lets the downsizer pay less than today.

Members list their flats, and the cooperative's office checks each listing. Two households that match agree to the contribution and to how long it runs, and only then see each other's address. The office approves the swap and later records the handover. From then on, it has a list of who pays whom in each month. The app moves no money.

## Try a swap

The app is written in Stet. You need `stet`, and Node 22.15 or later. Start the server from this folder:

    ADMIN_EMAIL=office@example.com ADMIN_PASSWORD=choose-a-password stet run --watch

When it has been built, open http://127.0.0.1:8081. The two settings make an account for the office. Emails are printed in the terminal instead of being sent, and the data is saved in data/. You'll play three people, so press the "Sign out" icon at the top right to change from one to the next.

1. Press "Create an account", and join as Helga, with helga@example.com and the password `a-password`. Copy the code from the terminal, and press "Join" again.
2. Press "List your flat", fill in Helga's column below, and press "Send to the office".
3. Do both steps again as Emre, with emre@example.com.

| | Helga | Emre |
|---|---|---|
| District | Pankow | Pankow |
| Rooms | 4 | 2 |
| Size in m² | 96 | 54 |
| Floor | 1 | 1 |
| Your current rent | 620 | 690 |
| Rent for a new occupant | 980 | 720 |
| What you need | Less space | More space |
| Fewest rooms you'd take | 2 | 3 |
| Saving you need | 50 | |
| How long you need the saving | 5 years | |
| Most you can spend | | 1250 |
| Longest you'd pay | | 10 years |
| Street and house number | Florastraße 1 | Florastraße 2 |
| Postcode | 13187 | 13187 |
| Flat number on your lease | 1 | 2 |

4. Sign in as office@example.com, with `choose-a-password`, and press "Put on the board" for both listings.
5. Sign in as Emre. Open his match, "4 rooms in Pankow", and press "Propose this swap" and "Yes, I agree".
6. Sign in as Helga. Open "2 rooms in Pankow", and press "Agree" and "Yes, I agree". She now sees Emre's address.
7. Sign in as the office. Open "Helga and Emre", press "Approve", give today or a later day, and press "Approve for that day".

The page now says "The contribution is **€150 a month,** from Emre to Helga", which comes to €9,000 in five years. Helga wants to pay €620 − €50 = €570, and Emre's flat would cost her €720, so €150 is missing. Emre pays €980 + €150 = €1,130, which is within his €1,250.

## What's proved, and what's only tested

A proof covers every possible input, and a test covers just those that it tries. `stet prove` runs the proofs, and `stet test --scripts` runs the tests, one of which types in the example above. NOTES.md has the rules in full, and says where each is checked.

**The figures.** It's proved that two listings match exactly when each flat suits the other household, and some contribution satisfies both for a term that the payer accepts. The suggested contribution is the smallest such amount. A member is sent just those matches, apart from any household whose no to them still stands. A swap's amount, term and rents never change once it's proposed. These proofs count only the one swap. What a household would pay with its earlier contributions, the totals and the warnings are only tested. So is the board's reason for a flat that doesn't match, and that what a member saw is what's saved when they say yes.

**The steps of a swap.** It's proved that a swap is agreed only when both households have said yes to their listings as they stand, and that a flat number is in only one agreed swap. Only the office lets a listing onto the board, approves a swap or takes back a decline, and never their own. A decline is only taken back within 14 days, and not if either household has since said no to the other, where "since" may rest on the server's clock. Nobody else can change what your listing says, and its facts are on the board only as the office checked them. Nobody proposes to one account a fourth time in 30 days. The server also checks these rules on every change, and saves nothing that breaks one.

Those proofs say that no wrong step is saved. That a right one succeeds is only tested, as are the lapsing of proposals, the other limits on proposing and the rules for a moving day. One more rule, that only the office can set someone else's name, is checked on every change and isn't proved.

**The payments.** It's proved that a month's list has each completed swap that's due in it exactly once, and no other, with the agreed amount and the right payer and receiver. A contribution is due for the months of its term. It stops sooner only if the office ends it, or if its receiver completes another swap. No step that anyone takes drops a month from their own payments. Which of a receiver's swaps came next goes by when they were proposed, and that their handovers come in that order is only tested. So are the list's order, its sum, its CSV file and the current month in Berlin.

**The secrets.** It's proved that the server's answers about listings, swaps and payments depend only on what src/secrets.stet lets the caller know. So no answer or refusal gives another member your name or address before you've both agreed, or ever states your current rent, saving or budget. An open proposal is known only to its two households, and a swap's payments only to them and the office.

Some things can still be worked out. By changing their own listing and watching their matches, a member can find the most that another household would pay, and for how long. The office sees current rents, so it can work out a saving from a contribution, and it can tell whether a declined swap is still wanted. These proofs are about one call at a time, and leave out accounts and the saving of a proposal. That nothing leaks over a series of calls, or by any other route, is only tested.

**The screens and the emails** are only tested. So are people acting at once, lost replies and restarts, and that the work of a member's call grows no faster than the data. The proofs take Stet's store and its sign-in library at their word, and don't cover logs, timing or what an earlier release saved.

## Known limits

- If two people list the same flat, the listing that's left waiting can go on the board after the flat's handover. Only the office's register would show that it's out of date.
- Nobody can correct the name or the email address of an account that's in use.
- A handover that's recorded late can change the lists for past months, and nothing shows that a payer may have paid too much.
- If a decline is taken back after the moving day, the swap can't get that day back, so its payments may begin a month later.
- An admin can decide on their own swap by inviting a second address of theirs to the office.
- A decline that's sent from an old screen can undo a taking back, with no warning. It can be taken back again.
- If two households swap back, the payer's figures still count the contribution that this would end.
- A deleted address leaves every screen at once, but can stay in the server's files for up to two days, and in backups.

## The code

The server is in src/, the page is in site/src/, and share/ has what both use. AGENTS.md says where to start reading.

The page uses Stet's look, data tables, dialogs, tabs, toasts and icons. Matches and listings to check are cards and not tables, since each has a drawing or a description to read. The cost bars are drawn by hand, since Stet has no part for charts.

## Putting it online

Stet's pages are still experimental. For a hosting service, run `stet release --verify --target x86_64-linux-gnu` and then `stet deploy docker`, which adds a Dockerfile and out/backup. Ship everything in out/, and give it these settings.

- HOST=0.0.0.0 serves other machines, and PORT is 8080 by default. HOSTS lists the names that people call it by, separated by commas. The server refuses any other, apart from an address or a local name such as localhost.
- STET_BEHIND_PROXY=https says that a proxy in front of it handles TLS. With no proxy, set it to `none`, and passwords and cookies then travel unencrypted.
- DATA is the folder that it saves in, on a disk that lasts. After the first start, set DATA_THERE=1, so that it won't start empty if that disk is missing. Back it up with `out/backup --from FOLDER --to NEW_FOLDER`, and never with cp.
- ADMIN_EMAIL and ADMIN_PASSWORD add an admin. Use an address that's yours, since its mail can reset the password. If no admin can sign in, a new address adds another. On the People screen, an admin gives colleagues the office's role, and admins can demote or disable each other.
- SMTP is the mail relay's HOST:PORT, and SMTP_LOGIN is user:password@HOST if it needs a login. MAIL_FROM is the sender's address, and SITE_URL is where a mail's links lead.

Take a backup before you upgrade. A release from before contributions had terms may refuse to start on newer data. One from before a decline could be taken back can't read the email about that, so let those go out before you go back to it.
