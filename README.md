# Smaller Flat, Smaller Rent

A swap board for a Berlin housing cooperative. Members list their flat, and say what they need to save or the most that they can spend. The app finds direct swaps, and works out the smallest monthly contribution that lets the downsizer pay less without breaking the other household's budget. Both households agree to the figure and its term, then see each other's address, and the office approves the exchange. If it declines, it can take that back for 14 days. After the handover, the office gets a list of who pays whom in each month. The app moves no money.

NOTES.md has the rules, and what the cooperative has decided.

## Starting it
It's written in Stet, and its tests and `stet run --watch` need Node 22.15 or later.

    ADMIN_EMAIL=office@example.com ADMIN_PASSWORD=choose-a-password stet run --watch

Open http://127.0.0.1:8081. Emails, such as the code to join, are printed instead of sent. It also starts with no settings, but then there's no office to let a listing onto the board.

To try a swap, create two accounts, and list a flat for each. Sign in as the office and put both on the board, and each then sees the other under Matches. On the People screen, an admin gives colleagues the office's role. Admins can demote or disable each other.

    stet prove              # proves the claims
    stet test --scripts     # runs the tests, and opens the built server's page in Chromium
    stet accept             # records the saved types, after they change

## What's proved
For any two listings (src/matching.stet, share/contribution.stet):
- They match exactly when the flats suit each other and some contribution satisfies both, for a term that's no longer than the growing household would pay. A zero contribution needs no term. The suggested one is the smallest that gives the downsizer their saving, and keeps the other household within its budget.
- While the contribution runs, the downsizer never pays more than their current rent, and never gets more than their new rent.

Both count just this swap. A household that still pays a contribution from an earlier one can end up over its budget, and one that loses an earlier contribution by moving can end up paying more. Its page tells it so before it says yes, which is only tested.

For what's shown and agreed to (src/board.stet, src/swaps.stet, src/proposals.stet):
- The board has every other flat that's on offer. A member with a checked listing is sent a match just when there is one, with the right contribution, term and rents.
- They're told of a no instead, just when that household has turned down these very listings and neither has proposed since.
- A swap's details have the contribution, the term and the rents that were saved.
- A proposal passes its checks only with the flat, the contribution and the term that the member's page sent. That the page showed those, and that they're what is then saved, is only tested.

For payments (src/schedules.stet, src/payments.stet):
- A contribution is due from the first month that begins on or after the moving day, for twelve months in each year of its term, and in no other month.
- It stops sooner in just two cases: after a last month that the office has named, or before the first month of the next swap that its receiver completed. "Next" goes by when the swaps were proposed. That their handovers come in that order is only tested.
- Nobody has more payments than twelve for each year that was agreed.
- A month's list has each completed swap that's due in it exactly once, and no other, with the amount that was agreed and the right names as payer and receiver. It goes by the handovers recorded so far, so a late one can change the list for a past month.
- When the office ends a contribution, that drops just its months after the one that's named. It brings none back, and changes no other swap's.

For every change that the server can save (src/rules.stet). These are also checked on each change as it runs. "Their own" goes by the account, so it doesn't stop an admin who invites a second address of theirs to the office.
- A swap's contribution is that smallest amount, its term is no longer than its payer would pay, each flat suits the household that would move in, and its terms never change.
- A swap is proposed by one of its households and agreed by the other, while both listings are on the board and say what the swap says.
- Only the office takes back a decline, within 336 hours of it, and never for their own swap. Both listings still have to be on the board and say what the swap says. Neither household is asked again, but no swap comes back if either has turned down, withdrawn or called off a swap between the two since the decline. For a swap that was proposed earlier, or after a second decline, "since" goes by the server's clock. A swap that ended in any other way stays ended.
- No account makes a proposal to another if it has made three to them in the last 720 hours, and the time of a proposal never changes.
- A flat number is in only one agreed swap at a time. That the number is the right one rests on the office's check.
- While a swap is agreed or approved, its households can't change, pause or delete their listings, addresses or phone numbers. The office can only take such a listing off the board, or delete it at the handover.
- Only the office approves a swap, sets its moving day or gives a reason, and never for their own. It approves only once both have agreed. Only the office lets a listing onto the board, and never their own.
- A listing stays checked only while its flat number, district, rooms, area, floor, step-free access, balcony and both rents stay the same.
- Only its owner can change a listing's flat, rents, wishes, email or address. A handover deletes both listings, and an address goes whenever its listing does.
- Only the office names a contribution's last month, with a reason, once its swap is completed, and never for their own. That month is never in the past, is earlier than any that it named before, and can't be taken back. Working out the current month in Berlin is only tested.
- Nobody approves a swap, changes its day or records its handover if that moving day would shorten a contribution that they pay. And no change at all drops a month from the payments of whoever makes it, which is proved but not checked as it runs.
- Apart from a handover, only its owner can delete a listing, or the office while that account is disabled.

For saving, checking and deleting a listing (src/listings.stet, src/checks.stet):
- A save that changes none of the facts above leaves a checked listing on the board, or paused, as it was.
- A check goes through only if the flat, its number and its rents are those that the office's page sent. That the page shows them is only tested.
- The office's deletion removes that listing and its address, and changes no swap and no other listing.

For taking back a decline (src/exchanges.stet):
- The same swap is agreed again, with the same contribution and term, and with no moving day or reason. Its history gains one step and loses none.
- It goes through only if neither household has completed a swap that was proposed later.

For who sees what (src/privacy.stet, src/privacy_writes.stet). When someone reads or changes the board, a listing, a swap or its payments, the answer depends only on what src/secrets.stet lets them know. So apart from what can be worked out, as listed below, no answer or refusal gives away:
- an address or a phone number, except to its owner, and to the other household and the office while a swap is agreed or approved;
- a name, an email address or a flat number to another member, before both have agreed;
- a current rent or a saving to another member, or a budget or the longest that a household would pay to anyone else;
- a proposal, or even that there is one, to anyone but its two households, until it's agreed;
- a swap's payments, or why they ended, to anyone but its two households and the office. That includes a later partner of either;
- anything of a receiver's next swap to their payer, apart from the months that it ends.

The proofs allow these to be seen or worked out:
- A member can tell whether their own flat suits another household, the most that a downsizer would pay, and the term of a contribution to them.
- A downsizer can tell whether a household's budget and years are enough. So by changing their own saving or years, they can work out that budget, or the longest that it would pay.
- A household can tell whether the other listing in a swap of its own has changed.
- The office sees each listing's owner, flat number and current rent, and each agreed term. So it can work out a saving from a contribution. That includes someone in the office who has a listing of their own.
- The office can tell whether a declined swap is still wanted, even after the 14 days. That's when both listings are on the board unchanged, and neither household has said no to the other since. It isn't told which of those fails, though the board shows it some changes.

Code can reach a saved address only through the six exports that src/main.stet lists, and the compiler refuses any other way. It doesn't stop new code from calling one of the six and passing the address on. Saving a listing stores its address and its flat just as they were sent, and leaves every name and the office's note alone, so the address isn't copied into those.

### Where the proofs stop
- They take the store and the sign-in library at their word, including who the caller is, whether they're in the office, and whether an account is disabled. They stop at what an export returns, so they don't cover the page, mail, logs, panics or timing.
- The proofs of privacy cover the exports that they name, so a new export needs one of its own. They leave out accounts and the People screen. For proposing, the proof stops at the function that checks a proposal, just before it's saved.
- They're about one call at a time. That no mutation copies a secret to where a later query may show it is only tested, apart from the rules above.
- They treat an account's id as public, and it's sent with each of that member's flats.
- A deleted address is gone from every screen at once, but can stay in the server's files for up to two days, and in backups.
- Rows that an earlier release saved are tested at a start, for their contribution, its term, their flats, one agreed swap a flat, and an address for each listing.

## What's only tested
- That the screens and their bars show the right figures, and that the board gives the right reason or shortfall for a flat that isn't a match, and the right order.
- The totals, the later rent and its warning, and what the form and the office are told would end or is still owed.
- What a household is told that it would pay in all, and its warning. src/in_all_model.tests compares each screen with the office's list of payments, after drawn earlier swaps.
- The list's order, flat numbers, last months and sum, that it begins at Berlin's current month, and its CSV file. src/payments_model.tests compares the lists with a plain model, as households swap again and again.
- That a decline can be taken back whenever both listings are free and unchanged and nobody has said no, whatever the limits on proposals, that the page offers it for just the 14 days, and its line in the history. src/lifecycle.tests compares that first part with a plain model.
- That the office can't name a month at or after the last one so far.
- That no route at all gives away one of the secrets above, or lets a user at another's data. src/privacy.tests plays a scene in two worlds that differ only in a secret, and compares all that outsiders are sent as they try each read and write. It and src/access.tests find a new export by themselves.
- That allowed steps succeed, such as deleting a disabled account's listing or approving a move that leaves one's own payments as they are, that an address does appear once both have agreed, that proposals lapse when they should and only then, that proposing is refused while a no stands, the moving day's rules, the daily limit on proposals, the day that a fourth proposal is told, and the emails.
- That emails keep the order of events through outages and restarts, and that one full or hanging mailbox holds up no other. src/mail_order.tests draws the steps and the outages. The tests stop at the relay, which could still deliver them in another order.
- That the work of a member's call grows no faster than the listings and swaps.
- Screens that are out of date, people acting at once, lost replies and restarts.

That only the office can set someone else's name is checked on each change as it runs, and isn't proved.

## The code
src/ is the server. Start at state.stet for the data, rules.stet for its rules, access.stet for who may see and do what, and secrets.stet for what each user may know. site/src/ is the page, which starts in app.stet, and share/ has what both use. The .tests files are the tests.

The page uses Stet's look, data tables, dialogs, tabs, toasts and icons. Matches and listings to check are cards and not tables, since each has a drawing or a description to read. The cost bars are drawn by hand, since there's no part for charts.

## Putting it online
Stet's pages are experimental, and `stet doc KNOWN.pages` lists their known bugs.

For a hosting service, run `stet release --verify --target x86_64-linux-gnu` and then `stet deploy docker`, which adds a Dockerfile and out/backup. Ship everything in out/, and give it these settings. `stet doc DEPLOY BACKUPS` has the rest.
- HOST=0.0.0.0 serves other machines, and PORT is 8080 by default. HOSTS lists the names that people call it by, separated by commas, such as notes.example.com or a router's nas.lan or nas.fritz.box. The server refuses any other, apart from an address or a local name such as localhost.
- STET_BEHIND_PROXY=https says that a proxy in front of it handles TLS. With no proxy, as on a local network, set it to `none`. Passwords and cookies then travel unencrypted.
- DATA is the folder that it saves in, which has to be on a disk that lasts. After the first start, set DATA_THERE=1, so that it won't start empty if that disk is missing. Back it up with `out/backup --from FOLDER --to NEW_FOLDER`, and never with cp.
- ADMIN_EMAIL and ADMIN_PASSWORD add an admin. Use an address that's yours, since its mail can reset the password. If no admin can sign in, a new address adds another.
- SMTP is the mail relay's HOST:PORT, and SMTP_LOGIN is user:password@HOST if it needs a login. MAIL_FROM is the sender's address, and SITE_URL is where a mail's links lead.

Once anyone has chosen a number of years, or a contribution has ended early, a release from before there were terms may refuse to start on the data. So take a backup before you upgrade from one. A release from before a decline could be taken back can't read the email about that, so let any such email go out before you go back to one.
