# Notes

## Open questions
None.

## Rules that always hold
Each ends with the file and the function where its check is. src/state.stet calls those in `rules`, under these same numbers.

### Matching
1. The suggested contribution is the smallest amount, possibly zero, that gives the downsizer their saving for as long as it runs. So meanwhile nobody pays more for a smaller flat, and nobody gets more than their new rent. (`rules.contributions_are_fair`, `contribution.suggest`)
2. The growing household's new rent plus the contribution is never over its budget, and the term is never longer than it would pay. If either would be, there's no match. (`rules.contributions_are_fair`, `rules.terms_are_short_enough`, `matching.fit`)
3. A swap pairs a downsizer with a growing household that has fewer rooms. Each flat has the rooms that its new household asked for, and is step-free if they need that. (`rules.flats_suit`, `matching.fit`)

### Listings
4. Only you can change what your listing says, and nobody but you can delete it while your account is enabled, except by the handover. Your address is kept just as long as your listing. (`rules.only_own_listing`, `rules.only_own_contact`, `rules.listings_have_addresses`)
5. Only the office lets a listing onto the board, and a flat's facts and rents are there only as it last checked them. (`rules.office_checks_listings`)
6. A listing, with its address and phone number, can't be changed, paused or deleted while it's in an agreed swap. The handover deletes both listings. (`rules.agreed_listings_stay`, `rules.agreed_addresses_stay`, `rules.only_handovers_delete`)

### Agreeing
7. A swap is agreed only when each household has said yes itself, to the listings as they stand. (`rules.swaps_move_in_order`, `rules.agreed_as_listed`)
8. Once a swap is proposed, its flats, rents, contribution and term never change, even if it comes back after a decline. You're never listed as paying another amount, or for more months, than you saw when you said yes. (`rules.swaps_move_in_order`, `proposals.meaning_of_yes`, `payments.due_in`)
9. Before you say yes, you're shown what you'd pay in all, with your earlier contributions. (`yes_dialog.says_yes`, `second_swaps.tests`)
10. A flat is in only one agreed swap at a time, even if two accounts list it. (`rules.one_agreed_swap_per_flat`)
11. Nobody makes a fourth proposal to the same account within 30 days (720 hours). Each counts however it ended, and editing, deleting or relisting resets nothing. (`rules.nobody_is_pestered`)

### The office
12. Only the office approves or declines a swap and sets its moving day, and only after both households have agreed. (`rules.swaps_move_in_order`, `rules.only_office_writes_on_swaps`)
13. Only the office takes back a decline, within 14 days (336 hours) of it. No other way in which a swap has ended can be taken back. (`rules.swaps_move_in_order`, `rules.declines_are_taken_back_in_time`)
14. A swap never comes back if either household has turned down, withdrawn or called off any swap between the two since its decline. (`rules.nothing_comes_back_after_a_no`)
15. Nobody in the office decides their own case. They can't check their own listing, decide on their own swap, take back its decline or end its contribution. No step of theirs ends their own payments early, so they can't approve a swap, change its day or record its handover if that moving day would shorten a contribution that they pay. They're told that a colleague has to. (`rules.office_checks_listings`, `rules.swaps_move_in_order`, `rules.only_office_ends_early`, `rules.payers_leave_it_to_colleagues`, `rules.keeps_payments_of`)

### Payments
16. A completed swap's contribution is listed exactly once for each month of its term, and in no other, unless the office ends it early or its receiver completes another swap. Disabling an account changes no payment. (`payments.due_in`, `schedules.of`)
17. Only the office ends a contribution early, with a reason. The last month that it names is the current one in Berlin or later, and earlier than the last month so far. (`rules.only_office_ends_early`, `rules.ends_only_come_sooner`)

### Who sees what
18. Your address and phone number appear only while you're in a swap that both have agreed to, and only to the other household and the office. (`secrets.address_is_secret`)
19. Other members don't see your name, email address or flat number until you've both agreed. (`secrets.name_is_secret`)
20. Nobody else is shown your budget or the longest you'd pay, and no other member is shown your current rent or your saving. Another household can still work out your figure from its matches, with no limit on its tries, and the listing form says so. (`secrets.figures_are_secret`)
21. A proposal is seen only by its two households, and nobody else can tell that there is one. If a no keeps a decline from being taken back, the office is refused in the same words as for a changed listing, and isn't told which it was, or whose. (`secrets.proposal_is_secret`, `secrets.same_way_back`)
22. Only its two households and the office see a swap's payments, so a new partner learns nothing of an earlier contribution. The office's list has no address, saving or budget. Of a receiver's next swap, the payer learns only that they've moved, and so which month is the last. (`secrets.early_end_is_secret`, `secrets.others_swap_is_secret`)

### Mail
23. Your emails about a swap go out in the order of events, and one person's undeliverable mail holds up nobody else's. (`notices.send_queued`, `notices.tests`)

## Other rules that a user would notice

### Accounts
- Anyone may join, and sees no flat until the office has checked their listing. Nobody can block another member.
- The office sees the board, each listing's owner, flat number and rents, and the swaps that were agreed. It invites and disables members, and only an admin gives out roles.
- Someone in the office may have a listing. Apart from rule 15, they see and do all that the office does, so they can decline their receiver's next swap, or take that back.
- Disabling an account takes its listing off the board, and ends its swaps that aren't yet approved. The office can then delete that listing, after confirming, unless it's in an approved swap. The address and phone number go with it, unseen, and no email is sent.
- Accounts and swaps, with their names, rents, savings and budgets, are kept for good.

### Listing a flat
- An account has one listing, which looks for either less space or more. Its owner can pause it once it's checked.
- Rents are warm, with service charges and heating. A saving may be zero, and can't be more than the current rent.
- A downsizer says how long they need their saving, and a growing household the longest it would pay: 1 to 30 whole years, or "no end", which is the default and the longest. Listings and swaps from before there were terms have no end.
- Changing the flat number, district, rooms, area, floor, step-free access, balcony or either rent sends a listing to be checked again, and changing it back doesn't restore the check. So does saving a listing that the office sent back. Once it's checked, it goes on the board even if it was paused. No other change needs a check, and the form says which do.
- A flat is free again after its handover, and its new occupant may list it.

### The board and its figures
- A contribution's term is the downsizer's choice. A zero contribution has no term, and years don't affect that match. The board gives the years as the reason only when nothing else is in the way.
- The board opens with the matches, then the flats that only money or years are in the way of, and then the rest, each by their rooms. Pressing "For you" gives the matches, cheapest first, then the flats over one's own budget, nearest first, and then the rest, by their reason. A second press gives just the reverse.
- Before saying yes, each household sees the term, the total and what it would pay afterwards, or that there's no end. A downsizer who'd then pay more than today is warned, with the difference. The office sees the term and the total before approving.

### Proposing and approving
- Only the suggested figure can be agreed, so a household that wants another changes its saving or its budget. A later rent increase doesn't change it.
- If two households propose to each other, that's an agreement.
- Open proposals lapse when either listing changes or leaves the board, or when either flat goes into another agreed swap, even one that comes back. A new address or phone number doesn't count as a change.
- Someone who was turned down can't ask the same household again while both listings say what they said then. Any later proposal between the two ends that no for good.
- Besides rule 11, a household can make 20 proposals in 24 hours. A fourth to one account is told the day and the time in Berlin from which it may ask again, even if the daily limit applies too. While a no stands, it's told of the no instead.
- Neither limit counts or refuses an agreement, even one that's made by proposing the same swap back or by taking back a decline.
- Either household can call off an agreed swap until the office approves it. After that only the office can, and it has to give a reason.
- The moving day can't be in the past in Berlin, and the office may change it. From that day on it can record the handover.

### Taking back a decline
- The office confirms, and gives no reason. Neither household is asked again. The same swap is agreed again, with no moving day and without the reason for the decline. Its history keeps the decline, and says that the office took it back. Another decline starts the 14 days anew.
- Rules 7 and 10 apply, so both listings have to be on the board, say just what was agreed to, and be in no other agreed swap. It's also refused once either household has completed a later swap. The page offers it all the same, and the refusal says why.
- A later swap between the two isn't a no if it's still proposed, has lapsed or was declined, or if the office called it off by disabling an account.

### Paying
- There are twelve whole payments a year. The first is for the first calendar month that begins on or after the moving day. From approval on, a swap's page and printout have the first and last month, the number of payments and the total.
- The office's list for a month, by default the current one in Berlin, has the sum of its payments. It goes by the payer's flat number and then the receiver's. Those are the flats that they last moved into, even in the list for an earlier month. It downloads as a CSV file, in which no name can run as a formula.
- The office confirms before it ends a contribution. If the last month is before the first, nothing is paid. Both households see the reason, and the new months and total beside what was agreed. If the office ends it again, sooner still, the new reason replaces the old.

### Second swaps
- When a receiver completes another swap, the contribution to them ends with the month before that swap's first month, even if that swap has no contribution, unless it ends by then anyway. That goes by the moving day, however late the handover is recorded. A payer who swaps again goes on paying.
- Matching counts no earlier contribution. A member's listing form, and the office's page for a swap that's agreed or approved, say what would end and what's still owed.
- A household's own figures count each earlier contribution that its listing form warns of today, whatever the moving day. A match's card and page, the question before a yes, and a swap's page until it's over say what it pays today in all, what it would pay in all, and the difference. If that's over its budget or short of its saving, it's warned, with the amount, and can still say yes. The bars, and an open swap's line under My swaps, count them too.
- Other figures on those screens and on the board say so if they leave an earlier contribution out. What a household would pay after a new term leaves out what it still owes. A swap that's over shows just its own figures, and so does the office's page.

### Emails
- People get an email when their listing is checked, when a newly checked flat matches theirs, and when someone else moves their swap on or takes back its decline. Both households get one when the office ends their contribution, and the payer does when the receiver's move ends it. The office gets one at 8:00 on each day that a listing or a swap is waiting for it.
- Only the email about an early end goes to a disabled account too, since its payments go on. No email has a name, an address or a figure in it.
- An email that's still waiting is left out once its swap has moved on, or once its listing is no longer checked or sent back as it says. One about an early end never is. Any email is given up once it has failed for three days.
