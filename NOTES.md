# Notes

## Open questions
None.

## Rules that always hold

### Money
1. The suggested contribution is the smallest amount, possibly zero, that gives the downsizer the saving they stated, for as long as it runs.
2. The growing household's new rent plus the contribution is never over its budget, and the term is never longer than it would pay. If either would be, there's no match.
3. Nobody pays more by moving to a smaller flat while the contribution runs, and nobody gets a contribution that's more than their new rent.
4. Once a swap is proposed, its flats, its rents, its contribution and the term that was offered never change.

### Agreeing
5. A swap is agreed only when each household has said yes itself, to the listings as they stand.
6. A flat is in only one agreed swap at a time, even if two accounts list it.
7. A listing, with its address and phone number, can't be changed, paused or deleted while it's in an agreed swap.
8. Only the office approves an exchange, only after both households have agreed, and never one that's their own.
9. Only you can change what your listing says. Only the office can let it onto the board, and never their own.
10. A flat's facts and rents are on the board only as the office last checked them. A listing that an earlier release left checked counts as checked as it stood then.
11. Nobody makes a fourth proposal to the same account within 30 days (720 hours). Each counts however it ended, even if an earlier release saved it, and editing, deleting or relisting resets nothing.
12. Nobody but you can delete your listing while your account is enabled, except by the handover.

### Who sees what
13. Your address and phone number appear only while you're in a swap that both have agreed to, and only to the other household and the office.
14. Other members don't see your name, email address or flat number until you've both agreed.
15. Nobody else is shown your budget or the longest you'd pay, and no other member is shown your current rent or your saving. Another household can still work out your figure from its matches, with no limit on its tries, and the listing form says so.
16. A proposal is seen only by its two households, and nobody else can tell that there is one. The office may learn only that a decline can't be taken back (rule 23).

### Payments
17. You're never listed as paying another amount, or for more months, than you saw when you said yes.
18. A completed swap's contribution is listed exactly once for each month of its term, and in no other, unless the office ends it early or its receiver completes another swap. Disabling an account changes no payment.
19. Only the office ends a contribution early, with a reason, and never their own. The last month that it names is the current one in Berlin or later, and earlier than the last month so far.
20. Only its two households and the office see a swap's payments, and the office's list has no address, saving or budget. Of a receiver's next swap, the payer learns only that they've moved, and so which month is the last. A new partner isn't told of an earlier contribution.

### Taking back a decline
21. Only the office takes back a decline, within 14 days (336 hours) of it, and never for their own swap. No other way in which a swap has ended can be taken back.
22. A swap that comes back has the contribution and the term that you said yes to.
23. A swap never comes back if either household has turned down, withdrawn or called off any swap between the two since its decline, even under an earlier release. The office is refused in the same words as for a changed listing.

### Second swaps
24. Before you say yes, you're shown what you'd pay in all, with your earlier contributions, and the other household learns nothing of those.
25. No step that you take with your office account ends your own payments early. So nobody approves a swap, changes its day or records its handover if, with that moving day, it would shorten a contribution that they pay. They're told that a colleague has to.

### Mail
26. Your emails about a swap go out in the order of events, and one person's undeliverable mail holds up nobody else's.

| Who | Sees | Does |
|-|-|-|
| A visitor | How the board works | Joins, or signs in |
| Someone whose listing isn't checked | Their own listing and swaps | Writes, changes or deletes their listing |
| A member with a checked listing | Also the flats on the board, with no names, and what each match would cost them | Also pauses their listing, and proposes, agrees to or leaves a swap |
| The office (staff) | The board, each listing's owner, flat number and rents, the swaps that were agreed, and each month's payments | Checks listings, approves or declines exchanges, takes back a decline, records handovers, ends contributions early, invites or disables members, and deletes a disabled account's listing |
| An admin | The same as the office | Also gives out roles |

## Other rules that a user would notice
- An account has one listing, which looks for either less space or more.
- A match pairs a downsizer with a growing household that has fewer rooms. Each flat has to have the rooms that its new household asked for, and be step-free if they need that.
- A saving may be zero, and can't be more than the current rent.
- A downsizer says how long they need their saving, and a growing household the longest it would pay: 1 to 30 whole years, or "no end", which is the default and the longest. Listings and swaps that an earlier release saved have no end.
- A contribution's term is the downsizer's choice, so a household that matches sees it. A zero contribution has no term, and years don't affect that match. The board gives the years as the reason only when nothing else is in the way.
- Pressing "For you" on the board gives the matches, cheapest first, then the flats over one's own budget, nearest first, and then the rest, by their reason. A second press gives just the reverse.
- Before saying yes, each household sees the term, the total and what it would pay afterwards, or that there's no end. A downsizer who'd then pay more than today is warned, with the difference. The office sees the term and the total before approving.
- Changing the flat number, district, rooms, area, floor, step-free access, balcony or either rent sends a listing to be checked again, and changing it back doesn't restore the check. So does saving a listing that the office sent back. Once it's checked, it goes on the board even if it was paused. The form says which changes those are.
- The description, what the household needs, its years, the address and the phone number can change with no check.
- Open proposals lapse when either listing changes or leaves the board, or when either flat goes into another agreed swap. A change of address or phone number doesn't end them.
- If two households propose to each other, that's an agreement.
- Someone who was turned down can't ask the same household again while both listings say what they said then. Any later proposal between the two ends that no for good.
- A household can make 20 proposals in 24 hours, and three to any one account in 30 days. A fourth is told the day and the time in Berlin at which that second limit ends, even if the daily one applies too. While a no stands, they're told of the no instead.
- Agreeing to a proposal, even by proposing the same swap back, counts towards neither limit, and neither refuses it.
- Either household can call off an agreed swap until the office approves it. After that only the office can, and it has to give a reason.
- The office confirms before it takes back a decline, even one that an earlier release saved, and gives no reason. The same swap is then agreed again, with no moving day and without the reason for the decline. Its history keeps the decline, and says that the office took it back. Another decline starts the 14 days anew. Taking one back counts towards neither limit on proposals, and neither refuses it.
- A decline can't be taken back while either flat is in another agreed swap (rule 6), or unless both listings are on the board and say just what was agreed to (rule 5). A new address or phone number doesn't count as a change. The office is told that either a listing has changed or left the board, or a household has said no (rule 23), but not which, or whose. Nor can it be taken back once either household has completed a later swap (rule 18). The page offers it all the same, and the refusal says why.
- A later swap between the two isn't in the way if it's still proposed, has lapsed or was declined, or if the office called it off by disabling an account. A swap that an earlier release let come back after a no stays.
- When a swap comes back, both households' open proposals lapse, as at any agreement, and the office isn't told of them.
- The office sets a moving day, which can't be in the past in Berlin, and may move it. From that day on it can record the handover, which deletes both listings and their addresses.
- There are twelve whole payments a year. The first is for the first calendar month that begins on or after the moving day. From approval on, a swap's page and printout have the first and last month, the number of payments and the total.
- The office's list for a month, by default the current one in Berlin, has each completed swap with a payment in it, and their sum. It goes by the payer's flat number and then the receiver's. Those are the flats that they last moved into, even in the list for an earlier month. It downloads as a CSV file, in which no name can run as a formula.
- The office confirms before it ends a contribution. If the last month is before the first, nothing is paid. Both households see the reason, and the new months and total beside what was agreed. If the office ends it again, sooner still, the new reason replaces the old.
- When a receiver completes another swap, the contribution to them ends with the month before that swap's first month, even if that swap has no contribution, unless it ends by then anyway. That goes by the moving day, however late the handover is recorded, and covers swaps that an earlier release completed, for which no email is sent. A payer who swaps again goes on paying.
- Matching counts neither. A member's listing form, and the office's page for a swap that's agreed or approved, say what would end and what's still owed.
- A household's own figures count each earlier contribution that its listing form warns of today, whatever the moving day. A match's card and page, the question before a yes, and a swap's page until it's over say what it pays today in all, what it would pay in all, and the difference. If that's over its budget or short of its saving, it's warned, with the amount, and can still say yes. The bars, and an open swap's line under My swaps, count them too.
- Other figures on those screens and on the board say so if they leave an earlier contribution out. What a household would pay after a new term leaves out what it still owes. A swap that's over shows just its own figures, and so does the office's page.
- Disabling an account takes its listing off the board, and ends its swaps that aren't yet approved.
- Anyone in the office can then delete that listing from its list, after confirming, unless it's in an approved swap. The address and phone number go with it, unseen. Past swaps stay as they are, and no email is sent.
- People get an email when their listing is checked, when a newly checked flat matches theirs, and when someone else moves their swap on. Both households get one when the office takes back a decline. They also do when it ends their contribution, and the payer does when the receiver's move ends it. Only the email about an end goes to a disabled account too, since its payments go on. The office gets one at 8:00 on each day that a listing or a swap is waiting for it. No email has a name, an address or a figure in it.
- An email that's still waiting is left out once its swap has moved on, or once its listing is no longer checked or sent back as it says. One about an early end never is. Any email is given up once it has failed for three days.

### What the cooperative has decided
- Only the suggested figure can be agreed, so a household that wants another changes its saving or its budget. A later rent increase doesn't change it, and the app moves no money.
- Anyone may join, and sees no flat until the office has checked their listing.
- Rents are warm, with service charges and heating.
- A flat is free again after its handover, and its new occupant may list it.
- The office doesn't see or check an address before both households agree. It may work out a saving from a rent and a contribution.
- A former partner may recognise a later listing, by the account's id that's sent with it.
- Someone in the office may have a listing. They can't check it, decide on their own swap or shorten their own payments (rule 25), and otherwise see and do all that the office does. So they can decline their receiver's next swap, or take that back.
- Nobody can block another member.
- Accounts and swaps, with their names, rents, savings and budgets, are kept for good.
