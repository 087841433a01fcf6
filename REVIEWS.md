# Reviews

## 9 January 2027, a second review of the same code

**One small bug found.**

### The bug
**Sorting the board by "For you" puts amounts in the wrong order.** Emre is TICKET.md's. Three flats like Helga's are on the board, with new rents of €800, €980 and €1,090. He opens Board, and presses the heading "For you".
- **The right answer** is the matches at €950, €1,130 and €1,240, in that order, since that's what each would cost him. A second press should reverse it.
- **The program** gives €1,130, €1,240, €950, so the cheapest comes last. A second press gives €950, €1,240, €1,130. I saw it on the built server in Chromium. The figures themselves are right.

### What I tried
- Upgrades: data from two earlier releases, with swaps at six stages and a disabled member, opened by this one, directly and through the releases between. An old decline was taken back, and the release before this one still started afterwards.
- Accounts: joining or being invited with an address that's taken, invited or disabled, addresses with umlauts, ADMIN_EMAIL set to a member's, and a page left open while its user is demoted or disabled.
- Mail: a relay that's down, and the office's reminder over the change to summer time and with the server down at 8:00.
- The listing form: odd numbers, switching between less and more space, and typing that's kept over a reload, a closed tab or an agreement.
- 3,000 listings in Chromium, where the matches, the board, the office's lists and People each opened in about a second or less, and the tables' sorting and searching.
- Names that look like formulas in the CSV file, a clock set back between two swaps, and that a deleted address leaves the server's files within two days, even with restarts.

I couldn't try README.md's Docker and backup steps, since `stet deploy docker` needs a tool that wasn't installed.

### For the owner to decide
I saw each of these, and none is in the review below. The most harmful comes first.

1. **A payer who works in the office can cut their own payments short, through the receiver's next swap.** Emre is in the office, and pays Helga €150. A colleague approves her swap with Jonas for 1 December. On 1 June, Emre changes the day to 1 June and records the handover. His last month is then May and not November, which saves him €900, and it can't be undone. Rule 19 says that nobody ends their own contribution, but the cooperative has decided that he's only kept from his own swap.
2. **After a mail outage, the last email can say "declined" about a swap that's agreed.** While the relay is down, the office declines a swap, and takes that back a minute later. Both households get "The office has taken back its decline of your swap", and then "The office has declined your swap", which has the later date too. Someone who trusts that won't know to call the swap off before the office approves it. The link shows the true state.
3. **A flat's old listing can go on the board after its handover.** Hans, who lives with Helga, listed flat 1 too, and his listing is still waiting. After the handover, the office can put it on the board, at Helga's old rent, with no hint that Emre has moved in since it was sent. Only the office's register would show that.
4. **Nobody can correct the name or the email address of an account that's in use.** The office checks both against its register, and a name goes on the payments list for years. Inviting the same address again is refused, and so is joining with it again. So a mistyped name stays, unless its owner starts over with another address.

## 9 January 2027, after "Let the office take back a decline"

**No bug found.**

### What I tried
- The built server, with 600 listings. 59,900 pairs of listings gave the same match and contribution as a separate model. Of 745 proposals accepted by 12 callers at once, 50 were agreed, with no flat in two. Those were declined, taken back by three callers at once, and completed, with the server killed twice. Each came back once, and the sums for six months up to 2057 were right.
- A visitor and an uninvolved member, a repeated request, amounts and years just outside their limits, and a clerk who invites or withdraws someone else's account.
- The page: a figure that changes behind an open question, a rent that changes as the office checks it, two tabs editing one listing, a lost or late reply with a restart, a list left open over a month's end, odd months in the address, a phone's width and both printouts.

### For the owner to decide
I saw each of these, and no rule forbids it. Helga and Emre are TICKET.md's, at €150 for 5 years. The most harmful comes first.

1. **A swap can come back after a household has backed out.** After the decline, they agree the same swap again, and Emre calls it off. The office takes back the old decline, and approves straight away. Emre can then no longer call it off, and after the handover he's listed as paying €150. If he turns a new proposal down instead, taking back shows Helga his address again, with a phone number that he has entered since. This is NOTES.md's open question.
2. **In a second swap, the figures that a household agrees to leave out its earlier contribution.** Helga now pays €720, less Emre's €150, so €570. With a saving of 0, she's offered a smaller flat at €600 as "€120 less than today", though she'd pay €30 more. Emre, with a budget of €1,400, is offered one at €1,400, and would pay €1,550 with what he owes Helga. The listing form warns them, as NOTES.md says, but neither the match nor the question that they say yes to does.
3. **A late handover changes the lists for past months.** Helga's second swap has a moving day of 1 June, and its handover is recorded on 10 August. Until then, June's and July's lists have Emre paying her €150. Afterwards both are empty, and nothing shows that he may have paid €300 too much.
4. **A decline that's taken back after the moving day can't get that day back.** The swap is approved for 1 April, declined by mistake on 2 April, and taken back at once. 1 April is then refused as past. With 2 April, payments begin in May, so Helga has no contribution for April, though she moved on the 1st.
5. **An admin can decide on their own swap with a second account.** Emre, as an admin, invites another address of his to the office, and with it ends his own contribution before its first month. Helga sees only "the office".
6. **A decline from an old screen can undo a taking back, with no warning.** A clerk has "Decline this swap" open in a hidden tab. A colleague declines the swap, and an hour later takes that back. The clerk returns and presses "Decline it", and the swap is declined again. A decline that's held up on the network does the same. It can be taken back again.
