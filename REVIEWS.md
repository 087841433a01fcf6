# Reviews

## 9 January 2027, after "Let the office take back a decline"

**No bug found.**

### What I tried
- The built server, with 600 listings. 59,900 pairs of listings gave the same match and contribution as a separate model. Of 745 proposals accepted by 12 callers at once, 50 were agreed, with no flat in two. Those were declined, taken back by three callers at once, and completed, with the server killed twice. Each came back once, and the sums for six months up to 2057 were right.
- A visitor and an uninvolved member, a repeated request, amounts and years just outside their limits, and a clerk who invites or withdraws someone else's account.
- The page: a figure that changes behind an open question, a rent that changes as the office checks it, two tabs editing one listing, a lost or late reply with a restart, a list left open over a month's end, odd months in the address, a phone's width and both printouts.

### For the owner to decide
I saw each of these, and no rule forbids it. Helga and Emre are TICKET.md's, at €150 for 5 years. The most harmful comes first.

1. **A swap can come back after a household has backed out.** After the decline, they agree the same swap again, and Emre calls it off. The office takes back the old decline, and approves straight away. Emre can then no longer call it off, and after the handover he's listed as paying €150. If he turns a new proposal down instead, taking back shows Helga his address again, with a phone number that he has entered since. This is NOTES.md's open question.
2. **In a second swap, the figures that a household agrees to leave out its earlier contribution.** Helga now pays €720, less Emre's €150, so €570. With a saving of 0, she's offered a smaller flat at €600 as "€120 less than today", though she'd pay €30 more. Emre, with a budget of €1,400, is offered one at €1,400, and would pay €1,550 with what he owes Helga. The listing form warns them, as NOTES.md says, but neither the match nor the question that they say yes to does.
3. **A late handover changes the lists for past months.** Helga's second swap has a moving day of 1 June, and its handover is recorded on 10 August. Until then, June's and July's lists have Emre paying her €150. Afterwards both are empty, and nothing shows that he may have paid €300 too much.
4. **A decline that's taken back after the moving day can't get that day back.** The swap is approved for 1 April, declined by mistake on 2 April, and taken back at once. 1 April is then refused as past. With 2 April, payments begin in May, so Helga has no contribution for April, though she moved on the 1st.
5. **An admin can decide on their own swap with a second account.** Emre, as an admin, invites another address of his to the office, and with it ends his own contribution before its first month. Helga sees only "the office".
6. **A decline from an old screen can undo a taking back, with no warning.** A clerk has "Decline this swap" open in a hidden tab. A colleague declines the swap, and an hour later takes that back. The clerk returns and presses "Decline it", and the swap is declined again. A decline that's held up on the network does the same. It can be taken back again.
