# Reviews

## 2027-01-09, at b9e7113
**No bug found.** Some documented rules could still hurt a user, and they're listed below.

### What I tried
All of it went through the Go package, on a release build.
- 1.8 million random calls against a model of my own, comparing cash, routes, debts, corrections,
  repayments and statements after each, with restarts. Urgent errands were compared with a full search.
- 900 snapshots that three earlier builds wrote, including the first release. Each loaded as the same state.
- A snapshot cut at every byte, with each bit flipped, and doubled, and files of zeros. All were refused.
- Ids with NULs, accents, emoji and 100,000 bytes, and ids whose buffers the caller then overwrites.
- 64 goroutines reading, saving and sending the same correction. It counted once.
- Size: 3 million orders (11 s, and 2.4 s to load), ten years of one courier's daily statements (15 s),
  advice with 300,000 cash points (0.4 s) or 10,000 stops (1.3 s), 200,000 tied candidates, and cash
  near 10^18 pesos. I didn't try running out of memory.

### For the owner to decide
Each does what NOTES.md says, and I saw each. The worst is first. Ana and Beto start with 100,000 and
a limit of 200,000.

1. **A report against the wrong order or courier can't be undone.** Correcting it to zero puts the cash
   right, but it has still been made.
   - Ana has c (purchase 90,000) and d (5,000). Her payment for d is reported against c, corrected to
     zero, and reported against d. The 90,000 that she has yet to pay is now off her route, so a further
     purchase of 80,000 is approved. She has 95,000 for purchases of 170,000, and nothing is urgent.
     Her real report for c is then a conflict, and c can't be withdrawn.
   - The same goes for a report before the offer. After Ana's pickup of c is reported and corrected to
     zero, c is approved for her with a purchase of 150,000, and with no pickup on her route.
   - Beto has c, and a pickup is reported for him by mistake and corrected to zero. It still counts as
     his start, so c can't be given to Ana. If she pays 40,000 for it, delivers it and collects 45,000,
     she's owed the 40,000 as a lost purchase, and settling repays it.
   - Beto's deposit is reported for Ana, and corrected to zero. The bank's notice is then a conflict for
     Beto for good, so dispatch has to make up another id.

   Should dispatch be able to take a report back?
2. **Settling can make a mistyped pickup permanent.** Ana pays 4,000, it's reported as 40,000, and the
   order is canceled. Settling repays 40,000 from her cash without being asked. The correction to 4,000
   is then `ErrAlreadyRepaid`, though the ticket says that it counts. Her record shows 20,000 to hand in
   where 92,000 is right. This is the first open question in NOTES.md. Should a repayment be reversible?
3. **An old correction can count twice.** A deposit of 50,000 is corrected to 5,000 by mistake, and back.
   If the first correction is then sent again, it's `Counted`, and Ana is said to carry 95,000 and not
   50,000. The ticket rules out ids, so is dispatch sure never to resend one late?
4. **A route still counts on cash that another courier has collected.** Ana has a, which collects 80,000,
   and Beto reports its handover. A purchase of 150,000 is then approved for Ana, who will have 100,000,
   and she's told to carry on. The only sign is Beto's `Unplanned`. Is dispatch sure to act on that?
5. **A courier who is `Stuck` is never sent to deposit.** Ana carries 900,000, and has a handover of
   80,000 left when her limit drops to 70,000. She gets no errand. Should she deposit what she can?
6. **A debt that's corrected to zero leaves the list,** so `Debts` shows no trace of it. This is the
   second open question in NOTES.md.

The owner has already accepted two more, and both are as described. An order that's canceled after its
handover is still owed in full. A snapshot that's edited and given a new checksum may load, even with
a higher limit. None of 12,506 such edits that loaded made a later call stop.
