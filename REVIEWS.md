# Reviews

## 2027-01-09, at b9e7113
**No bug found.** Some documented rules could still hurt a user, and they're listed below.

### What I tried
All of it went through the Go package, on a release build.
- 1.8 million random calls against a model of my own, comparing cash, routes, debts, corrections,
  repayments and statements after each, with restarts. Urgent errands were compared with a full search.
- 900 snapshots that three earlier builds wrote, including the first release. Each loaded as the same state.
- A snapshot cut at every byte, with each bit flipped, and doubled, and files of zeros. All were refused.
- Ids with NULs, accents, emoji and 100,000 bytes, and ids whose buffers the caller then overwrites.
- 64 goroutines reading, saving and sending the same correction. It counted once.
- Size: 3 million orders (11 s, and 2.4 s to load), ten years of one courier's daily statements (15 s),
  advice with 300,000 cash points (0.4 s) or 10,000 stops (1.3 s), 200,000 tied candidates, and cash
  near 10^18 pesos. I didn't try running out of memory.

### For the owner to decide
Each does what NOTES.md says, and I saw each. The worst is first. Ana and Beto start with 100,000 and
a limit of 200,000.

1. **A report against the wrong order or courier can't be undone.** Correcting it to zero puts the cash
   right, but it has still been made.
   - Ana has c (purchase 90,000) and d (5,000). Her payment for d is reported against c, corrected to
     zero, and reported against d. The 90,000 that she has yet to pay is now off her route, so a further
     purchase of 80,000 is approved. She has 95,000 for purchases of 170,000, and nothing is urgent.
     Her real report for c is then a conflict, and c can't be withdrawn.
   - The same goes for a report before the offer. After Ana's pickup of c is reported and corrected to
     zero, c is approved for her with a purchase of 150,000, and with no pickup on her route.
   - Beto has c, and a pickup is reported for him by mistake and corrected to zero. It still counts as
     his start, so c can't be given to Ana. If she pays 40,000 for it, delivers it and collects 45,000,
     she's owed the 40,000 as a lost purchase, and settling repays it.
   - Beto's deposit is reported for Ana, and corrected to zero. The bank's notice is then a conflict for
     Beto for good, so dispatch has to make up another id.

   Should dispatch be able to take a report back?
2. **Settling can make a mistyped pickup permanent.** Ana pays 4,000, it's reported as 40,000, and the
   order is canceled. Settling repays 40,000 from her cash without being asked. The correction to 4,000
   is then `ErrAlreadyRepaid`, though the ticket says that it counts. Her record shows 20,000 to hand in
   where 92,000 is right. This is the first open question in NOTES.md. Should a repayment be reversible?
3. **An old correction can count twice.** A deposit of 50,000 is corrected to 5,000 by mistake, and back.
   If the first correction is then sent again, it's `Counted`, and Ana is said to carry 95,000 and not
   50,000. The ticket rules out ids, so is dispatch sure never to resend one late?
4. **A route still counts on cash that another courier has collected.** Ana has a, which collects 80,000,
   and Beto reports its handover. A purchase of 150,000 is then approved for Ana, who will have 100,000,
   and she's told to carry on. The only sign is Beto's `Unplanned`. Is dispatch sure to act on that?
5. **A courier who is `Stuck` is never sent to deposit.** Ana carries 900,000, and has a handover of
   80,000 left when her limit drops to 70,000. She gets no errand. Should she deposit what she can?
6. **A debt that's corrected to zero leaves the list,** so `Debts` shows no trace of it. This is the
   second open question in NOTES.md.

The owner has already accepted two more, and both are as described. An order that's canceled after its
handover is still owed in full. A snapshot that's edited and given a new checksum may load, even with
a higher limit. None of 12,506 such edits that loaded made a later call stop.

## 2027-01-09, at acf0d2b
**No bug found.** This second review looked where the first didn't, and adds to its list for the owner.

### What I tried
All of it went through the Go package, on a release build from a clean clone.
- 300,000 couriers who did just what `Advise` said to the end of their route, on and off shift, most
  after a cancellation, a stray report or a lower limit. None reached an unsafe stop, or ran two errands
  with no stop between them. Those off shift settled at zero. About 1% were `Stuck` on the way.
- 10,000 sets of reports and cancellations, each sent twice over and in six orders, with restarts. The
  cash, the routes and the amounts owed were the same in every order.
- Running out of memory, by failing each allocation of 26 kinds of call in turn. Each gave `ErrStopped`.
  A read left the state as it was. A change lost it, as README.md warns, even one that would be refused.
- Leaks, over 40,000 of each of those calls and 20,000 threads that ended. There were none.
- `Close` during reads, and reads straight after `Load`, from 16 goroutines, while the host profiled
  itself, recovered from nil pointers and started programs.
- Size: a snapshot of 4.4 GB (17 s to make, save and load), 500,000 ids that differ only at one end or
  in the middle (1.5 s at most), a million withdrawals (2.5 s), and advice with 200 stops and 50,000
  cash points (0.5 s).
- The demo as a module of its own, built static, position-independent, and with `-asan` and `checkptr`.

### For the owner to decide
None breaks a rule in SPEC.md, README.md or NOTES.md, and I saw each. The worst is first. Terms are
low 20,000, target 50,000, high 150,000 and limit 200,000.

1. **A statement's name that's used again looks like a new settlement.** Ana is settled as "saturday",
   the name in README.md's example, and closes with 0. A week later she ends her shift with 80,000, and
   is settled as "saturday". `Settle` returns the old statement, closing with 0, and no error. Unlike a
   report, it has no `Repeated` to tell them apart. The 80,000 waits for a statement with a new name.
   Should it say that it's a repeat, and should the example use a date?
2. **Settling can repay a debt with cash that's already in the bank.** Ana starts with 100,000, and pays
   40,000 for an order that's canceled. She deposits her 60,000, and is settled before the notice comes.
   That marks the 40,000 as repaid from her cash, though she has none. After the notice her cash is
   -40,000, she's still owed 0, and a transfer is `ErrMoreThanOwed`. She only gets the money by
   collecting change, which she's told to do. Should finance be warned to wait for notices?
3. **A mistyped opening cash can't be corrected.** Ana has 100,000, and is enrolled with 1,000,000. She's
   told to deposit 950,000, and is approved for a purchase of 900,000. Enrolling her again is refused,
   and corrections only cover reports. So the way out is a made-up deposit or pickup, which then goes
   on her statement. Should corrections cover enrollment?
4. **`Rank` favors a courier who has just been sent to deposit.** Ana has 180,000, and is told to deposit
   130,000. Until the notice comes, she ranks above Beto, who has 100,000, for a purchase of 90,000, and
   is approved. If she has made the deposit, she can't pay, and is then sent to collect 90,000, urgently.
   Beto could have paid. Will dispatch leave out couriers whose notice is due?
5. **Replaying calls from before a snapshot can count a repayment that was refused.** Ana pays 40,000
   for c, a transfer of 40,000 is refused as she isn't owed it yet, c is canceled, and the state is
   saved. If those three calls are made again after `Load`, the transfer counts, though no money moved.
   README.md says to replay only later calls, but `Save` doesn't say which calls it includes, so a
   service with several goroutines needs a lock of its own to know. Should README.md say so?
6. **A cancellation with a mistyped id succeeds.** Ana has paid 40,000 for "c". Canceling "C" gives no
   error, since an order may be canceled before its offer, and she's owed nothing. Should `Cancel` say
   when it has never heard of the order, as a report does by `Unplanned`?
7. **A service that vendors its modules can't build.** After `go mod vendor`, the build stops with
   `lib/steward.h: No such file or directory`. A `replace` line without vendoring works. Does the
   dispatch service vendor?
