# Reviews

## 2027-01-09, of bfa0d7b

### Bug: a portion goes in twice when I recover from no reply as README.md says
**Input.** After `NEW a` and `STIR a 100`:
1. On one connection, send `RUN a TO 86400` and `PORTION a 500` together, and close it with no reply.
2. At once, on a new connection, send `RUN a FOR 0` and look at `fed`.
3. If that shows `fed=0.000`, send `PORTION a 500` again.

**The right answer** is `fed=500.000` at the end. README.md and the ticket give looking at `fed` as the
way to learn whether a portion went in, and README.md says that once a reply can't be delivered, the
requests behind it don't run. So either step 2 shows the portion, or it never goes in.

**The program** showed `fed=0.000` in step 2, took the abandoned portion afterwards, and replied to
step 3 with `fed=1000.000`, in 20 tries of 20. Nothing warns of it, and a portion can't be taken out.

It isn't only a matter of milliseconds. With the server paused by SIGSTOP, `RUN a TO 60` in step 1, and
a client that gave up after 2 s, it was again 20 of 20. A `PORTION` sent alone was safe in that case,
but not on a busy server. With 600 new clients each sending `RUN b FOR 86400`, I sent one on a new
connection and closed that after 1 s. `RUN a FOR 0` on an older connection didn't show it, and it went
in later, in 5 tries of 5.

### For the owner to decide
Each of these follows README.md or NOTES.md, but could hurt a user.
1. **With `AUTO` on, a feed can wait for good.** `NEW w`, `AUTO w ON`, `STIR w 100`, `JACKET w 89`,
   `FEED w 3000`, `RUN w FOR 86400 UNTIL 1` ends with `feed=waiting` and `stock=34000.000`, though all
   that was fed has reacted and there are 11 °C of room. A second of that rate takes 15 °C, and it isn't
   slowed outside the margin. Should a smaller dose go in, given rule 9?
2. **A waiting feed can't always be turned down.** At second 200 of README.md's cold start, `FEED d 1` is
   `ERR limit`, and the feed later goes on from its old rate of 100. Only `FEED d 0` is sure to work.
3. **A portion goes in with the cooling off and the stirrer stopped,** which is an open question in
   NOTES.md. `NEW p`, `JACKET p OFF`, `PORTION p 8000` is accepted. With `STIR p 30` and a day's run, the
   batch ends at exactly its limit.
4. **A portion that's accepted can still lose the batch,** with `AUTO` off and a warming jacket.
   `NEW x start=20`, `STIR x 100`, `JACKET x 60`, `PORTION x 15000` gives `forecast=95.000`, and
   `RUN x FOR 600` quenches it at second 36.
5. **A small test portion reacts when it hardly should,** since at least 1 mg reacts each second.
   `NEW c start=-50`, `STIR c 100`, `PORTION c 50`, `RUN c FOR 50000` reacts all 50 g, where the
   recipe's half-life gives about 1.4 g.
6. **The estimate can be far more than 0.2 g too high in another recipe.**
   `NEW z capacity=100000000 heat=100`, `STIR z 100`, `PORTION z 500`, `RUN z FOR 86400 UNTIL 1` takes the
   whole day and shows `unreacted=500.000`, though `INSIDE z` shows that all of it has reacted.
7. **A data file that's cut short after a crash loses confirmed commands,** with just a line in the log.
   After 100 portions of 1 g and SIGKILL, I cut off half of what state.1 held, and the server started with
   `fed=45.000`. After a clean stop, it refuses to start on such a file.
8. **Anyone who can connect can drop or quench any vessel,** since there's no sign-in.

### What else I tried, and found right
- 60,000 random commands on 1,500 vessels, half with extreme recipes, against a separate model in Python.
  Amounts included the last milligram that fits the limit or the stock, and one more. Every refusal,
  status, `INSIDE` and `SUMMARY` matched, also after 15 restarts.
- About 80 odd numbers, names and lines, such as huge exponents, 900 digits, other kinds of space, bad
  UTF-8, 1,024 and 1,025 bytes, a line that's cut off, and HTTP.
- 60 clients tipping portions from one stock, 30 making and dropping one name, 1,500 day-long runs at
  once (12 s), 50,000 requests sent together (7 s), and 10,000 vessels through a restart.
- 30 kills and stops under 20 busy clients, which lost no confirmed portion.
- Data files that were damaged, removed, replaced while in use or reached through a link, writes that
  failed and then worked again, and a second server on the same folder. Only item 7 above came of those.

## 2027-01-09, of 3211f30

I looked where the review above didn't, and found no new bug. Its bug is still open: the same steps gave
`fed=1000.000` in 20 tries of 20.

### For the owner to decide
Each of these follows README.md or NOTES.md, but could hurt a user. The numbers go on from the list above.

9. **After `ERR down`, `STATUS` can lack a portion that a restart brings back.** I made the disk fail every
   sync and truncation, and sent `PORTION a 500`. That and `RUN a FOR 0` both got `ERR down`, so the only way
   left to look at `fed` was `STATUS a`, which showed `fed=0.000`. After a kill or a clean stop, and a restart
   on a working disk, it showed `fed=500.000`. Whoever sends the portion again then has it in twice. When
   `RUN a FOR 0` did get `OK`, it was right. README.md calls that the surest way, but doesn't say that
   `STATUS` can be wrong for as long as the disk is down.
10. **A refusal doesn't stop the requests that were sent with it.** Send README.md's cold start together, with
    `AUTO d 1` in place of `AUTO d ON`. That line gets `ERR args`, the rest run, and the batch is quenched at
    second 150. Or send `NEW t`, `STIR t 100` and `PORTION t 500` when `t` is already someone's vessel.
    `NEW` gets `ERR exists`, and the portion goes into theirs.
11. **A script's last line is dropped without a word if it has no newline.** Send `NEW b`, a newline and
    `QUENCH b`, and close the sending side. There's one `OK` and no `ERR`, and `b` isn't quenched.
12. **With `AUTO` off, a batch can be lost one second after an `OK`.** At second 200 of README.md's cold start,
    `AUTO d OFF` is accepted, and `RUN d FOR 1` quenches it. No field of the status says that the jacket
    was being held back. Item 4 has a twin for feed, too: `NEW e`, `STIR e 100`, `JACKET e 61` and
    `FEED e 8000` are accepted, and the first second puts in 8 kg and quenches it.
13. **The summary of a quenched batch looks safe.** The cold start with `AUTO` off is quenched because its
    forecast passed the limit of 100, yet `SUMMARY` has `max_forecast=99.886` and no sign of the quench.
    The ticket that added it asked for just that reply. Only the status has `quenched_at`.

### What else I tried, and found right
- Data from three earlier builds (58a0dca, 957202a and c53fb0d), after a kill and after a clean stop, with
  600 vessels and 8,000 random commands each. The vessels opened as they had been, but for one slowed rate
  that 08c5f23 changed on purpose. Another 5,000 commands got the same replies as from 957202a.
- A kill or a disk error at each write, sync and truncation of the first start on 3,000 old vessels. Going
  back to the old build either showed the same vessels or refused to start.
- Syncs and writes that failed once, several times or for good, with a full or read-only disk. No confirmed
  portion was lost, and only item 9 came of those.
- A million portions from 100 clients into 10,000 vessels (24 s, 3.5 MB on disk), all there after a kill.
  400 copies of a busy data folder each opened with every vessel. 10,000 vessels fit in `STET_MEMORY=16M`.
- SIGTERM during 100,000 requests that were sent together: each one that ran got its reply. 6,001 day-long
  runs behind a closed sending side were all answered, and a client like that held up others by 13 ms at most.
- 60,000 generated amounts against Python's decimals, among them multiples of 2^32, 2^64 and 2^128.
- On the real clock, blank lines before long pauses, and lines in slow pieces. Also a byte-order mark, a bare
  carriage return, a port that's taken, and a data folder that holds other files or another data folder.
- With `AUTO` on, a batch that's loaded at -50 °C and then warmed does finish, after 40 hours of waiting. A
  portion under a stirrer that's already at full speed, and feed with the stirrer at 1%, kept within the limit.
