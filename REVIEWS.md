# Reviews
The owner has since decided every gap below. The first review's gaps 1, 3, 5 and 6 and the second's gap 2 changed the rules, and the second's gap 3 changed README.md's advice. The rest stay as the sign answers them. README.md and NOTES.md say what holds today.

## 2027-01-09, after `UPDATE` was added
**No bug found.** All of this was tried on the built program, over TCP:

- About 250,000 drawn requests (updates, renewals, queues, heat, failed pixels and time) against a separate model of README.md, NOTES.md and the ticket. Statuses, refusals, `LIST` and `VIEW`'s pixels all agreed.
- About 12,500 drawn messages, on boards that kept failing and being repaired, against a separate search. The font, the number of pages, the words and whether there's a layout all agreed.
- Odd text and numbers, CRLF, lines of 1,024 and 1,025 bytes, an `UPDATE` that's cut short, HTTP, a client that never reads, eight clients updating at once on a real clock, and the end of the manual clock.
- 10,000 of the longest messages, each updated three times: 254 MB, which didn't grow. On the largest board with 64 active messages, one `PIXELS` took about 30 ms if they were ordinary, and up to a second if they were the longest.

### For the owner to decide
README.md or NOTES.md names each of these gaps, but they could hurt a user. The worst is first. Each starts on a new sign of the default size, with a manual clock, after `STORE t ROAD CLOSED [page] TO TRUCKS`.

1. **An accepted update may never show, even on a sign with nothing else to do** (NOTES.md's second question). After `ACTIVATE t 10 7 share` and `ADVANCE 2000`, `UPDATE t BRIDGE OUT [page] TO TRUCKS` answers `OK showing`, with `remaining_ms=5000`. Two seconds later the sign is blank, and `STATUS t` is `expired shown_ms=4000 passes=1`. BRIDGE OUT never showed, and nothing says so, against rule 2. Obeying `too_short` leads here too: start with a lifetime of 4, and the update is refused with `needs 4 seconds`. Renew for 4, and it's accepted, and never shows. Should the turn come afresh, or the update be refused?
2. **A correction can be refused, so that the wrong words stay up** (NOTES.md's first question). After `ACTIVATE t 10 120` and `ADVANCE 1000`, `UPDATE t [seconds=60] ROAD OPEN [page] TO TRUCKS` is `too_short`, and ROAD CLOSED stays for its 119 seconds. With the default seconds, that can only happen in a lifetime's last four. The ticket lists no such refusal, so a client may not expect it. Is it wanted?
3. **Updates can starve a queue.** Store `a` as `[seconds=15] DOWNTOWN 12 MIN [page] AIRPORT 20 MIN`, and activate `a` and then `t` with `10 4000 share`. Update `a` every 20 seconds, adding `[page] DELAYS` and dropping it by turns. After an hour, `a` has `shown_ms=3600000 passes=0`, and `t` has `shown_ms=0`. The ticket asks for each fresh turn. Should a turn have a limit?
4. **An update can cost a waiting message its only turn.** Store `a` as `DOWNTOWN 12 MIN`, and send `ACTIVATE t 10 600 share` and `ACTIVATE a 10 7 share`. `UPDATE a DOWNTOWN 12 MIN [page] AIRPORT 20 MIN` answers `OK waiting`. After `ADVANCE 4000` it's `expired shown_ms=0`, though its one page would have shown. Is a reply of `OK` enough?
5. **A changed page may show for just a millisecond.** After `ACTIVATE t 10 6` and `ADVANCE 3999`, `UPDATE t ROAD CLOSED [page] TO BUSES` is accepted. TO BUSES is up for 1 ms, and never comes round again. Should it count as shown?
6. **A driver can read half of each message.** Update `LEFT LANE [page] CLOSED` to `RIGHT LANE [page] OPEN` just as page 2 comes up. The sign has then shown LEFT LANE and OPEN, and counts that as a pass. The ticket asks for the pass to go on. Should it, when a page that has gone by changes too?
7. **Failed pixels can drop a page.** Activate `[font=large] ROAD CLOSED TO TRUCKS` for 2 seconds, and send `PIXELS dead 0 14 96 14`. It now has two pages, and expires after the first. Only `passes=0` tells.
8. **Stuck pixels beyond the borders can add a digit.** On a sign of 36 by 9 that shows `5`, `PIXELS stuck 1 0 2 9` draws a full-height bar to its left, which could be read as a 1. The text doesn't move.
9. **There's no sign-in, and nothing is saved.** Any connection can now reword another's message of priority 255, and a restart forgets every message and its times.

## 2027-01-09, a second review of the same code
**No bug found.** This one looked where the first didn't, again on the built program, over TCP:

- About 37,000 drawn messages against a separate search, this time comparing the line breaks, each line's place and pixels, and which refusal is given. The boards went from 4 by 5 to 256 wide or 64 high, with dead and stuck pixels together, often at the edges. All agreed.
- Requests sent in bulk on one connection, without waiting: 10,000 of the longest `STORE`s, 20,000 `VIEW`s on the largest board, and 300 slow `PIXELS`, during which another client waited at most 44 ms. No reply was lost to a half-close, or to a bad or overlong line behind it.
- The limits of 30 seconds and ten minutes, in real time. A request that timed out stored nothing, and a message outlived its client's connection.
- Pausing the process across an expiry, 15,000 clients at once (about 5,000 got `busy`), eight clients racing to store one name, bad options, and a port that's in use.
- About 17,000 long messages on striped, gridded and speckled boards, looking for a slow layout. With 64 of the slowest active, one `PIXELS` took 0.7 seconds.

The server library takes a connection's first request for HTTP if it looks like `STORE h HTTP/1.1`, and closes it with no reply. That's its way of holding off web pages, so it isn't counted as a bug.

### For the owner to decide
These six follow from rules in README.md or NOTES.md, and aren't among the nine above. The worst is first. Each starts on a new sign of the default size, with a manual clock, after `STORE t ROAD CLOSED [page] TO TRUCKS`.

1. **A stuck column in a space can add a digit.** Activate `DELAY 5 MINS`, and send `PIXELS stuck 45 0 1 28`. It stays `showing`, with a full-height bar just before the 5, which a driver could read as DELAY 15 MINS. Unlike the first review's eighth gap, the bar is inside a cell. It passes because it's one pixel wide, and so nearer to a space than to the large font's thick 1. Breaking the line after DELAY would have hidden it in the letters' strokes. Likewise, on a sign of 14 by 5 that shows `1_5`, `PIXELS stuck 7 4` draws 1.5 with its point one pixel to the right, and that passes too. Should a space have a stricter rule than nearness?
2. **Routine messages can lock out an emergency.** With 64 notices active at priority 1, `ACTIVATE` of WRONG WAY DRIVER at priority 255 is `schedule_full`. Should it displace the lowest, or should some room be kept for it?
3. **A sharing message that's always renewed in time may never show.** Activate six notices of two pages with `10 4000 share`, and send `ACTIVATE t 10 27 share` every 24 seconds. Every reply is `OK waiting`, but after an hour `t` has `shown_ms=0`: it expires early as each turn comes, and the renewal puts it at the back. Alone on the sign, `ACTIVATE t 10 7 share` every 5 seconds leaves the sign blank for 12 minutes of the hour. README.md tells a renewing client to ask for "at least one pass each time", but a sharing message needs one pass more than the time between renewals. Should README.md say so, or the status give the earliest time that it could expire?
4. **A recurring alert can hold a message on its first page, and starve its queue.** Activate `t` and then a message of one page with `10 4000 share`. After every 2 seconds, activate an alert for 1 second at priority 200. After an hour, `t` has `shown_ms=2400000 passes=0`. Drivers saw ROAD CLOSED for 40 minutes and never TO TRUCKS, and the other message has `shown_ms=0`. A plain message of 5 seconds a page fares the same under an alert that's 5 seconds on and 5 off. Should a pass that keeps being interrupted resume, or give up its turn?
5. **A repair can take a message off the sign.** Send `PIXELS dead 0 Y 96 4` for Y of 0, 12 and 24, and activate `ROAD CLOSED TO ALL TRUCKS` with `10 3 share`. It's showing, on one page in the medium font. After `PIXELS ok 0 0 96 28` it has two large pages, so it's at once `expired shown_ms=0`, and the sign is blank, though its layout was still legible. README.md warns that failed pixels may add pages, but not that a repair may. Should a message keep its layout when its lifetime is too short for the new one?
6. **A message can't be kept alive through a fault.** Activate ICE with `200 60`, and send `PIXELS dead 0 0 96 28`. A renewal at 50 seconds is refused as `illegible`, so after a repair at 60 seconds it's `expired`, until its client tries again. Should a renewal be accepted while it's illegible?
