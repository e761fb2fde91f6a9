# Reviews

## 2027-01-09, after `UPDATE` was added
**No bug found.** All of this was tried on the built program, over TCP:

- About 250,000 drawn requests (updates, renewals, queues, heat, failed pixels and time) against a separate model of README.md, NOTES.md and the ticket. Statuses, refusals, `LIST` and `VIEW`'s pixels all agreed.
- About 12,500 drawn messages, on boards that kept failing and being repaired, against a separate search. The font, the number of pages, the words and whether there's a layout all agreed.
- Odd text and numbers, CRLF, lines of 1,024 and 1,025 bytes, an `UPDATE` that's cut short, HTTP, a client that never reads, eight clients updating at once on a real clock, and the end of the manual clock.
- 10,000 of the longest messages, each updated three times: 254 MB, which didn't grow. On the largest board with 64 active messages, one `PIXELS` took about 30 ms if they were ordinary, and up to a second if they were the longest.

### For the owner to decide
README.md or NOTES.md names each of these gaps, but they could hurt a user. The worst is first. Each starts on a new sign of the default size, with a manual clock, after `STORE t ROAD CLOSED [page] TO TRUCKS`.

1. **An accepted update may never show, even on a sign with nothing else to do** (NOTES.md's second question). After `ACTIVATE t 10 7 share` and `ADVANCE 2000`, `UPDATE t BRIDGE OUT [page] TO TRUCKS` answers `OK showing`, with `remaining_ms=5000`. Two seconds later the sign is blank, and `STATUS t` is `expired shown_ms=4000 passes=1`. BRIDGE OUT never showed, and nothing says so, against rule 2. Obeying `too_short` leads here too: start with a lifetime of 4, and the update is refused with `needs 4 seconds`. Renew for 4, and it's accepted, and never shows. Should the turn come afresh, or the update be refused?
2. **A correction can be refused, so that the wrong words stay up** (NOTES.md's first question). After `ACTIVATE t 10 120` and `ADVANCE 1000`, `UPDATE t [seconds=60] ROAD OPEN [page] TO TRUCKS` is `too_short`, and ROAD CLOSED stays for its 119 seconds. With the default seconds, that can only happen in a lifetime's last four. The ticket lists no such refusal, so a client may not expect it. Is it wanted?
3. **Updates can starve a queue.** Store `a` as `[seconds=15] DOWNTOWN 12 MIN [page] AIRPORT 20 MIN`, and activate `a` and then `t` with `10 4000 share`. Update `a` every 20 seconds, adding `[page] DELAYS` and dropping it by turns. After an hour, `a` has `shown_ms=3600000 passes=0`, and `t` has `shown_ms=0`. The ticket asks for each fresh turn. Should a turn have a limit?
4. **An update can cost a waiting message its only turn.** Store `a` as `DOWNTOWN 12 MIN`, and send `ACTIVATE t 10 600 share` and `ACTIVATE a 10 7 share`. `UPDATE a DOWNTOWN 12 MIN [page] AIRPORT 20 MIN` answers `OK waiting`. After `ADVANCE 4000` it's `expired shown_ms=0`, though its one page would have shown. Is a reply of `OK` enough?
5. **A changed page may show for just a millisecond.** After `ACTIVATE t 10 6` and `ADVANCE 3999`, `UPDATE t ROAD CLOSED [page] TO BUSES` is accepted. TO BUSES is up for 1 ms, and never comes round again. Should it count as shown?
6. **A driver can read half of each message.** Update `LEFT LANE [page] CLOSED` to `RIGHT LANE [page] OPEN` just as page 2 comes up. The sign has then shown LEFT LANE and OPEN, and counts that as a pass. The ticket asks for the pass to go on. Should it, when a page that has gone by changes too?
7. **Failed pixels can drop a page.** Activate `[font=large] ROAD CLOSED TO TRUCKS` for 2 seconds, and send `PIXELS dead 0 14 96 14`. It now has two pages, and expires after the first. Only `passes=0` tells.
8. **Stuck pixels beyond the borders can add a digit.** On a sign of 36 by 9 that shows `5`, `PIXELS stuck 1 0 2 9` draws a full-height bar to its left, which could be read as a 1. The text doesn't move.
9. **There's no sign-in, and nothing is saved.** Any connection can now reword another's message of priority 255, and a restart forgets every message and its times.
