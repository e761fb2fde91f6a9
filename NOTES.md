# Notes

## Rules that must always hold
1. Failed pixels in a character, or touching its cell, never leave it looking as much like a different one.
2. Words are never silently cut off. A message shows with all of its words, whole and in order, or I'm told that it can't. If an accepted one is on the sign for its whole lifetime, and no pixel fails or is repaired meanwhile, every one of its pages shows. A sharing one of several pages is never cut off partway through a pass by its own lifetime, or by another message joining or leaving its queue.
3. No refusal is needless. I'm told `illegible` only if no layout passes README.md's rule for legibility, and `too_short` only if the message has several pages and the lifetime is less than one pass of them.
4. The sign shows the highest-priority message that's still valid and can be read, and never an expired one.
5. What I read back is exactly what a driver sees. The time reported for a message is exactly the time for which `VIEW` would have named it, so hidden time and waiting never count.
6. One long `ADVANCE` gives the same answers as many short ones.
7. A hot sign is never driven harder than its temperature allows.
8. Turns are fair: no message finishes two turns while another stays legible in the same queue and finishes none.
9. Once an update is accepted, the sign never shows the old words for that name, and a refused one changes nothing. An update is never an activation: it doesn't lengthen a lifetime, or move a message up or down among the others.
10. When a pass of several pages is counted, each page has had its full time with the words that it now has, in order.
11. Updates alone never keep a showing message from finishing a pass: between two that restart it, it finishes one, unless something else interrupts it.
12. Messages of lower priority never keep out one of priority 255, while fewer than eight of those are active.

## Other rules
- Nearness is the number of pixels that differ, among the characters of one font, including the space.
- The second reading may light a pixel that's off the board, as it would a dead one. This matters only for the blank cell at a line's end, when one column lies between the line and the board's edge.
- The font is the largest that needs at most two pages, or else the largest of those that need the fewest.
- Each page takes as many words as it can, on the fewest lines. Its last line has as few words as it can, then the one before it, and so on.
- Each line goes where the page has the fewest wrong pixels, and then as near as it can to its aligned place. A cell's pixel counts as wrong, once, if it's wrong in either reading. Damage that's still legible doesn't change the font or the breaks.
- Repeated breaks count as the strongest of them, and one at either end is ignored. If a setting is repeated, the last one applies.
- Any tag ends a word, as a space does. Several spaces count as one, and `GET` returns them as one.
- `STORE` checks only the markup. Whether the message fits is settled by `PREVIEW` and `ACTIVATE`. A name that's in use is `name_taken`, unless the markup is the same but for repeated spaces.
- Only `UPDATE` changes a stored message, and an active one can't be deleted. Its times add up over all of its activations and updates.
- Time counts as shown while heat dims the sign, as long as it's lit.
- Canceling a message that isn't active does nothing.
- A message starts from its first page whenever it comes onto the sign, failed or repaired pixels move its words to other pages, or an update restarts its pass.
- A page's words don't change with their font, alignment, line breaks or capitals. They do when a `_` joins two of them.
- `too_soon` applies to a message of one page too, and names the rest of the pass even if the lifetime ends sooner. Pixels that move its words to other pages lift it even before the pass has had a millisecond.
- If an update makes a message legible in a queue that had nothing legible, its turn comes as after a repair, so the illegible ones ahead of it go to the back.
- If one `PIXELS` makes a message illegible during its turn, and a higher rank legible, the message stays in front. It goes to the back only if it's still illegible when its queue returns.
- Lifetimes that end at an instant do so before that instant's turn comes. A message that expires just as its turn comes never takes the sign, so it doesn't interrupt the one that's there.
- The brightness is 10% below 10 lux, 20% below 100, 40% below 1,000, 70% below 10,000, and otherwise 100%. The sign starts at 10,000 lux and 20 °C.
- The heat limit falls from 100% by 2 points for each degree over 50 °C. At 85 °C the sign goes dark, stuck pixels included, until it has cooled to 75 °C.
- Room is counted among the messages that are active when `ACTIVATE` comes, including any that would expire early in the turn that it brings on.
- Commands are in capitals. An empty line is an `unknown_command`.
