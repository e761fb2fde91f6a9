# Roadside message sign

A simulated electronic sign for testing scheduling software. Clients connect over TCP, store messages and activate them with priorities and lifetimes. Routine messages can take turns, and a message's words can be changed in place. The sign chooses fonts and page breaks, shifts text away from failed pixels, and refuses a message if they would turn one character into another. Clients can also break its pixels, heat it, and read back what a passerby sees.

## Running it

    stet build
    tmp/main --listen 127.0.0.1:9000 --width 36 --height 9 --manual-clock

The size is 96 by 28 pixels by default, and at most 256 by 64. Without `--manual-clock`, the sign runs in real time. Connect with any line-based client, and send the lines that are marked `>`:

    > STORE works ROAD WORK
    OK
    > STORE ice ICE
    OK
    > ACTIVATE works 10 60
    OK showing shown_ms=0 passes=0 priority=10 remaining_ms=60000
    > ACTIVATE ice 200 5
    OK showing shown_ms=0 passes=0 priority=200 remaining_ms=5000
    > PIXELS dead 24 0 12 9
    OK
    > VIEW
    OK showing name=ice page=1/1 brightness=100 lines=9
    ..#####...#####..#######............
    ...###...##...##.##.................
    ...###...##......##.................
    ...###...##......##.................
    ...###...##......######.............
    ...###...##......##.................
    ...###...##......##.................
    ...###...##...##.##.................
    ..#####...#####..#######............
    > ADVANCE 12000
    OK
    > STATUS works
    OK showing shown_ms=7000 passes=1 priority=10 remaining_ms=48000
    > PIXELS dead 0 1 24 8
    OK
    > ACTIVATE ice 200 5
    ERR illegible failed pixels would change a character wherever it went

Messages that are activated with `share` take turns. On a new sign of the default size:

    > STORE time DOWNTOWN 12 MIN
    OK
    > STORE works ROAD CLOSED [page] TO TRUCKS
    OK
    > ACTIVATE time 10 600 share
    OK showing shown_ms=0 passes=0 priority=10 remaining_ms=600000 place=1
    > ACTIVATE works 10 600 share
    OK waiting shown_ms=0 passes=0 priority=10 remaining_ms=600000 place=2
    > ADVANCE 2000
    OK
    > LIST
    OK lines=2
    works showing shown_ms=0 passes=0 priority=10 remaining_ms=598000 place=1
    time waiting shown_ms=2000 passes=1 priority=10 remaining_ms=598000 place=2
    > ADVANCE 58000
    OK
    > LIST
    OK lines=2
    time showing shown_ms=20000 passes=10 priority=10 remaining_ms=540000 place=1
    works waiting shown_ms=40000 passes=10 priority=10 remaining_ms=540000 place=2
    > UPDATE time DOWNTOWN 14 MIN
    OK showing shown_ms=20000 passes=10 priority=10 remaining_ms=540000 place=1

## The protocol
A request is one line of up to 1,024 bytes. The reply is `OK …` or `ERR code reason`, and a refused request changes nothing. A reply whose first line ends in `lines=N` has N more lines.

| Request | What it does |
|-|-|
| `STORE name markup` | Stores a message. A name has up to 64 letters, digits, `-`, `_` or `.` |
| `UPDATE name markup` | Replaces a stored message's markup, whether or not it's active, and returns its status |
| `GET name`, `DELETE name` | Returns its markup, or forgets it and its times |
| `PREVIEW name` | Returns its font, and each page's words and pixels on the board as it is now |
| `ACTIVATE name priority seconds [share]` | Schedules it, and returns its status. Priorities go from 1 to 255, and the highest shows. With `share` it takes turns, and without it it's plain |
| `CANCEL name` | Ends its activation, and returns its status |
| `STATUS name` | Returns its state, `shown_ms`, and `passes`, which counts unbroken showings of all its pages. If it's active, `priority` and `remaining_ms` follow, and then `place` if it's sharing |
| `LIST` | Returns a line for each active message, with its name and its status. Higher priorities come first. Within one, plain messages come first, from the latest activation, and then the queue, from the front |
| `VIEW` | Returns `showing`, `blank` or `overheated`, the brightness, and the pixels, with `#` for a lit one |
| `PIXELS dead\|stuck\|ok x y [width height]` | Fails or repairs a pixel or an area. `0 0` is the top left, and a stuck pixel stays lit |
| `FAULTS` | Returns a map, with `x` for a dead pixel and `*` for a stuck one |
| `LIGHT lux`, `TEMPERATURE celsius` | Sets a sensor, and returns the brightness in percent |
| `INFO` | Returns the sign's size, sensors and brightness |
| `ADVANCE milliseconds` | Moves a manual clock |

**States.** An active message is `showing`, `waiting` while another in its queue shows, `hidden` by a higher rank, `illegible` because of failed pixels, or `overheated` if only heat keeps it or its queue off the sign. Any other is `stored`, `expired` or `canceled`.

**Errors.** A layout is refused as `too_wide` (one word), `too_long` or `illegible`. The others are `bad_argument`, `bad_markup`, `no_such_message`, `name_taken`, `active`, `memory_full`, `schedule_full`, `too_short`, `too_soon` and `real_clock`. The connection is closed after `unknown_command`, `long_line` or `busy`.

**Lifetimes.** One pass of a message takes its number of pages times its seconds per page, counting the pages that `PREVIEW` would give at that moment. If it has two or more pages, `ACTIVATE` refuses a lifetime that's shorter than one pass, and says how long that is: `ERR too_short needs 4 seconds`. A message of one page may have any lifetime. The rule is the same for a renewal, for a message that would start out hidden, and on an overheated sign. Any other refusal comes first.

To keep a message up by renewals, ask for longer than the time between them, and for at least one pass if it has several pages. A sharing message of several pages needs one pass more than the time between renewals, so ask for 28 seconds to renew a pass of 4 every 24. With less, it can expire as each turn comes, rejoin at the back, and never show, though every renewal is accepted.

The sign can't know what will happen later. A more urgent message, heat, a cancellation or failed pixels that add pages may still keep a page from showing. The lifetime isn't changed to make up for that, and `passes` tells.

**Room.** At most 72 messages may be active, and at most 64 of them may have a priority below 255, so there's always room for eight emergencies. `ACTIVATE` is `schedule_full` only when it would break one of those limits, even as a renewal that lowers a priority. Nothing is displaced.

**Queues.** The sharing messages of one priority form a queue, and a newcomer joins the back. `place=1` is the front, and illegible messages count. A queue ranks below every plain message of its priority, and above lower priorities. Turns only come while it has the sign, which is when it holds a legible message, nothing legible outranks it, and the sign isn't overheated. Both kinds of activation have the same refusals, and count toward the same limits.

**Turns.** The front message shows for one pass, from its first page, and goes to the back. The next turn comes at that instant, before any request. Lifetimes run during the wait.

- A message that's illegible when its turn comes, or becomes so during it, goes to the back. A queue with nothing legible keeps its order.
- If a message is canceled or expires during its turn, the next turn comes at once.
- If heat or a higher rank interrupts a turn, the message stays in front, and its turn comes afresh when the queue returns. It also comes afresh when pixel changes move its words between pages while it shows.
- A message of several pages whose turn comes with less than one pass of its lifetime left expires at that instant, even if it's alone. A message of one page uses whatever it has left. So a short lifetime in a long queue may get no turn at all.
- A renewal with `share` at the same priority keeps a sharing message's place and any turn in progress. Any other renewal with `share` joins the back of its new queue, and one without it makes the message plain. If a renewal leaves a message on the sign, its pages keep turning, and any turn ends when the current pass does.

**Updates.** `UPDATE` keeps a message's `shown_ms` and `passes`. An active one also keeps its priority, its lifetime, and its rank among equals or its place in its queue. If it's showing, the new words are on the sign at once. An illegible message whose new words have a layout returns as it would after a repair.

An update starts a showing message again, from its first page and with any turn afresh, if its current pass has had a millisecond or more, and either:

- its number of pages or its seconds for each change; or
- it has several pages, and the words change on a page that has had a millisecond or more in this pass.

Otherwise its pass goes on.

A pass is started again like this only once. While it's under way, an update that would start it again is refused with what's left of it: `ERR too_soon wait 3000 ms`. Any other refusal comes first. That lasts until the pass ends, the message leaves the sign, or failed or repaired pixels start it again, and a renewal that leaves the pages turning doesn't lift it. Updates that let the pass go on are still accepted, and `CANCEL` always works.

The name and the markup are checked as for `STORE`, and then an unknown name is `no_such_message`. A message that isn't active needs no more than that. For an active one, even if it's off the sign:

- Words that have no layout on the board as it is are refused as `ACTIVATE` would refuse them.
- Words of several pages are refused as `too_short` if less than one pass of them is left of the lifetime, so renew the message first. They're still accepted if they have the same pages and seconds as before, they don't start it again, and each page whose words change is up or would still come up.

A sharing message that's off the sign may still expire before its next turn, even with a whole pass left, and then its new words never show.

**Markup.** Text has letters, which are shown as capitals, digits and `. , ! ? - / : ' & +`. `<` and `>` are arrows, and `_` is a space that's never broken, as in `EXIT_12`. `[line]` and `[page]` force a break. These apply to the whole message:

- `[font=large]`, `medium` or `small`, which are 7×9, 5×7 and 4×5 pixels. By default, the sign chooses.
- `[align=left]`, `center` (the default) or `right`.
- `[seconds=3]`, from 1 to 60, for each page. The default is 2.

**Legibility.** Each character has a cell, as does each space and the blank at each end of a line. A cell's border is the ring, one pixel wide, just outside it, corners included. Everything off the board is dark. A cell is read twice: as it is, and again with each stuck pixel in its border also lighting the cell's nearest pixel, even a dead one. Both times it has to be nearer to its own character than to any other, so a tie is illegible. `VIEW` and `PREVIEW` draw the real pixels.

That's the limit of the rule: stuck pixels beyond the borders never move or refuse text, whatever a driver might make of them. The exception is a stuck pixel that lights a dead one, which can make a better layout legible.

NOTES.md has the finer rules.

## How sure it is
**Proved**
- **What shows.** `VIEW` names the unexpired message with the highest priority among those that have a layout, and of equals the plain one that was activated last, or else the front of the queue. It names none only if there's none, or the sign is overheated. `STATUS` says `showing` of that message and no other.
- **Time.** Whatever is done to the sign, each message's `shown_ms` grows by exactly the milliseconds in which `VIEW` would have named it. So it survives renewals, updates, cancellation, expiry and failed pixels, and only deleting the message resets it. No millisecond counts for two messages, and waiting never counts.
- **Long steps.** Moving the schedule forward by any amount gives the same times, passes, queue order, expiries and waits for `too_soon` as taking the turns one millisecond at a time.
- **Turns.** Between one request and the next, no message finishes two turns while another stays legible in its queue and finishes none. A newcomer joins the back. A sharing message of several pages that's showing always has the lifetime to finish its pass, and it does finish unless a request comes first.
- **Activations.** One is accepted exactly when the message is stored, the search finds a layout, it would break neither limit on room, and the message has one page or a lifetime of at least one pass. It's refused as `too_short`, with the length of a pass, exactly when time is all that it lacks. A refused one changes nothing. An accepted one keeps its priority and lifetime until it's renewed, is canceled or expires. It expires early only if it's sharing, has several pages and has less than one pass left. Its layout is always what the search would find now.
- **Room.** No more than 72 messages are active, or 64 below priority 255. One of priority 255 is never `schedule_full` while fewer than eight of those are active.
- **What an update changes.** An accepted one stores the new words, which stay until the next update or a deletion, and `VIEW` only draws the words that are stored. The message keeps its priority, its lifetime and its rank among plain messages. Unless it was illegible, every queue keeps its order, and its pass starts again just when the rule under Updates says so. A refused update changes nothing.
- **Which updates are accepted.** One is always accepted for a stored message that isn't active. For an active one, it's refused if the search finds no layout. With several pages and less than one pass left, it can only be refused as `too_short`, and it always is if it would start the message again. Any other is accepted, unless it would start a pass again that's marked as restarted. That's `too_soon`, with what's left of the pass. An update that starts a pass again marks it, and the mark goes when the pass ends or the message leaves the sign.
- **A pass under way.** Only time moves a pass on. Any other request either sends it back to its start, or leaves it where it was, with the same number of pages and the same seconds. If it has several pages, each one that has had time then still has the same words.
- **Time to reach each page.** After an accepted activation, the lifetime is long enough for each page to come up. After an update of an active message, that holds for each page whose words changed, though it may be up for just a millisecond. This doesn't promise that the pages are seen, since it supposes that the message stays on the sign. A sharing one may finish the pass that it's in and then expire early, even if it's alone. That pages turn on time is only tested.
- **Pixels.** `VIEW`'s picture is the page that it names. A stuck pixel is lit, a dead one is dark, and any other is lit exactly when it's part of a character. With no message only stuck pixels are lit, and an overheated sign has none lit.
- **The check below** passes exactly the layouts that keep its rule, including the rule for legibility above, with both readings and the borders. Every layout that's previewed or active passes it on the pixels as they are now.
- **Brightness.** It's 0 from 85 °C until the sign has cooled to 75 °C, and otherwise within the heat limit. It's at least 10% unless the sign is overheated, and more daylight or less heat never dims a lit sign.

These proofs cover the sign's own operations, and not the code that reads a request, picks the operation and words the reply. They take as given the fonts' shapes, the one-line count of the pixels in which two shapes differ, and the one-line list of a page's words. They don't show that a request never panics, or that the search finds a layout when there is one. So it's only tested that a message which fits is accepted, and that an illegible one returns after a repair. On a real clock, it's proved that the sign is moved forward before each command, and only tested that it's moved by the right amount.

**Checked on every layout.** The search isn't proved, so the sign draws each page and reads it back. Every word has to be there, whole and in order, on at most six pages, with the breaks and the font that the markup forces. Every line has to be on the board and clear of the others, and every cell legible. A layout that failed would be a bug, and would end that client's connection with nothing changed.

**Only tested**
- The markup, the protocol, that each command calls the right operation, the wording of replies, reading the fonts from their drawings, and that `PIXELS` reaches the pixels that it names.
- That a message is refused only if no layout exists, which refusal it gets, which font it gets, that it takes the fewest pages in that font, and where its lines break. These are compared with an exhaustive search on small boards, with forced breaks, and with whole rows and columns failing.
- Which place a line shifts to. The same search confirms that no other has fewer wrong pixels, or as few and is nearer to the aligned place.
- That failed pixels beyond the borders neither move nor refuse text, and that damage which leaves a layout legible changes neither its font nor its breaks. These start from boards that don't yet have both dead and stuck pixels.
- Which page is up, when failed pixels start a message again, `passes`, `remaining_ms`, `place`, `LIST`, what a renewal does to a queue, and the states other than `showing`. These are compared with a model of a passerby, who reads the pixels in `VIEW`'s replies while failed ones move words between pages.
- That turns stay fair across requests, and that a message joining a queue, or being canceled, doesn't cut another's turn short. These are found by watching drawn requests.
- That an accepted message which stays on the sign shows each of several pages for its full time, and that `too_short` names the shortest lifetime that would. These are found by watching drawn messages, both new and renewed.
- Which updates with less than one pass left are accepted, and where an illegible message comes in its queue after one. These are compared with the passerby. That the pages of an updated message are really seen is found by watching drawn updates.
- That a counted pass showed each page's present words for its full time, and that a pass finishes between two updates that start it again. These are found by watching drawn updates and renewals. That renewals keep the mark for `too_soon`, and pixels that move words lift it, is compared with the passerby.
- That a message renewed as advised under Lifetimes shows as if it had one long lifetime.
- The brightness for each level of daylight.

Requests run one at a time, and `PIXELS` lays out every active message again. That took between half a second and a second in the slowest cases that we tried, with a full schedule of long messages on the largest board and 1,000 dead pixels. An `ADVANCE` of a billion seconds with 72 sharing messages of different lifetimes took about 10 ms.
