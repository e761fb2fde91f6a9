# Roadside message sign

This is a simulated electronic road sign, for testing the software that schedules messages on real ones. Your software connects over TCP, stores messages, and activates each with a priority and a lifetime. The sign shows the most urgent one. It chooses the font and the page breaks, shifts text away from failed pixels, and refuses a message if they would turn one character into another.

You can also break the sign's pixels, heat it, and read back what a driver would see and how long each message has really shown.

## Running it

    stet build
    tmp/main --listen 127.0.0.1:9000 --width 36 --height 9 --manual-clock

The size is 96 by 28 pixels by default, and at most 256 by 64. With `--manual-clock`, time passes only when you send `ADVANCE`, and without it the sign runs in real time.

Connect from another terminal with any line-based client, such as `nc 127.0.0.1 9000`, and type each line that's marked `>`, without the mark. Here a notice is activated with priority 10 for 60 seconds, and a warning with priority 200 hides it for 5. Then the right third of the board dies, and the warning moves out of its way. At the end, so much has died that the warning is refused.

    > STORE works ROAD WORK
    OK
    > STORE ice ICE
    OK
    > ACTIVATE works 10 60
    OK showing shown_ms=0 passes=0 priority=10 remaining_ms=60000
    > ACTIVATE ice 200 5
    OK showing shown_ms=0 passes=0 priority=200 remaining_ms=5000
    > PIXELS dead 24 0 12 9
    OK
    > VIEW
    OK showing name=ice page=1/1 brightness=100 lines=9
    ..#####...#####..#######............
    ...###...##...##.##.................
    ...###...##......##.................
    ...###...##......##.................
    ...###...##......######.............
    ...###...##......##.................
    ...###...##......##.................
    ...###...##...##.##.................
    ..#####...#####..#######............
    > ADVANCE 12000
    OK
    > STATUS works
    OK showing shown_ms=7000 passes=1 priority=10 remaining_ms=48000
    > PIXELS dead 0 1 24 8
    OK
    > ACTIVATE ice 200 5
    ERR illegible failed pixels would change a character wherever it went

A message that doesn't fit at once is split into *pages*, which are up for two seconds each by default. A *pass* is one unbroken showing of all of its pages. In a status, `shown_ms` is how long the message has been on the sign, `passes` is how many passes it has finished, and `remaining_ms` is what's left of its lifetime. So ROAD WORK, which has two pages here, showed for 7 of those 12 seconds, and finished one pass.

Messages of one priority that are activated with `share` form a *queue*, and take *turns* of one pass each. `place` says where a message is in its queue, and 1 is the front. To try that, stop the sign and start one of the default size:

    tmp/main --listen 127.0.0.1:9000 --manual-clock

Then connect again. The last request here changes a message's words, and leaves its turn alone.

    > STORE time DOWNTOWN 12 MIN
    OK
    > STORE works ROAD CLOSED [page] TO TRUCKS
    OK
    > ACTIVATE time 10 600 share
    OK showing shown_ms=0 passes=0 priority=10 remaining_ms=600000 place=1
    > ACTIVATE works 10 600 share
    OK waiting shown_ms=0 passes=0 priority=10 remaining_ms=600000 place=2
    > ADVANCE 2000
    OK
    > LIST
    OK lines=2
    works showing shown_ms=0 passes=0 priority=10 remaining_ms=598000 place=1
    time waiting shown_ms=2000 passes=1 priority=10 remaining_ms=598000 place=2
    > ADVANCE 58000
    OK
    > LIST
    OK lines=2
    time showing shown_ms=20000 passes=10 priority=10 remaining_ms=540000 place=1
    works waiting shown_ms=40000 passes=10 priority=10 remaining_ms=540000 place=2
    > UPDATE time DOWNTOWN 14 MIN
    OK showing shown_ms=20000 passes=10 priority=10 remaining_ms=540000 place=1

## The protocol
A request is one line of up to 1,024 bytes. The reply is `OK …` or `ERR code reason`, and a refused request changes nothing. A reply whose first line ends in `lines=N` has N more lines.

| Request | What it does |
|-|-|
| `STORE name markup` | Stores a message. A name has up to 64 letters, digits, `-`, `_` or `.` |
| `UPDATE name markup` | Replaces a stored message's markup, whether or not it's active, and returns its status |
| `GET name`, `DELETE name` | Returns its markup, or forgets it and its times |
| `PREVIEW name` | Returns its font, and each page's words and pixels on the board as it is now |
| `ACTIVATE name priority seconds [share]` | Schedules it, and returns its status. Priorities go from 1 to 255, and the highest shows. With `share` it takes turns, and without it it's *plain* |
| `CANCEL name` | Ends its activation, and returns its status |
| `STATUS name` | Returns its state, `shown_ms` and `passes`. If it's active, `priority` and `remaining_ms` follow, and then `place` if it's sharing |
| `LIST` | Returns a line for each active message, with its name and its status. Higher priorities come first. Within one, plain messages come first, from the latest activation, and then the queue, from the front |
| `VIEW` | Returns `showing`, `blank` or `overheated`, the brightness, and the pixels, with `#` for a lit one |
| `PIXELS dead\|stuck\|ok x y [width height]` | Fails or repairs a pixel or an area. `0 0` is the top left, and a stuck pixel stays lit |
| `FAULTS` | Returns a map, with `x` for a dead pixel and `*` for a stuck one |
| `LIGHT lux`, `TEMPERATURE celsius` | Sets a sensor, and returns the brightness in percent |
| `INFO` | Returns the sign's size, sensors and brightness |
| `ADVANCE milliseconds` | Moves a manual clock |

### States and errors
An active message is `showing`, `waiting` while another in its queue shows, `hidden` by a higher rank, `illegible` because of failed pixels, or `overheated` if only heat keeps it or its queue off the sign. Any other is `stored`, `expired` or `canceled`.

Of two plain messages with the same priority, the one that was activated last shows. An active message that becomes illegible gives way to the next, and returns if it's repaired within its lifetime.

A layout is refused as `too_wide` (one word), `too_long` or `illegible`. The other errors are `bad_argument`, `bad_markup`, `no_such_message`, `name_taken`, `active`, `memory_full`, `schedule_full`, `too_short`, `too_soon` and `real_clock`. The connection is closed after `unknown_command`, `long_line` or `busy`.

### Lifetimes and renewals
A lifetime runs whether or not its message is showing. Activating an active message is a *renewal*, which replaces its priority and its lifetime. Without `share`, it counts as the latest activation.

One pass of a message takes its number of pages times its seconds per page, counting the pages that `PREVIEW` would give at that moment. If it has two or more pages, `ACTIVATE` refuses a lifetime that's shorter than one pass, and says how long that is: `ERR too_short needs 4 seconds`. A message of one page may have any lifetime. The rule is the same for a renewal, for a message that would start out hidden, and on an overheated sign. Any other refusal comes first.

To keep a message up by renewals, ask for longer than the time between them, and for at least one pass if it has several pages. A sharing message of several pages needs one pass more than the time between renewals, so ask for 28 seconds to renew a pass of 4 every 24. With less, it can expire as each turn comes, rejoin at the back, and never show, though every renewal is accepted.

### Room
At most 72 messages may be active, and at most 64 of them may have a priority below 255, so there's always room for eight emergencies. `ACTIVATE` is `schedule_full` only when it would break one of those limits, even as a renewal that lowers a priority. Nothing is displaced.

### Queues and turns
The sharing messages of one priority form a queue, and a newcomer joins the back. `place=1` is the front, and illegible messages count. A queue ranks below every plain message of its priority, and above lower priorities. Turns only come while it has the sign, which is when it holds a legible message, nothing legible outranks it, and the sign isn't overheated. Both kinds of activation have the same refusals, and count toward the same limits.

The front message shows for one pass, from its first page, and goes to the back. The next turn comes at that instant, before any request.

- A message that's illegible when its turn comes, or becomes so during it, goes to the back. A queue with nothing legible keeps its order.
- If a message is canceled or expires during its turn, the next turn comes at once.
- If heat or a higher rank interrupts a turn, the message stays in front, and its turn comes afresh when the queue returns. It also comes afresh when pixel changes move its words between pages while it shows.
- A message of several pages whose turn comes with less than one pass of its lifetime left expires at that instant, even if it's alone. A message of one page uses whatever it has left.
- A renewal with `share` at the same priority keeps a sharing message's place and any turn in progress. Any other renewal with `share` joins the back of its new queue, and one without it makes the message plain. If a renewal leaves a message on the sign, its pages keep turning, and any turn ends when the current pass does.

### Updates
`UPDATE` keeps a message's `shown_ms` and `passes`. An active one also keeps its priority, its lifetime, and its rank among equals or its place in its queue. If it's showing, the new words are on the sign at once. An illegible message whose new words have a layout returns as it would after a repair.

An update *restarts* the pass of a showing message, from its first page and with any turn afresh, if that pass has had a millisecond or more, and either:

- its number of pages or its seconds for each change; or
- it has several pages, and the words change on a page that has had a millisecond or more in this pass.

Otherwise its pass goes on.

A pass is restarted only once. While it's under way, an update that would restart it again is refused with what's left of it: `ERR too_soon wait 3000 ms`. Any other refusal comes first. That lasts until the pass ends, the message leaves the sign, or failed or repaired pixels move its words to other pages, and a renewal that leaves the pages turning doesn't lift it. Updates that let the pass go on are still accepted, and `CANCEL` always works.

The name and the markup are checked as for `STORE`, and then an unknown name is `no_such_message`. A message that isn't active needs no more than that. For an active one, even if it's off the sign:

- Words that have no layout on the board as it is are refused as `ACTIVATE` would refuse them.
- Words of several pages are refused as `too_short` if less than one pass of them is left of the lifetime, so renew the message first. They're still accepted if they have the same pages and seconds as before, they don't restart the pass, and each page whose words change is up or would still come up.

### Markup
Text has letters, which are shown as capitals, digits and `. , ! ? - / : ' & +`. `<` and `>` are arrows, and `_` is a space that's never broken, as in `EXIT_12`. `[line]` and `[page]` force a break. These apply to the whole message:

- `[font=large]`, `medium` or `small`, which are 7×9, 5×7 and 4×5 pixels. By default, the sign chooses.
- `[align=left]`, `center` (the default) or `right`.
- `[seconds=3]`, from 1 to 60, for each page. The default is 2.

### Legibility
Each character has a cell, as does each space and the blank at each end of a line. A cell's border is the ring, one pixel wide, just outside it, corners included. Everything off the board is dark. A cell is read twice: as it is, and again with each stuck pixel in its border also lighting the cell's nearest pixel, even a dead one. Both times it has to be nearer to its own character than to any other, so a tie is illegible. `VIEW` and `PREVIEW` draw the real pixels.

Stuck pixels beyond the borders never move or refuse text. The exception is a stuck pixel that lights a dead one, which can make a better layout legible.

NOTES.md has the finer rules.

## Known limits
**A driver may still misread a damaged sign.**
- A thin stuck line inside a space can pass as a space, though a driver might read a digit. DELAY 5 MINS can look like DELAY 15 MINS.
- Stuck pixels beyond the borders of the text are ignored, whatever a driver might make of them.

**An accepted message may not be seen in full.** The sign can't know what will happen later, and never lengthens a lifetime to make up for it. Check `passes` to find out.
- A more urgent message, heat or a cancellation may keep a page from showing.
- A repair can add pages, as a failure can. The lifetime may then be too short for them, and a sharing message may expire early.
- An alert that recurs faster than a pass can hold a message on its first page, and keep its queue waiting.
- A short lifetime in a long queue may get no turn at all.
- An illegible message can't be renewed, so it may expire before a repair.

**An update may be refused, or not be seen.**
- A correction can be `too_short` or `too_soon`, and the old words then stay up.
- A sharing message that's off the sign may expire before its next turn, even with a whole pass left, and then its new words never show. An update that adds a page can be the cause.
- Late in a lifetime, a page whose words changed may be up for as little as a millisecond.

**The server is a simple one.**
- Nothing is saved when it stops. There's no sign-in, so anyone who can reach the port may use the sign.
- It has room for 10,000 stored messages, of which 72 may be active. A message may have six pages, and a lifetime is at most a billion seconds.
- It closes a connection that's idle for ten minutes, takes over 30 seconds to send one request, or has a first line that looks like HTTP, such as `STORE h HTTP/1.1`.
- Requests run one at a time, and `PIXELS` lays out every active message again. That takes about a second in the slowest case that we've tried, with a full schedule of long messages on the largest board and 1,000 dead pixels.

## How sure it is
What's *proved* holds for every sequence of the sign's operations. What's *only tested* has been tried on examples and on randomly drawn requests, and much of it is compared with a slow model of the sign, or with an exhaustive search for layouts on small boards.

| Subject | Proved | Only tested |
|-|-|-|
| What shows | Unless the sign is overheated, `VIEW` names the highest-ranked unexpired message that has a layout, and draws the page that it names, failed pixels included. `STATUS` calls only that message `showing`. | Pages turn on time. The other states, `passes`, `remaining_ms`, `place` and `LIST` are right. |
| Time | `shown_ms` counts exactly the milliseconds in which `VIEW` would have named the message. One long step gives the same schedule as many of a millisecond. | A real clock moves the sign by the right amount. |
| Layouts | A layout that's previewed or active has every word, whole and in order, keeps the breaks and the font that the markup forces, and is legible on the pixels as they are now. That's checked on every call, as explained below. | A layout is found whenever one exists, as after a repair. Its font, breaks and place, or else its refusal, follow the rules. |
| Activations | One is accepted exactly when the message is stored, a layout is found, there's room, and it has one page or a lifetime of a pass. Until it's renewed or canceled, it keeps its priority and lifetime, apart from the early expiry under Queues and turns. A refusal changes nothing. | A message that stays on the sign shows each of several pages for its full time. The advice on renewals works. |
| Room | Both limits hold, and there's always room for eight emergencies. | A full schedule is refused before a short lifetime. |
| Turns | A newcomer joins the back. Between one request and the next, no message finishes two turns while another in its queue stays legible and finishes none, and a turn of several pages isn't cut short. | Turns stay fair across requests, and nobody who joins or leaves cuts another's short. Renewals keep or change a place as described. |
| Updates | An accepted one replaces the words, keeps the priority and the lifetime, and leaves time for each changed page to come up if the message stays on the sign. It restarts a pass just when the rule says, and moves nothing else unless the message was illegible. Words that have a layout, and one page or time for a pass, are accepted unless they would restart a pass that the sign has marked as restarted. A refusal changes nothing. | The right updates are accepted with less than a pass left, and new pages are really seen. A pass finishes between two restarts, across renewals and pixel changes. An illegible message returns to the right place in its queue. |
| Passes | Only time moves a pass on, and one of several pages never goes on once the words have changed on a page that has shown. | A counted pass showed each page for its full time. Pixels send a message back to its first page just when they move its words. |
| Brightness | It's 0 from 85 °C until the sign has cooled to 75 °C, and otherwise at least 10% and within the heat limit. More daylight or less heat never dims a lit sign. | Each level of daylight gives the right brightness. |

The search for a layout isn't proved. Instead, the sign checks every layout on every call, by drawing it and reading it back, and it's that check which is proved. A layout that failed it would be a bug, and would end that client's connection with nothing changed.

The proofs leave out the code that reads a request and its markup, picks the operation and words the reply, all of which is only tested. They take as given the fonts' shapes, and two one-line helpers that count differing pixels and list a page's words. They don't show that a request never panics.

To run the proofs and the tests, use `stet prove --thorough` and `stet test --thorough --scripts`.
