# Ring One Device First

This is a notification broker for a social network. It's for people who have a phone, a tablet and a laptop, and don't want all three to chime for one message.

The network's backend enrolls each person's devices, and posts their messages to the broker. The devices connect over TCP, and report how recently they were touched and what's on their screens. The broker copies each message to all of a person's devices, in the form that each one's privacy setting allows, and tells just the likeliest one to ring. If nobody responds, or that device passes, the ring moves to the next. Reading the message anywhere clears it everywhere.

## Try it
You need Stet and Python 3. Run these in the project's folder:

    stet build
    python3 demo.py

The demo starts a broker of its own, plays the backend and two devices for about 12 seconds, and then stops it. It prints each line that's sent (`>`) or received (`<`), leaving out tokens and dates. A ring's `for_ms` may be a little less than it is here.

    # The backend enrolls Ann's devices, and each signs in and reports its screen.
    backend > {"type":"backend","token":"..."}
    backend < {"type":"ok"}
    backend > {"type":"enroll","person":"ann","device":"phone","privacy":"private"}
    backend < {"type":"enrolled","token":"..."}
    phone   > {"type":"device","token":"..."}
    phone   < {"type":"welcome","person":"ann","device":"phone","privacy":"private"}
    phone   > {"type":"report","screen":"locked","idle_seconds":20}
    phone   < {"type":"ok"}
    backend > {"type":"enroll","person":"ann","device":"laptop","privacy":"open"}
    backend < {"type":"enrolled","token":"..."}
    laptop  > {"type":"device","token":"..."}
    laptop  < {"type":"welcome","person":"ann","device":"laptop","privacy":"open"}
    laptop  > {"type":"report","screen":"locked","idle_seconds":300}
    laptop  < {"type":"ok"}

    # Both get a copy. The phone was touched last, so it rings, but it gets no text.
    backend > {"type":"post","person":"ann","conversation":"lunch","number":1,"sender":"Bob","text":"Noon?"}
    backend < {"type":"ok"}
    laptop  < {"type":"show","conversation":"lunch","number":1,"posted_at":"...","sender":"Bob","text":"Noon?"}
    phone   < {"type":"show","conversation":"lunch","number":1,"posted_at":"...","sender":"Bob"}
    phone   < {"type":"ring","conversation":"lunch","number":1,"for_ms":10000}

    # Nobody responds for ten seconds, so the ring moves on.
    phone   < {"type":"hush","conversation":"lunch","number":1}
    laptop  < {"type":"ring","conversation":"lunch","number":1,"for_ms":10000}

    # Ann reads it on the laptop, which clears it everywhere.
    laptop  > {"type":"read","conversation":"lunch","number":1}
    laptop  < {"type":"ok"}
    laptop  < {"type":"clear","conversation":"lunch","number":1}
    laptop  < {"type":"hush","conversation":"lunch","number":1}
    phone   < {"type":"clear","conversation":"lunch","number":1}

## Run it
This serves the backend and the devices on port 7070 until you stop it, and saves its data in the folder data/:

    BACKEND_TOKENS=app:demo-token-change-me tmp/main --listen 127.0.0.1:7070 --data data

`BACKEND_TOKENS` holds one or more `name:token` pairs, separated by commas, and the backend signs in with just the token. It then enrolls each device, and passes it the token that it gets back. **The broker closes a connection without a word if it hasn't signed in within ten seconds,** so have the first line ready if you connect by hand.

The broker doesn't encrypt its connections, so outside one machine, put it behind a TLS proxy and use a random token. It exits with 2 for a bad or missing setting, 3 if another broker is using the data, 4 if the data is damaged, and 1 for any other failure.

## Who rings
A busy conversation rings as one. A message that would ring starts a *call* for its conversation, or joins the one that's there. One that arrives while its conversation is muted or viewed never rings.
- A device is *in use* while it's unlocked and was touched less than two minutes ago. **The conversation on its display is viewed only for that long,** which runs out between reports too. An idle device's `viewing` silences no message and ends no call.
- A device that's in use comes first. Next is the one that was touched most recently. In a tie, unlocked comes before locked, and locked before off.
- Each connected device gets one turn of 10 seconds at a call, with a second between turns. A turn's `ring` and `hush` name the highest number that was in the call when it began.
- A device that's ringing can `pass`. It's hushed and has had its turn, and the call goes on as if that had run out just then. Any other `pass` does nothing.
- A `ring` comes after the copy that it names, and that copy goes ahead of any others that the device hasn't been sent.
- Joining adds no turn and lengthens none. But a message that arrives 60 seconds or more after the call's latest turn ended starts a new call in its place.
- A message that's cleared leaves its call, and a ring that names it is hushed. Any that remain go on to the next turn, which comes no sooner.
- A call ends, and its ring is hushed, when it has no messages left, any of them is dismissed, or its conversation is viewed or muted. Once its newest message is five minutes old, no turn begins, and it ends with its last turn.
- A turn belongs to the token that it began under. A new handset that's enrolled under that device's name gets its copies but not the rest of the turn, and counts as having had it. The next turn comes no sooner.

Only one handset sounds at a time, though it may ring for several calls at once.
- A turn waits until a second after any other handset's. Unless it was passed, that one counts to its full end, even if it was hushed, or its handset disconnected or lost its token.
- A turn's device is chosen when it can begin, and never because that one is sounding.
- Of the turns that are due, the call that has had fewest goes first, and then the one that started first. Others that choose the same device begin with it.
- **A restart forgets all calls and turns.** Earlier messages are still delivered but never ring again, and a ring from before it may overlap a new one.

## Muting
- A `mute` counts for all of a person's devices, and lasts that long by the clock, even across a restart. The conversation needn't have messages yet. Its messages are shown and cleared as usual.
- It replaces any earlier mute there. Zero seconds only unmutes, and is never refused for want of room.
- A person may have 100 mutes in force. One more is refused with `too_many_mutes` and changes nothing, and so is a new one once memory is full. Replacing one still works.

## Reading a message before it's posted
A `read` is early if its number is higher than any that has been posted in that conversation for that person.
- It's saved and confirmed, and clears the conversation's unread messages at once, for good.
- It then waits five minutes for its post, by the clock, even across a restart. Meanwhile, a post with its number or a lower one is confirmed and read for good. That never shows or rings, and displaces nothing from a full inbox.
- Once its number or a higher one is posted in that time, it lasts for good, like any read.
- **Otherwise it stops waiting when it's five minutes old,** so that one wrong number can't hide a conversation's future. The conversation stays read through the highest number posted by then. Higher ones show and ring, even if a device had read them.
- A conversation has one waiting read. A higher one replaces it and starts the five minutes afresh, and an equal or lower one changes nothing.
- A person may have reads waiting in 100 conversations. One more is refused with `not_posted` and changes nothing, and so is one that would begin a new wait once memory is full.

## What a copy holds
| `privacy` | Unlocked | Locked or off |
|-|-|-|
| `open` | sender and text | sender and text |
| `private` | sender and text | sender |
| `discreet` | sender | neither |

Each is stricter than the one above. Every copy has the conversation's id, so don't use ids that reveal anything.

## The protocol
Each line is a JSON object with a `type`. The first has to sign in, within ten seconds of connecting. Every request gets one reply, in order, which is `ok` unless it's given below.

| The backend sends | With | Meaning |
|-|-|-|
| `backend` | `token` | Signs in. |
| `enroll` | `person`, `device`, `privacy` | The reply is `enrolled`, with the device's `token`. Enrolling it again replaces the token, and keeps the stricter of its saved setting and this one. One that was revoked starts afresh. |
| `revoke` | `person`, `device` | Disconnects and forgets the device. |
| `post` | `person`, `conversation`, `number`, `sender`, `text` | Saves a message for one recipient. Later messages in a conversation need higher numbers. It's safe to send again. |

| A device sends | With | Meaning |
|-|-|-|
| `device` | `token` | Signs in. The reply is `welcome`, with `person`, `device` and `privacy`. Drop all copies and rings then: what's still unread follows the first report. |
| `report` | `screen`, `idle_seconds`, optionally `viewing` | `screen` is `off`, `locked` or `unlocked`, and `viewing` is the conversation on display. Send it after signing in, at each change, and every 30 seconds. |
| `read` | `conversation`, `number` | Reads that message and the earlier ones in its conversation, even if they haven't been posted yet. Send it again if it got no reply. |
| `dismiss` | `conversation`, `number` | Ends the call that the message is in, and leaves its messages unread. |
| `pass` | `conversation`, `number` | Ends this device's turn, if it's ringing for that message. Stop that sound when you send it, since on a slow link the `hush` may be late. |
| `set_privacy` | `privacy` | Saves a new setting, even a less strict one. |
| `mute` | `conversation`, `seconds` | Saves a mute of 0 to 31,536,000 whole seconds. |
| `list_mutes` | | The reply is like `{"type":"mutes","mutes":[{"conversation":"lunch","seconds":3600}]}`. It lists those in force, in order of id, with the seconds left rounded up. |

Between replies, a device is sent notices. Each has a `conversation` and a `number`.

| Notice | Also has | Meaning |
|-|-|-|
| `show` | `posted_at`, perhaps `sender` and `text` | Show this silently, in place of any earlier copy. |
| `clear` | | Remove the copy. |
| `ring` | `for_ms` | Make a sound, and stop after that long even if the connection is lost. |
| `hush` | | Stop the sound. |

A refusal is an `error` with a `reason`. The connection stays open after `too_many_devices`, `too_many_mutes` and `not_posted`. It's closed after `bad_request` (which has a `detail`), `bad_token`, `revoked`, `replaced`, `silent` and `unavailable`. After `unavailable`, the change may or may not have been saved. A device that's far behind with its notices is disconnected without the `error`.

An id is 1 to 64 printable ASCII characters with no spaces, and a number is from 1 to 2^53 − 1. A sender may have 256 bytes, a text 4,096 and a line 32 KB. A person may have 16 devices and 500 unread messages. NOTES.md has the finer rules.

## How much memory to allow
`STET_MEMORY` sets the limit, as in `STET_MEMORY=2G`. Otherwise it's the container's or the machine's. Add these up, and allow half as much again:

| For each | Count |
|-|-|
| Connected device | 90 KB |
| Unread message, however many devices its person has | 200 bytes, and 1.25 times the size of its sender and text |
| Enrolled device, and conversation that a person has ever had | 200 bytes |
| Call in the busiest six minutes | 1 KB, and 250 bytes for each device that gets a turn |

So 300 devices and 50,000 unread messages of 1,000 bytes call for about 150M. The limit also has to give 256 KB to each connection, and to 20 more that are kept for the backend and for signing in. So 96M has room for 364 devices at most. A low limit on open files can make that fewer.

Every connected device has the same memory set aside, even if its inbox is empty, since that may fill at any time. So at 96M, 364 idle devices cut the largest announcement from about 103,000 people to about 68,000.

**Connected devices may leave no room for posts.** New devices are let in for a little longer than posts are, so that one can sign in to read what has filled the memory. So once a device has been refused for want of memory, posts are refused too, until messages are read or devices leave.

When there's no room, a device gets `unavailable` in place of `welcome`, and so does a post. Those that are connected stay, and get all their copies. The backend can still open four connections, and a connected device can replace its own. Only rings can take the broker so far that it resets connections.

These sizes are for `stet build` and `stet release`. A development build, such as `stet run` makes, needs more, and in as little as 32M it may cut off devices that it has welcomed.

A call's memory is free within two minutes of its end. After calls have filled the broker, up to 15% of its memory can be left in gaps that suit new calls but not long texts.

## What's proved
`stet prove` proves these for every input, and they're numbered as the rules in NOTES.md are. Each holds with the limits under "What's only tested" and "What the network can still do". The proofs trust Stet's store, and don't cover a request that panics or finds the disk or the memory failing.

1. **One device sounds at a time.** While the broker runs, there's always a second between two handsets' turns, even at different calls or ones that have ended. A `ring` lasts only for the rest of a turn, and goes only to the token that the turn began with.
2. **Nothing rings for a conversation that's being viewed** on a device that's in use, going by the reports that the broker has taken in. Viewing a conversation, or dismissing one of its call's messages, ends just that call and hushes its ring. An idle device silences nothing: two minutes after it was touched, what it has on display keeps no message from its call, and its report ends no call.
3. **A message that's been read stays read.** Any unread message can be read. That removes just it and the earlier ones in its conversation, and nothing brings them back. Devices are told to clear just the copies that are no longer unread. A read that comes before its post isn't lost while it waits, and is refused only for want of room. A post that it covers is read for good, and displaces nothing.
4. **A locked private screen gets no text.** A copy holds just what the table above says, for the device's saved setting and the latest report that the broker has taken in. A `set_privacy` is confirmed only once the store has been given it.
5. **Every device gets a copy.** A new message is kept and the others stay, except that a full inbox gives up exactly one: the first in a busiest conversation. That's the new one only if a later one in its conversation got there first. Copies go out in batches until the device has every unread message in the right form. A copy that a ring is waiting for goes ahead of the rest.
6. **The likeliest rings first, and then the next.** Devices rank, and calls take their turns, as "Who rings" says. A turn that's due goes to the likeliest device that hasn't had one, unless another handset is in the way. It names the call's highest number, and the device is told to ring once it has that copy. The broker's next check is set for no later than the end of a turn, or of the second after it. Two things are only tested: working out from `idle_seconds` when a device was last touched, and that no device is skipped as if it had had its turn.
7. **Only a person's own devices get their messages.** A token signs in only as the device that it's enrolled for. Once it's revoked or replaced, it can't sign in, and a connection that's still open can do nothing more and gets no new copies. A device sees and reads only its own person's messages. Other people's posts and reads don't change those, though they can fill the memory that everyone shares. Enrolling, revoking or setting one device changes no other's token or setting.
8. **A wrong number stops hiding messages.** An early read hides no new post once it's five minutes old, and an equal or lower read doesn't extend that. It never marks a conversation as read beyond the highest number posted.
9. **No device gets two turns at a call.** A message joins its call or starts a new one as "Who rings" says, and joining or leaving changes no turn.
10. **Nothing rings for a muted conversation.** A message that arrives in a mute goes to its inbox like any other, and never rings. A mute lasts for just its seconds and changes no other that's in force. Only a new one that there's no room for is refused. A list has just the mutes in force, with their seconds rounded up.
11. **A device passes only its own turn, and that keeps the messages and the call.** A pass changes nothing unless that device, under the token that it signed in with, is ringing for that message. Then that turn ends at once, and no other changes. It saves nothing, so it reads no message, and ending the turn leaves every call with the same messages. A call whose messages are all five minutes old ends with its last turn, passed or not, and any other goes on.
12. **Only a device can loosen its own privacy.** Enrolling it again keeps the stricter setting, and no change that gives it a new token makes its setting less strict. A `set_privacy` is carried out only for the device that sent it.

## What's only tested
The rules about calls and turns are proved of the code that decides who rings, and mostly not of the code that feeds it. The proofs alone would allow a broker that never rang. So only tests show these things:
- Each new message is handed to that code, just once.
- It's given the right person's reports, dismissals, passes, reads and latest mutes, and the right time, even when they race with a post.
- A pass does nothing else to it, such as ending the call.
- It's run when a turn is due, its turns reach the right device, and they're remembered until they're over.

The rest of the broker has these parts that are only tested:
- Requests are parsed, and replies and notices are written, as the protocol says. It is proved that no notice in a batch overtakes one that didn't fit in the socket.
- The backend has to sign in, and its requests are passed to the store.
- What was confirmed survives a crash, and a person's waiting reads are counted correctly.
- A waiting report is taken in before copies are sent, and a pass's `hush` is sent straight after its `ok`.
- The rest of a backlog and a list of mutes come in order, and the oldest message is given up when several conversations are as busy.
- A connection is woken when there's news, and can be replaced. A silent one is dropped, and its report is forgotten.
- A device that's behind is still heard, and the notices that didn't fit in its socket are made again.
- Tokens stay off the disk, and tokens and texts stay out of the log.
- Memory is measured and shared out as rules 13 and 14 in NOTES.md say. It is proved that the code that admits devices leaves room for five more connections, and never refuses a device that it has down as connected.

`stet test` runs the whole broker on a simulated network and disk, with races and failures. It also plays random days in a person's life, and compares each device's copies and rings with a model after every step. `stet test --scripts` adds the scripts in test/, which drive the built program over real sockets. The scripts in slow/ take too long for every change, so run them by hand, as in `PROGRAM=tmp/main slow/finished_calls.py`.

## What the network can still do
The broker can't know what's still on the wire. A copy counts as sent once the network has taken it, and that can be megabytes. Copies that it began to send before it took in a lock report may have text, and on a slow link that can be a whole backlog. So a private device should hide any text that comes between its report and the `ok`. A `ring` can't overtake those copies either, so a turn that begins partway through a backlog waits behind them. Likewise, a `ring` that the network delays by over a second may overlap the next device's until its `hush` arrives. And a device that has disconnected or lost its token can't be hushed, so it rings to the end of its turn.

## The code
| In src/ | Job |
|-|-|
| main, talk, protocol, refusal, names | Starting up, signing in and the lines of the protocol |
| backend, session | One connection from the backend, or from a device |
| state, devices, inboxes, early_reads, mutes | What's saved on disk |
| room | The levels of memory, and whether there's room for more data, another device or another turn |
| live, shards | Each person's row while the broker runs |
| live/arrivals, live/link, live/sweep | Announcing posts, linking a device to its person's row, and dropping what's over |
| ringer, call, presence | Who rings |
| tray, privacy, output | What each device is told, and writing it without waiting |
| proofs/ | The proofs that stand apart from the running code, by module |

A module's own tests are beside it, in a .tests file. The others are here:

| Where | What's tested |
|-|-|
| src/main.tests | Starting and stopping |
| src/scenes/ | The whole broker, with a file for each subject. helpers.tests has what they share, and random_days.tests has the model |
| test/run.py | The largest inbox, the most waiting reads, calls, passes and mutes, and a kill |
| test/full_memory.py, test/room.py, test/backlogs.py | Memory that's filled with data, with devices and with their backlogs |
| test/readme.py | The example above |
| slow/ | Memory coming back after calls end, and 300 devices with full inboxes |

The scripts share test/driver.py, and each of their checks starts a broker of its own.
