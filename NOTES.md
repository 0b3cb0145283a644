# Notes

## Rules that must always hold
1. While the broker runs, two of my devices are never told to ring at the same time, whatever the messages, and even if they've had the same name.
2. Nothing rings for a conversation that I'm already looking at, on a device that's in use. But a device that I haven't touched for two minutes silences no conversation by having it on display.
3. Once I've read a message, it's cleared on all my devices and never shows or rings afterwards, whatever arrives late. That includes its own post, if it comes while my read is waiting.
4. A private device is never sent a message's text while its screen is locked.
5. Each of my devices gets a copy of each unread message, even if it was offline or the broker crashed.
6. The device that I'm likeliest to notice rings first, and if I don't respond, the next one does.
7. Only my own enrolled devices get my messages, or can mark them as read.
8. A read of a number that no post reaches stops hiding new messages after five minutes. This is the only exception to rule 3.
9. No device gets two turns at one call, however many messages join it.
10. Nothing rings for a conversation that I've muted, and its messages still reach all my devices.
11. A device can pass only its own turn. A pass never reads or clears a message, and never ends its call.
12. While my device stays enrolled, only that device can make its privacy setting less strict.
13. Calls that are over never get a request refused. Their memory is free within two minutes of their end.
14. Running out of room for a newcomer never cuts off those who are connected. However many devices have signed in, there's room for four backend connections, and for a connected device to replace its own.

## Other rules

### Messages
- A message arrives when it's saved, and is kept even for a person who has no devices yet.
- A post is confirmed and ignored if its number is already unread, or is no higher than one that has been cleared in that conversation. So a post can't edit a message.
- When a person has 500 unread messages, a new one displaces the first in their busiest conversation, or the oldest if several are as busy. That one is cleared as if it had been read. A late post that would be first in that conversation is itself displaced, and is never shown. This is the only exception to rule 5.
- Unread messages never expire, and nor does the mark of how far a conversation has been read. So they can fill the memory in the end, and then everyone's posts are refused.
- Viewing a conversation stops its messages from ringing, for good, but leaves them unread until a device sends `read`.
- When a screen or a setting changes what a copy may hold, the device's unread messages are shown again in the new form.
- A backlog is sent in order of conversation id, and then of number. Copies that rings are waiting for go first, in that order too. One that the device already has in another form keeps its place.

### Early reads and mutes
- An early read that replaces a waiting one doesn't begin a new wait, so neither the limit of 100 nor full memory refuses it.
- A wait or a mute that has run out doesn't count toward its 100. The same number can then wait again, and muting that conversation again is a new mute.
- Waits and mutes go by the machine's clock. Setting it back an hour makes them an hour longer, and setting it forward cuts them short.
- A mute ends whatever call its conversation has just before the `ok`, even if the mute has run out by then, or another device has undone it. Unmuting doesn't end a call.

### Calls and turns
- A call's newest message is the last to arrive of those that are still in it, whatever its number. Until that's five minutes old, a device that connects can have a turn.
- A call that has had no turn can be joined for as long as it lasts. The 60 seconds after a turn count from its full end, even if it was hushed, unless it was passed.
- A call that starts in another's place has only the new message. If a new message displaces the last one in its own conversation's call, that call ends, and the new message starts another.
- Dismissing a message that's in no call does nothing, even if that message arrives later.
- A waiting turn begins at once if the sounding device becomes its likeliest, as when a likelier one disconnects, or has signed in again and not yet reported.
- New calls can hold the ring on one device, since they've had the fewest turns. If one starts at least every 11 seconds, only the likeliest device sounds, and a call that waits out its five minutes never reaches the next.
- A device that disconnects in its turn keeps it to the end. If it reconnects in time with the same token, it rings for the rest. One that loses its token in its turn is told `revoked` and not `hush`.
- A pass ends one turn at one call, so the next device still waits for that handset's other turns, including any that were hushed without being passed. A device can pass on a new connection with the same token, even before it has been told to ring again. The `hush` comes straight after the `ok`, however far behind the device is, and whatever it asks next.

### Connections
- A device's requests take effect in order. So while a slow disk holds up its save, it's neither heard nor sent anything, and others may ring for a conversation that it has opened.
- Requests aren't rationed, so one person can slow everyone. Sixteen devices with a full inbox, each locking or unlocking ten times a second, cut posts from thousands a second to about 350.
- A request with an unknown field is refused. A connection is closed if a line takes over 30 seconds to arrive.
- A device's new connection replaces its old one, whose waiting requests are refused.
- A device that sends nothing for 60 seconds is disconnected with `silent`, and its last report counts until then. If a device disconnects while memory is short, its report may count for that long too.
- A device that's behind with its notices is still heard, until 64 KB is waiting to be written to it. It's cut off if it stays stuck for 60 seconds.
- A new device is refused unless it leaves 16 connections free for signing in, besides the backend's, which count as four at least. If more callers than that are signing in to a full broker at once, some may get `unavailable`.

### Full memory
As memory fills, the broker stops doing these things, each at the first of its levels that's reached. A connected device has 64 KB set aside.

| Saved data and calls | With what devices use or have set aside | What stops |
|-|-|-|
| 70% | 78% | Memory is *full*. A post gets `unavailable`, unless it's already unread or a waiting read covers it. So does the enrollment of a new device. Revoking one, or replacing its token, still works. |
| 74% | 80% | A device that isn't connected can't sign in. |
| 75% | | Only rings take it this far. Connections are reset, and devices may be unable to sign in until those rings are over. |
| 78% | | No turn begins, and a person's devices are cut off with `unavailable` when one is due. |
