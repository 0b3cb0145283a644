# Notes

## Open questions
These are the answers that the program gives for now.

- **Should connected devices be able to leave no room for posts?** They can. New devices are let in for a little longer than posts are, so that one can sign in to read what has filled the memory. So once a device has been refused for want of memory, posts are refused too, until messages are read or devices leave.
- **Should a device with an empty inbox have less memory set aside?** It has as much as any, since its inbox may fill at any time. So at 96M, 364 idle devices cut the largest announcement from about 103,000 people to about 68,000.

## Settled questions
The owner has confirmed these answers.

- **What if a device passes once its call's newest message is five minutes old?** The call is then over, as it would be had the turn run out, so the next message starts a new one. Its age ends it, and not the pass. No other device would have had a turn either way.
- **Should the broker hold a backlog back, so that a later ring can overtake it?** It doesn't. A copy counts as sent once the network has taken it, and that can be megabytes. So a slow device rings at once if its turn begins as it connects, but a turn that begins later, as after a pass, waits behind what's already on the wire. Limiting that would slow backlogs on fast, distant links.
- **Should new conversations be able to hold the ring on one device?** They can, since a new call has had the fewest turns. If one starts at least every 11 seconds, only the likeliest device sounds, and a call that waits out its five minutes never reaches the next.
- **Should a ring wait for the copy that it names?** Yes, but not for a whole backlog. That copy goes ahead of any others that the device hasn't been sent.
- **What if the machine's clock is changed while a read is waiting, or a mute is in force?** Both go by the clock, so setting it back an hour makes them an hour longer, and setting it forward cuts them short.
- **Is it enough that a device hides text that was already on the wire?** Yes. On a slow link, a whole backlog can be in the network's buffers when the screen locks, so README.md asks the device to hide text until its `ok`. Having devices confirm each batch would cut that to 16 copies, but nothing can cut it to none.
- **Should a ring say when it ends, and not how long it lasts?** It says how long, so one that the network delays by over a second can overlap the next device's until its `hush` arrives. An end time would prevent that, but needs the devices' clocks to be right.
- **May a report overtake the same device's earlier `read` or `set_privacy`?** No, requests take effect in order. So while a slow disk holds up that save, the device is neither heard nor sent anything, and others may ring for a conversation that it has opened.
- **Should a person's requests be rationed?** They aren't. Sixteen devices with a full inbox, each locking or unlocking ten times a second, keep the broker's core busy, and slow everyone's posts from thousands a second to about 350. A limit would also delay reports of a locked screen.
- **May old messages and read marks expire?** They never do. So people who never read, and a mark for every conversation, will fill the memory in the end, and then everyone's posts are refused. If marks expired, a very late post could bring back a read message.
- **Does viewing a conversation read its messages?** No. It stops them from ringing, for good, and the device says `read` once it has shown them.
- **Is reading about one message or a conversation?** Reading a message also reads the earlier ones in its conversation, as in most chat apps.
- **Should a message ring after the broker restarts?** No. Its copies are still delivered, but the broker can't know which device was ringing, so it stays quiet.
- **What if a full inbox gets a late post that would be first in its busiest conversation?** That post is the one that's displaced, so it's never shown. Displacing the next one would clear them both, as reading it would.
- **Who vouches for a device?** The social network's backend, which enrolls it and passes it a token.

## Rules that must always hold
1. While the broker runs, two of my devices are never told to ring at the same time, whatever the messages, and even if they've had the same name.
2. Nothing rings for a conversation that I'm already looking at, on a device that's in use.
3. Once I've read a message, it's cleared on all my devices and never shows or rings afterwards, whatever arrives late. That includes its own post, if it comes while my read is waiting.
4. A private device is never sent a message's text while its screen is locked.
5. Each of my devices gets a copy of each unread message, even if it was offline or the broker crashed.
6. The device that I'm likeliest to notice rings first, and if I don't respond, the next one does.
7. Only my own enrolled devices get my messages, or can mark them as read.
8. A read of a number that no post reaches stops hiding new messages after five minutes. This is the only exception to rule 3.
9. No device gets two turns at one call, however many messages join it.
10. Nothing rings for a conversation that I've muted, and its messages still reach all my devices.
11. A pass never reads or clears a message, and never ends its call.
12. A device can pass only its own turn.
13. While my device stays enrolled, only that device can make its privacy setting less strict.
14. A device that I haven't touched for two minutes silences no conversation by having it on display.
15. Calls that are over never get a request refused. Their memory is free within two minutes of their end.
16. However many devices have signed in, there's room for four backend connections, and for a connected device to replace its own.
17. Running out of room for a newcomer never cuts off those who are connected.

## Other rules
- When a person has 500 unread messages, a new one displaces the first in their busiest conversation, or the oldest if several are as busy. That one is cleared as if it had been read. This is the only exception to rule 5.
- A post is confirmed and ignored if its number is already unread, or is no higher than one that has been cleared in that conversation. So a post can't edit a message.
- Each connected device has 64 KB set aside. Memory is *full* once saved data and calls take 70% of it, or 78% with what devices use or have set aside. A device that isn't connected can sign in until those reach 74% or 80%.
- A new device is also refused unless it leaves 16 connections free for signing in, besides the backend's, which count as four at least. If more callers than that are signing in to a full broker at once, some may get `unavailable`.
- Once memory is full, a post is refused with `unavailable`, unless it's already unread or a waiting read covers it. So is the enrollment of a new device. Revoking one, or replacing its token, still works.
- Rings take memory too. If they push it past 75%, connections are reset, and devices may be unable to sign in until those rings are over. Once saved data and calls take 78%, no turn begins, and a person's devices are cut off with `unavailable` when one is due.
- A message is kept for a person who has no devices yet.
- An early read that replaces a waiting one doesn't begin a new wait, so neither limit refuses it. Once a wait has ended, it doesn't count toward the 100, and the same number can wait again.
- A message arrives when it's saved. A dismissal that comes before then does nothing.
- A call's newest message is the last to arrive of those that are still in it, whatever its number. Until that's five minutes old, a device that connects can have a turn.
- A call that has had no turn can be joined for as long as it lasts. The 60 seconds after a turn count from its full end, even if it was hushed, unless it was passed.
- A call that starts in another's place has only the new message. Dismissing a message that's in no call does nothing.
- If a new message displaces the last one in its own conversation's call, that call ends, and the new message starts another.
- A waiting turn begins at once if the sounding device becomes its likeliest, as when a likelier one disconnects, or has signed in again and not yet reported.
- A pass ends one turn at one call. The next device still waits for that handset's other turns, including any that were hushed without being passed.
- A device can pass its turn on a new connection with the same token, even before it has been told to ring again.
- A pass's `hush` comes straight after its `ok`, however far behind the device is, and whatever it asks next.
- A device that disconnects in its turn keeps it to the end. If it reconnects in time with the same token, it rings for the rest. One that loses its token in its turn is told `revoked` and not `hush`, so it rings to the end too.
- A mute that has run out doesn't count toward the 100, and muting that conversation again is a new mute. Unmuting doesn't end a call.
- A mute ends whatever call its conversation has just before the `ok`, even if the mute has run out by then, or another device has undone it.
- A device that sends nothing for 60 seconds is disconnected with `silent`, and its last report counts until then. If a device disconnects while memory is short, its report may count for that long too.
- A device that's behind with its notices is still heard, until 64 KB is waiting to be written to it. It's cut off if it stays stuck for 60 seconds. If its connection ends while it's far behind, it gets no goodbye.
- A device's new connection replaces its old one, whose waiting requests are refused.
- When a screen or a setting changes what a copy may hold, the device's unread messages are shown again in the new form.
- A backlog is sent in order of conversation id, and then of number. Copies that rings are waiting for go first, in that order too. One that the device already has in another form keeps its place.
- A request with an unknown field is refused. A connection is closed if a line takes over 30 seconds to arrive.
