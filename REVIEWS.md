# Reviews

## 2027-01-08, at 343c99b
One bug was found. Everything below was seen in the built broker, over real sockets.

### Bug: after one burst of posts, memory never comes back, and everyone's posts end up refused until a restart
**Input.** Start with `STET_MEMORY=96M` and no data. No device needs to be enrolled. Send this for N from 0 to 59,999, as for an announcement. It takes about 10 seconds, and each gets `ok`.

    {"type":"post","person":"pN","conversation":"c","number":1,"sender":"Bob","text":"hi"}

Wait 12 minutes, and send the same to 60,000 other people. At 20 minutes, post one message to anyone.

**The right answer** is `ok` for them all. A call is over once its newest message is five minutes old, and what's saved takes under 10 MB. NOTES.md refuses posts only once memory is 70% full, and says that rings take memory until they're over.

**What it did.** The first burst took the broker to 41 MB, and it stayed there. From the sixth minute, it logged `can't tidy up: "the work ran out of memory"` every minute. The second burst got `unavailable` after 55,418 posts. At 20 minutes, long after every call was over, posts were still refused. After a restart on the same data, it used 7 MB and took posts again.

- One burst of 120,000 gets there directly. Seven minutes later, a post and an enrollment got `unavailable`, a mute got `too_many_mutes` and an early read got `not_posted`.
- It scales. With `STET_MEMORY=1G`, a burst of 700,000 stayed at 404 MB, and the next was refused after 488,760. The saved data took 69 MB.
- Smaller bursts recover. At 96M, three of 40,000 were all accepted, and so was one of a million with no limit set.

### For the owner to decide
README.md or NOTES.md allows each of these, but they could hurt a user.

1. **A slow phone's ring can be late, and overlap the next device's.** This is the second open question in NOTES.md. The phone connects to case 7's backlog and reads 100 KB a second, while the laptop is ringing. The laptop passes at 1, so the phone's turn is from 2 to 12. Its `ring` came at 4.7, for 10 seconds, and its `hush` at 14.2. The tablet rang from 13, so both sounded for over a second. A new message in another chat, posted at 1, likewise rang at 4.8 and overlapped the laptop by a second.
2. **A desktop that's left unlocked on a conversation silences it everywhere.** It reported `viewing` with `idle_seconds` of eight hours, and the phone was in use. A new message rang on neither. Should viewing count only while a device is in use?
3. **A pass can leave nine seconds of silence.** The phone rings for one conversation from 0 and another from 1. At 2 it dismisses the first and passes the second. The laptop rang at 11, since the dismissed turn counts to its end.
4. **Rings at full memory cut off nearly every device.** At 96M, with memory filled to 70%, 150 devices connected, each to 500 calls. Within half a minute, 148 had been disconnected.
5. **The screen almost never breaks a tie.** An unlocked device and one that was off both reported 300 idle seconds, 10 ms apart. The one that was off rang first, since its report came later.

### Tried, with nothing wrong found
- Cases 2 and 7 in real time, a pass by a new handset with the old one's name, a pass at the end of a call's five minutes, and an early read on both sides of its own.
- Four minutes of random posts, reports, reads, dismissals, mutes, settings, reconnections and 2,000 passes, for 60 people at once. Copies, privacy and rings were checked after each step.
- Malformed, deeply nested and longest lines, odd text, lines split across packets, silence, and 600 wrong tokens from the devices' own address.
- Floods of reports, passes and reads with 500 calls and up to 16 devices. No other person's post waited a tenth of a second.
- Backlogs read at 2 to 100 KB a second. A private phone that locked partway got text for 2.4 seconds more, which the owner has accepted.
- Eight kills while busy, a second broker on the same folder and through a link, and a data file that can't grow. No confirmed post was lost and no read was undone.
- A data file cut in half. After a clean stop, the broker refuses to start. After a kill, the store takes it for a torn write, logs that and starts with what's left.

## 2027-01-08, second review, at e79f7c4
This looked where the review above didn't, and found one more bug, which needs a heavy load. The code is the same, so that review's bug is still open too. Everything below was seen in the built broker, over real sockets.

### Bug: devices are welcomed and then reset partway through their backlog, over and over, though nothing is ringing
**Input.** Start with `STET_MEMORY=96M` and no data. Enroll three `open` devices each for 100 people. Post each person 500 messages with 1,000 bytes of text, spread over ten conversations. All get `ok`. Restart, so that there are no calls. The data takes 57 MB, which is 60%. Connect the 300 devices, 50 ms apart. Each reads promptly, reports every 30 seconds, and reconnects five seconds after losing its connection.

**The right answer** is that a device that's welcomed gets its 500 copies (rule 5), and one that there's no room for gets `unavailable`, as it does when the broker's 384 connections are taken. This input is within every stated limit, and NOTES.md allows resets only while rings fill the memory.

**What it did.** About 70 devices were reset with no `error`, mostly after some 80 copies, and the log said `task stopped: Memory`. Their retries ended the same way for the 90 seconds that I watched, over 1,200 times in all.

- It still took posts, which made it worse. During 4,635 more to other people, the backend's connection was reset 39 times with no reply, and about 40 devices that had been fine were cut off too.
- It needs no restart. Waiting six minutes for the calls to end left 78 devices being reset.
- It scales. At 384M with 400 people, it was 170 of 1,200 devices.
- With 49 MB of data at 96M, 360 devices with 330 messages each were all served.

### For the owner to decide
README.md or NOTES.md allows each of these, or doesn't rule it out, but they could hurt a user.

1. **Replacing a token undoes the user's privacy setting.** A phone was enrolled as `open`, and set itself to `private`. The backend sent the same `enroll` again for a new token, and the locked phone was then sent a message's text. `enroll` has to give a `privacy`, and the backend can't ask for the current one. README.md says only that enrolling again replaces the token. Should the saved setting stay?
2. **A phone that loses its network for a moment can miss the whole ring.** The only phone's connection went quiet without closing, and a message was posted at 0. The phone reconnected at 12, and got the copy but no ring. A second message, at 65, never rang either.
3. **A viewing device that vanishes silences a minute of messages for good.** A laptop reported `viewing` at 0 and went quiet, as when its lid is shut. A message at 55 never rang on the phone that was in use, even once the laptop was dropped as silent.
4. **Strangers can push out a friend's messages.** With three unread from one friend, one message each in 500 new conversations displaced all three, since theirs was the busiest. No device had seen them, and posting one again didn't bring it back.
5. **A wrong number cuts short a good early read.** A device read 1000 at 0, and read 5 at 299, which got `ok`. Number 5 was posted at 301, and it showed and rang.
6. **Devices can take every connection, and shut the backend out.** With all 384 in use at 96M, a new backend connection got `unavailable`. So did a device that was only replacing its own.
7. **Calls that are over keep their memory while an offline person gets other messages.** 200 people had 200 calls each, and then one group message a minute. At eight minutes, the broker used 18 MB. Without the group messages, it used 11 MB.

### Tried, with nothing wrong found
- Data saved by two earlier builds (d3df642 and 89d29ad), after a stop and after a kill. Tokens, revocations, settings, reads and unread messages carried over, and so did the later one's waiting read.
- 12,000 devices that all muted, changed their setting and read at the same moment, and then a shutdown. Each got its replies, its `clear` and its goodbye.
- 85,000 posts and as many reads of 4 KB messages, with memory half full, while the store rewrote its log. After each of two kills, all 300 inboxes were exact.
- Kills and stops with memory full, for three sizes of text. The broker started each time, and a device could sign in and read.
- 600 silent strangers at a full broker. No device or backend that had signed in lost its place.
- Every line split across packets for 100 seconds, lines that took 20 and 40 seconds, half-closed connections, a bad post among 900 sent at once, repeated JSON fields and odd numbers.
- A disk that refuses writes and then recovers, a data folder that's replaced while in use, and a broker that's paused for 66 seconds. Nothing was confirmed without being saved.
- Ranking with `idle_seconds` from 121 to 2^32 − 1, and posts on both sides of a mute's end.
- Case 7 with 500 conversations in place of one. The phone rang within a second. Its `hush` came two seconds after the laptop began, as in the first question of the review above.

A change to the machine's clock and a disk that's really full weren't tried.
