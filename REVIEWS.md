# Reviews

## 2027-01-08, at 343c99b
One bug was found. Everything below was seen in the built broker, over real sockets.

### Bug: after one burst of posts, memory never comes back, and everyone's posts end up refused until a restart
**Input.** Start with `STET_MEMORY=96M` and no data. No device needs to be enrolled. Send this for N from 0 to 59,999, as for an announcement. It takes about 10 seconds, and each gets `ok`.

    {"type":"post","person":"pN","conversation":"c","number":1,"sender":"Bob","text":"hi"}

Wait 12 minutes, and send the same to 60,000 other people. At 20 minutes, post one message to anyone.

**The right answer** is `ok` for them all. A call is over once its newest message is five minutes old, and what's saved takes under 10 MB. NOTES.md refuses posts only once memory is 70% full, and says that rings take memory until they're over.

**What it did.** The first burst took the broker to 41 MB, and it stayed there. From the sixth minute, it logged `can't tidy up: "the work ran out of memory"` every minute. The second burst got `unavailable` after 55,418 posts. At 20 minutes, long after every call was over, posts were still refused. After a restart on the same data, it used 7 MB and took posts again.

- One burst of 120,000 gets there directly. Seven minutes later, a post and an enrollment got `unavailable`, a mute got `too_many_mutes` and an early read got `not_posted`.
- It scales. With `STET_MEMORY=1G`, a burst of 700,000 stayed at 404 MB, and the next was refused after 488,760. The saved data took 69 MB.
- Smaller bursts recover. At 96M, three of 40,000 were all accepted, and so was one of a million with no limit set.

### For the owner to decide
README.md or NOTES.md allows each of these, but they could hurt a user.

1. **A slow phone's ring can be late, and overlap the next device's.** This is the second open question in NOTES.md. The phone connects to case 7's backlog and reads 100 KB a second, while the laptop is ringing. The laptop passes at 1, so the phone's turn is from 2 to 12. Its `ring` came at 4.7, for 10 seconds, and its `hush` at 14.2. The tablet rang from 13, so both sounded for over a second. A new message in another chat, posted at 1, likewise rang at 4.8 and overlapped the laptop by a second.
2. **A desktop that's left unlocked on a conversation silences it everywhere.** It reported `viewing` with `idle_seconds` of eight hours, and the phone was in use. A new message rang on neither. Should viewing count only while a device is in use?
3. **A pass can leave nine seconds of silence.** The phone rings for one conversation from 0 and another from 1. At 2 it dismisses the first and passes the second. The laptop rang at 11, since the dismissed turn counts to its end.
4. **Rings at full memory cut off nearly every device.** At 96M, with memory filled to 70%, 150 devices connected, each to 500 calls. Within half a minute, 148 had been disconnected.
5. **The screen almost never breaks a tie.** An unlocked device and one that was off both reported 300 idle seconds, 10 ms apart. The one that was off rang first, since its report came later.

### Tried, with nothing wrong found
- Cases 2 and 7 in real time, a pass by a new handset with the old one's name, a pass at the end of a call's five minutes, and an early read on both sides of its own.
- Four minutes of random posts, reports, reads, dismissals, mutes, settings, reconnections and 2,000 passes, for 60 people at once. Copies, privacy and rings were checked after each step.
- Malformed, deeply nested and longest lines, odd text, lines split across packets, silence, and 600 wrong tokens from the devices' own address.
- Floods of reports, passes and reads with 500 calls and up to 16 devices. No other person's post waited a tenth of a second.
- Backlogs read at 2 to 100 KB a second. A private phone that locked partway got text for 2.4 seconds more, which the owner has accepted.
- Eight kills while busy, a second broker on the same folder and through a link, and a data file that can't grow. No confirmed post was lost and no read was undone.
- A data file cut in half. After a clean stop, the broker refuses to start. After a kill, the store takes it for a torn write, logs that and starts with what's left.
