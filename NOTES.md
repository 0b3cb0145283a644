# Notes

## Open questions
SPEC.md is a short brief. These are the answers that the program gives for now.

- **Does viewing a conversation read its messages?** No. It stops them from ringing, for good, and the device says `read` once it has shown them.
- **Is reading about one message or a conversation?** Reading a message also reads the earlier ones in its conversation, as in most chat apps.
- **Should a message ring after the broker restarts?** No. Its copies are still delivered, but the broker can't know which device was ringing, so it stays quiet.
- **Who vouches for a device?** The social network's backend, which enrolls it and passes it a token.

## Rules that must always hold
1. Two of my devices are never told to ring for the same message at the same time.
2. Nothing rings for a conversation that I'm already looking at.
3. Once I've read a message, it's cleared on all my devices and never comes back, whatever arrives late.
4. A private device is never sent a message's text while its screen is locked.
5. Each of my devices gets a copy of each unread message, even if it was offline or the broker crashed.
6. The device that I'm likeliest to notice rings first, and if I don't respond, the next one does.
7. Only my own enrolled devices get my messages, or can mark them as read.
