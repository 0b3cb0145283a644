# Ring One Device First

A notification broker that copies a message to all of a person's devices, and tells one of them to ring.
