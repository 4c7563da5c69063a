# Notes

## Open questions
- The spec gives no numbers. The limit for silence is 10 s, silence is under -60 dB, and sound is
  -45 dB or more. Do those suit the council's room? Each is an option.
- The spec doesn't say when a meeting begins or ends. It's taken to last from when the watcher is
  started until it's stopped.
- What is an ordinary change of file? It's taken to be one that loses half a second at most, where
  the new file is written to at about the recorder's usual pace.

## Rules that must always hold
1. An ordinary change of file never raises an alarm.
2. Silence on one recorder while the other hears sound is always reported once it passes the limit.
3. A room that's quiet on both recorders never raises an alarm.
4. A recorder that stops writing is always reported, whatever the watcher has learned about it.
5. The final list covers the meeting without overlaps, and names every stretch that neither
   recorder captured.
6. The watcher never changes a recording.
