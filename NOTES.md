# Notes

## Rules that must always hold
1. An ordinary change of file never raises an alarm.
2. Silence on one recorder while the other hears sound is always reported once it passes the limit.
3. A quiet room on working inputs never raises an alarm.
4. A recorder that stops writing is always reported, whatever the watcher has learned about it.
5. The final list covers the meeting without overlaps, and names every stretch that neither
   recorder captured. The owner accepts that it names a stray file for the time that the stray took.
6. The list never counts a stretch as captured by an input that was flat for longer than the limit.
7. Neither watching nor joining ever changes a recorder's files.
8. The list says that the whole meeting was captured only if every row names a file that's still in
   its folder when the watch ends. `list` reads only the journal.
9. No sound from an omitted stretch is ever in the recording.
10. The recording has only sound that the watcher heard, in the meeting's order, and the index names
    every stretch that it lacks.
11. A join that fails or is interrupted leaves no half-made meeting.wav, and any earlier one as it
    was.
12. A fade never changes the recording's length, a part's position, or any sample outside the fade.

## Other rules
### Inputs
- Flatness and loops are judged at once, even on both recorders. Other sound is judged once both
  have written it, so an alarm may come a burst or two late, or when the other's stall ends.
- A pause of up to 2 s in the other recorder's sound counts toward the limit. A longer one doesn't,
  and doesn't start the count again.
- A flat input is silent too, and within the limit it's nothing more. A lone click of up to 10 ms
  doesn't end a silence, but any change of value ends a flatness.
- Voices are sound at `--sound-level` or above whose level moves by 6 dB within a quarter of a
  second.
- An input has one alarm at a time, worded for the first rule that fits. Its reminders have more
  general words once the input sounds different. An outage that's only found during a later one is
  reported too, with no "ok" of its own.
- An input hears the room again once its level has moved by 6 dB for 0.4 s, with no pause over 2 s.
  If it hasn't missed any voices, less will do: loud sound ends a silence, new sound a loop, and any
  movement a flatness. So one that goes from flat to hiss in a quiet room gets an "ok", and a new
  alarm if it then misses voices.
- A loop is found however quiet it is, unless it's no more than a click, which counts as silence.
  Its first turn is real sound. None of the rest counts as captured, not even its pauses.
- A loop stays one loop through a restart, a skip or a change of file, and up to 2 s between two of
  its parts is listed as part of it. After a skip, it takes 20 changes of value to know it again,
  and a part that has never been heard before may start the count again.
- If a stuck input's last sound can't be read again after a restart, its next 2.25 s are taken for
  the loop (rule 9).
- Over a minute without voices on either recorder gets one note, however loud the hum or noise, and
  even if one has stalled, unless it's over by the time it's read. Soft speech doesn't end it, and
  nor does a gap or less than 0.4 s of voices. The list has a remark on all of it, if more than
  `--silence` of it was captured.

### Time
- The meeting lasts from when the watcher has listed both folders until it's stopped, so recorders
  that are stopped first leave a stretch not captured. SIGTERM, SIGHUP and closed output stop it as
  Ctrl-C does.
- A change of file is ordinary if it loses the slack at most, and the new file is written to at
  about the recorder's usual pace.
- A recorder has stalled after twice its usual pause, plus the slack and 2 s. Its usual pause is the
  longest that has come twice in five minutes without losing sound, or once in the first minute.
- Time when the watcher isn't running is measured by the date. Only 2 s of it counts toward a stall.
- At the end, the watcher waits until each recorder has written the whole meeting or has stalled,
  however long a backlog takes to read. Just after it has been away, it waits for `--stall` at
  least. A second Ctrl-C skips that, and what's unread is then listed as not captured.
- Sound has lost no time until it's short by more than the slack and 0.05% together, as several
  small losses may be. Then all of the shortfall is lost time. Each file is judged apart, unless
  their times aren't believed.
- Lost time is an alarm once it adds up to twice the slack within one file, or at one change of
  file. It's reported some 3 s after writing resumes, if the recorder isn't catching up by then.
- The alarm for too much sound comes at most once a minute. Time that the recorder then loses counts
  against that sound.

### Files
- Only regular files directly in the folder count, and not those whose names begin with a dot. What
  they held when the meeting began is left out. They have to grow as they're recorded, and not be
  given their full size first.
- Files are taken in the order that they're written, whatever their names, and may be renamed within
  the folder.
- A file is known by checksums of the sound that was heard in it. One that has none, being flat
  throughout or from before the meeting, is taken to be the same while it has its name or its inode
  and is no shorter.
- What a file loses by being overwritten or cut short counts as not captured, and what's left keeps
  its time. One that's damaged before its end, and still has that end, is the same file, and gets an
  alarm for each new hole. Holes are looked for at 64 places when it changes without growing, and in
  the last minute of sound when the watcher is run again.
- Any one value counts as zeros in place of sound. They're a loss as far as they run, even past what
  was heard. A file that has been begun again, is growing and has nothing else is a dead input's.
- A file that leaves the folder gets a note, loses any write that hadn't been seen, and is listed
  only where the other recorder is worse. All of them leave if the folder itself does.
- A file that has come back counts as before, and so does a copy that's given its name, as from
  another disk. That's taken to be cut short if the copying stops part way for 3 s.
- Any other copy that's recognized gets a note, is no write and fills no time, even while it's being
  made. Of two files that are found together, the shorter is the copy, or else the later one.
- Until it has a quarter of a second that tells, after its first, a file that begins as another does
  is left unread for up to 3 s, unless the input is stuck. After that it counts as a write, and may
  raise an alarm, but if it proves to be a copy its time is listed as not captured.
- A copy that comes to differ from its original is a recording after all. If it has the whole
  original, only what follows that is new sound.
- Sound that has been heard in a file is never new sound when a file with that name or inode has it
  again, at the same bytes. That gets a copy's note. Only what follows the last of it can be new, so
  a recorder that goes on in a file that was cut short, or partly put back, may lose its first
  quarter of a second there (rule 9).
- A file that takes the place of another is left unread until it reaches that one's first checksum,
  or is seen to differ. That's half a second of sound, unless both begin with the same flatness or
  with the same sound from before the meeting.
- Both folders have to exist when a meeting begins. A folder or a journal that fails later gets a
  note, and the watch goes on. Sound that can only be read later keeps its time.
- A `--meeting` folder that has a journal always continues that meeting. The limits and levels may
  change, but not the folders or formats, nor what earlier sound was taken for. In a journal from
  before flatness was told from silence, zeros count as silence.

### The list
- It stays with one recorder until the other is better. If they're always equal, it uses main.
- A click or a step between two flat stretches that are over the limit is listed as part of them.
- A silence within the limit, or a hum that stays within 2 dB, makes the other recorder the better
  if it misses a second of speech at `--sound-level`, and may do so from half a second. A pause that
  both hear makes neither the better, and gets no remark, even if they're placed the slack apart.
- Through a silence that's over the limit, the other recorder is the better one from its start up to
  the last thing that it heard above `--silence-level`, even if its file has left the folder. That
  needs something heard more than half a second from either end, since two recorders seldom fall
  quiet at the same instant.
- The same goes for an input whose level doesn't move by 6 dB, up to the last of the other's speech,
  however soft. Its noise or hum then counts for nothing against the other's pauses in the list,
  unless one is a silence that raises an alarm.
- A range of bytes leaves out its last number.

### Joining
- Any regular file directly in a recorder's folder may be one of its recordings, whatever `--files`
  was. If several have a recording's sound, the one that has the most of it is used. A folder that
  can't be read counts as empty.
- Sound is checked a quarter of a second at a time, so that much more may be lost at each end of a
  change. Sound with no checksum counts if it was flat and still is, or else if all is as it was up
  to the nearest checksum on each side of it. The owner accepts that evidence for rule 10.
- A file with no checksum at all is used whole or not at all. It needs its name or its inode, its
  size, and no later time than its last write. One from the earliest journals may have a later time,
  and then gets a note. One that was flat throughout may have any name too. Those two kinds may have
  grown, if they're the recorder's last.
- Every file that has lost part of the meeting gets a note, even if the list didn't name it. If one
  is back, in whole or in part, the rows are those that the list would have had with it.
- A file that changes while the recording is being written is an error.
- A join holds the meeting's folder as a watcher does, so neither can start while the other runs.
- It prints the index before it replaces anything, and fails if it can't. It refuses to replace a
  link, or one of the meeting's recordings that has been given the name of a file that it writes.
- A join that fails undoes what it has replaced, except on a disk that can't swap two files, such as
  NFS. One that's killed may leave hidden drafts, which the next removes. If that's in the instant
  between its two renames, the new index is beside the earlier recording.

### Omitting
- A range's times have seconds, and may have a fraction. Whether it's outside the meeting is judged
  before the slack is added.
- Lost time is any time that the list has as "nothing recorded" on that recorder. It meets a range
  if it touches the range or its slack.
- The first write after lost time includes all that the recorder was still holding when it made that
  write. Time that neither recorder has is `NOT CAPTURED` even within it.
- If a range begins after the lost time, that write is used. But its sound may be as late as the
  lost time is long, so up to that much more of it is left out after the range (rule 9).
- A cut is only widened for a slow clock if the sound fell short by more than the slack, and then on
  both recorders.
- The time that there was for a file is all that the watcher gave to its writes, even from before
  the meeting. So a short real file that a stray has crowded out may be called a stray too.
- A stray's time takes in any writes that were moved earlier to make room for it. It's omitted even
  if the stray has been deleted, but stays `NOT CAPTURED` wherever the list has its sound as dead.
  It counts as lost time too, until the recorder has caught up (rule 9), and the other recorder is
  used until then unless it's worse.

### Fades
- The outgoing sound falls in a straight line while the incoming rises, from what its file has just
  before its part. So a fade stays within that file.
- It has only sound that a part could have had. So it also stops short of sound that has changed or
  is from before the meeting (rule 10). Of a write that "may be from before the lost time" it uses
  the slack at most. Sound that's merely worse, or has any other remark, doesn't shorten it.
- The outgoing part is one line of the index, even if the line before it has the same file. A line
  that's too short to have a sample is passed over.
- A fade's length is rounded down to whole samples. Its remark comes after any others, and gives the
  length that was really used to the nearest hundredth of a second, but never 0.00. A fade that's
  left out has no remark.
