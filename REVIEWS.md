# Reviews

## 2027-01-09, at 9442304
I ran the built program beside some fifty pairs of scripted recorders, in real time, and traced
each stretch of meeting.wav back to when it was really said. Those covered files that were damaged,
restored, copied or oddly named, folders that were replaced, late writes, and a watcher that was
killed or suspended. I also joined 1,200 drawn journals with losses, drift, dead inputs, mixed
formats, `--omit` and `--fade`, and tried links, a full output, four joins at once and a folder of
10,000 old files. There was no panic and nothing slow. The drawn journals leaked no omitted sound,
and showed only bug 4. All the sound was synthetic.

Times below are seconds from the start of the meeting, with the default limits. Unless it says
otherwise, each recorder writes s16le,8000,1 twice a second, and has speech throughout.

### Bugs
**1. A file that's put back during the watch is joined twice, and its closed session gets through.**
- Input: a meeting of 40 s. Main writes 1.raw up to 15, and then 2.raw. Backup has no trouble. Run
  `cp a/1.raw saved` at 17, `truncate -s 48000 a/1.raw` at 20, and `cp saved a/1.raw` at 25. Then
  join with `--omit` from 5 to 12.
- Right: 32 s, with nothing that was said from 5 to 12 (rules 9 and 10). NOTES.md says that a file
  "may be replaced by a copy", and counts as before "if all of it has been put back". That's the
  result if the last `cp` comes after the watch.
- Seen: 44 s, with exit code 0 and no note. The index has 4.5 to 12.5 as `OMITTED`, but at position
  17 the recording has all that was said from 3 to 15, as a part of 0.22 s at 25. The watch had
  alarms for the cut and for too much sound, and its list named only backup.
- It's the same with no damage at all, if an intact copy is written over 1.raw as `cp` does it, and
  takes 3 s to arrive.
- If main records nothing from 15 to 27, backup records nothing, and the file is put back at 27, the
  repeat fills that gap. The list doesn't name the gap (rule 5), and `join` says that no time wasn't
  captured, and exits with 0.

**2. Damage to the start of a file during the watch moves all the rest of it to another time.**
- Input: a meeting of 40 s. Main writes 1.raw up to 30, and then 2.raw. Backup records up to 5, and
  from 32. At 35, run `dd if=/dev/zero of=a/1.raw bs=16000 count=1 conv=notrunc`.
- Right: only main's first second is lost, since "what's left keeps its time" (NOTES.md). With the
  same damage after the watch, `join` gives the whole 40 s, and exits with 0.
- Seen: the list and the index have 5 to 30 as `NOT CAPTURED`, and all of 1.raw as a row of 0.01 s
  at 35. The recording is 70 s long. It has 25 s of zeros, and later has the first 30 s of the
  meeting, out of order (rule 10).
- If backup records up to 31 instead, `join` with `--omit` from 10 to 20 exits with 0, and the
  recording has all of that session, from position 34 (rule 9).

**3. Zeros that a power cut left in a file are listed as captured, at a time when nothing ran.**
- Input: a meeting of 45 s. Both recorders stop at 20, and the watcher is killed. Each 1.raw keeps
  its size, but its last 5 s are zeros, as some file systems leave them, and its time is 19. The
  watcher is run again at 30, and both recorders begin a 2.raw at 32.
- Right: 15 to 32 is `NOT CAPTURED`, which is 17 s (SPEC.md, and rule 5).
- Seen: the list and the index give 25 to 30 to main's 1.raw, with no remark. Its bytes there,
  240000-320000, are the zeros. Both say that 12 s weren't captured.

**4. A fade reaches across lost time, if that was lost in a file's first write.**
- Input: a meeting of 40 s. Main records up to 30. Backup writes every 4 s, and creates an empty
  2.raw at 12. It loses the sound from 15 to 28, so its next write, at 29, holds 12 to 15 and 28 to
  29. It carries on from there. Join with `--fade 5s`.
- Right: a fade of 2 s at most, since it's "not across time that its recorder lost" (TICKET.md and
  README.md). If backup stays in 1.raw, the same writes give 1.5 s.
- Seen: `faded in over 5.00 s`. What was said from 12 to 15 is mixed into 25 to 28 (rule 10).
- If main records nothing from 20 to 35, the list gives that write as 25 to 29, without the remark
  "may be from before the lost time". README.md only allows that when the watcher was away.

### For the owner to decide
README.md or NOTES.md names each of these, and each could hurt. The first three put a closed session
in the recording, with no warning from `join`. Should it warn, or refuse, where it can tell?
- **Another file in a recorder's folder.** Backup's finished file was copied into main's folder at
  25, and in another run main's was saved there as a WAV. Each was joined whole at 25, with the
  session that `--omit` had cut from 5 to 12, and the exit code was 0. The watch had raised an alarm
  for too much sound. Listening around the cut, as README.md advises, may not find it, since it can
  be anywhere later. A copy of an earlier meeting's file filled 12 s of a gap in the same way.
- **Running `watch` again a day later,** as to catch up after a power cut. The meeting then lasted
  26 hours, so a range in its first minute meant the second day, and the session stayed in. No range
  can reach the first day's start. After 50 hours, omitting all that can be reached still left 26,
  which is too much for a WAV at 48 kHz.
- **Sound that's listed at the wrong time.** With `--omit` from 15 to 20, writes that always showed
  2 s late let 1.5 s of the session through. So did writes that were 3 s late only from 10 to 25,
  for 2.5 s, with backup down. A file whose time was 20 s slow, written while the watcher was away,
  let all of a session through.
- **A partial copy isn't used if the watcher saw the damage.** Main's 1.raw had 0 to 30, and was
  emptied at 35. A copy of its first 25 s was put in the folder after the watch. `join` said "only
  what's left is used", but used none of it, and 5 to 30 was `NOT CAPTURED`, since backup was down.
  With the same damage after the watch, all 25 s were joined.
- **Lost speech that's called captured,** with no alarm, no remark and exit code 0. Main had 25 s of
  crackle, and was joined in place of backup's good speech. Both had only a hum for 40 s. Both were
  flat for 35 s but for a click every 4 s. Both had zeros for 9 s.
- **Files that `join` takes wrongly.** One whose first quarter of a second had been replaced was
  joined with no note. One that had lost its first second wasn't used at all. Nor was an untouched
  last file that went flat after its first quarter of a second, and grew after the watch.
