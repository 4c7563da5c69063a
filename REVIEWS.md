# Reviews
Each review is of the commit that it names. Bugs 1, 2, 3, 6 and 8 have been fixed since. Bug 9 is
now found in most cases, and the strays of bug 5 are left out with `--omit`, as README.md says.

## 2027-01-09, at 9442304
I ran the built program beside some fifty pairs of scripted recorders, in real time, and traced
each stretch of meeting.wav back to when it was really said. Those covered files that were damaged,
restored, copied or oddly named, folders that were replaced, late writes, and a watcher that was
killed or suspended. I also joined 1,200 drawn journals with losses, drift, dead inputs, mixed
formats, `--omit` and `--fade`, and tried links, a full output, four joins at once and a folder of
10,000 old files. There was no panic and nothing slow. The drawn journals leaked no omitted sound,
and showed only bug 4. All the sound was synthetic.

Times below are seconds from the start of the meeting, with the default limits. Unless it says
otherwise, each recorder writes s16le,8000,1 twice a second, and has speech throughout.

### Bugs
**1. A file that's put back during the watch is joined twice, and its closed session gets through.**
- Input: a meeting of 40 s. Main writes 1.raw up to 15, and then 2.raw. Backup has no trouble. Run
  `cp a/1.raw saved` at 17, `truncate -s 48000 a/1.raw` at 20, and `cp saved a/1.raw` at 25. Then
  join with `--omit` from 5 to 12.
- Right: 32 s, with nothing that was said from 5 to 12 (rules 9 and 10). NOTES.md says that a file
  "may be replaced by a copy", and counts as before "if all of it has been put back". That's the
  result if the last `cp` comes after the watch.
- Seen: 44 s, with exit code 0 and no note. The index has 4.5 to 12.5 as `OMITTED`, but at position
  17 the recording has all that was said from 3 to 15, as a part of 0.22 s at 25. The watch had
  alarms for the cut and for too much sound, and its list named only backup.
- It's the same with no damage at all, if an intact copy is written over 1.raw as `cp` does it, and
  takes 3 s to arrive.
- If main records nothing from 15 to 27, backup records nothing, and the file is put back at 27, the
  repeat fills that gap. The list doesn't name the gap (rule 5), and `join` says that no time wasn't
  captured, and exits with 0.

**2. Damage to the start of a file during the watch moves all the rest of it to another time.**
- Input: a meeting of 40 s. Main writes 1.raw up to 30, and then 2.raw. Backup records up to 5, and
  from 32. At 35, run `dd if=/dev/zero of=a/1.raw bs=16000 count=1 conv=notrunc`.
- Right: only main's first second is lost, since "what's left keeps its time" (NOTES.md). With the
  same damage after the watch, `join` gives the whole 40 s, and exits with 0.
- Seen: the list and the index have 5 to 30 as `NOT CAPTURED`, and all of 1.raw as a row of 0.01 s
  at 35. The recording is 70 s long. It has 25 s of zeros, and later has the first 30 s of the
  meeting, out of order (rule 10).
- If backup records up to 31 instead, `join` with `--omit` from 10 to 20 exits with 0, and the
  recording has all of that session, from position 34 (rule 9).

**3. Zeros that a power cut left in a file are listed as captured, at a time when nothing ran.**
- Input: a meeting of 45 s. Both recorders stop at 20, and the watcher is killed. Each 1.raw keeps
  its size, but its last 5 s are zeros, as some file systems leave them, and its time is 19. The
  watcher is run again at 30, and both recorders begin a 2.raw at 32.
- Right: 15 to 32 is `NOT CAPTURED`, which is 17 s (SPEC.md, and rule 5).
- Seen: the list and the index give 25 to 30 to main's 1.raw, with no remark. Its bytes there,
  240000-320000, are the zeros. Both say that 12 s weren't captured.

**4. A fade reaches across lost time, if that was lost in a file's first write.**
- Input: a meeting of 40 s. Main records up to 30. Backup writes every 4 s, and creates an empty
  2.raw at 12. It loses the sound from 15 to 28, so its next write, at 29, holds 12 to 15 and 28 to
  29. It carries on from there. Join with `--fade 5s`.
- Right: a fade of 2 s at most, since it's "not across time that its recorder lost" (TICKET.md and
  README.md). If backup stays in 1.raw, the same writes give 1.5 s.
- Seen: `faded in over 5.00 s`. What was said from 12 to 15 is mixed into 25 to 28 (rule 10).
- If main records nothing from 20 to 35, the list gives that write as 25 to 29, without the remark
  "may be from before the lost time". README.md only allows that when the watcher was away.

### For the owner to decide
README.md or NOTES.md names each of these, and each could hurt. The first three put a closed session
in the recording, with no warning from `join`. Should it warn, or refuse, where it can tell?
- **Another file in a recorder's folder.** Backup's finished file was copied into main's folder at
  25, and in another run main's was saved there as a WAV. Each was joined whole at 25, with the
  session that `--omit` had cut from 5 to 12, and the exit code was 0. The watch had raised an alarm
  for too much sound. Listening around the cut, as README.md advises, may not find it, since it can
  be anywhere later. A copy of an earlier meeting's file filled 12 s of a gap in the same way.
- **Running `watch` again a day later,** as to catch up after a power cut. The meeting then lasted
  26 hours, so a range in its first minute meant the second day, and the session stayed in. No range
  can reach the first day's start. After 50 hours, omitting all that can be reached still left 26,
  which is too much for a WAV at 48 kHz.
- **Sound that's listed at the wrong time.** With `--omit` from 15 to 20, writes that always showed
  2 s late let 1.5 s of the session through. So did writes that were 3 s late only from 10 to 25,
  for 2.5 s, with backup down. A file whose time was 20 s slow, written while the watcher was away,
  let all of a session through.
- **A partial copy isn't used if the watcher saw the damage.** Main's 1.raw had 0 to 30, and was
  emptied at 35. A copy of its first 25 s was put in the folder after the watch. `join` said "only
  what's left is used", but used none of it, and 5 to 30 was `NOT CAPTURED`, since backup was down.
  With the same damage after the watch, all 25 s were joined.
- **Lost speech that's called captured,** with no alarm, no remark and exit code 0. Main had 25 s of
  crackle, and was joined in place of backup's good speech. Both had only a hum for 40 s. Both were
  flat for 35 s but for a click every 4 s. Both had zeros for 9 s.
- **Files that `join` takes wrongly.** One whose first quarter of a second had been replaced was
  joined with no note. One that had lost its first second wasn't used at all. Nor was an untouched
  last file that went flat after its first quarter of a second, and grew after the watch.

## 2027-01-09, again, at a6e6d29
This looked where the review above didn't, and numbers its bugs on from that one's. I ran the built
program through some fifty more meetings in real time, of up to half an hour. They covered earlier
meetings' files, inodes that are used again, slow clocks, long bursts, loops, frames that are split
between files, stereo, and running `watch` again. I also timed backlogs of up to 12 hours.

There was no panic. All went well with `nohup`, hard links, a folder's link that's changed, a folder
that comes late, and a file that's delivered by being replaced. The slowest real case was a backlog
of 720 files that each begin with 20 ms of zeros: 28 s, against 3 s without the zeros. 2,000 such
files of 2 s weren't done in 100 s. All the sound was synthetic, and I had no FAT card or share.

Times and recorders are as above. dec.raw is in main's folder from an earlier meeting.

### Bugs
**5. A file that gets an old recording's inode is joined as new sound, and gets past `--omit`.**
- Input: a meeting of 40 s, with `--files '*.raw'`. dec.raw has 1 s. Main writes 1.raw up to 20, and
  then 2.raw. At 25, run `rm a/dec.raw; cp a/1.raw a/1.bak`, and see by `ls -i` that 1.bak got the
  freed inode. Join with `--omit` from 5 to 12.
- Right: 32 s, with nothing that was said from 5 to 12 (rules 9 and 10). 1.bak is outside `--files`,
  and is a copy too. That's the result when it gets another inode.
- Seen: "main is writing 1.bak", and an alarm for too much sound. The recording is 51 s long, and
  from position 17 has all that was said from 1 to 20. `join` gives no note, and exits with 0.
- It also happens if two files only change inodes, as they may when a card is mounted again. With
  3 s in dec.raw, kill the watcher at 23, swap the inodes of dec.raw and 1.raw, keeping their names,
  bytes and times, and run it again at 28. The recording then has the earlier meeting's 3 s and the
  closed session, and lacks 21.5 to 28. The exit code is 0.
- NOTES.md says that an old file is known by its inode, but not that this can follow.

**6. A slightly slow clock counts as lost time after the watcher has been away, and `--omit` then
drops all that it caught up on.**
- Input: a meeting of 1,850 s, in which nothing is lost. Both recorders' clocks are 0.04% slow. The
  watcher is killed at 20, and run again at 1820. Join with `--omit` from 15 to 300.
- Right: the whole meeting was captured, and the recording lasts 26 minutes. "A clock that's off by
  up to 0.05% is no fault" (NOTES.md). That's the result if the watcher stays on.
- Seen: the list has 0.73 s `NOT CAPTURED` at 18.5, and exits with 1. The recording lasts 45 s,
  since 25 minutes of open meeting are `OMITTED` as "written after lost time". `join` exits with 0.
- With clocks 0.01% slow and a backlog of three hours, each recorder also got an alarm for lost
  time.

**7. A file that begins in the middle of a sample is joined as loud noise, over good speech.**
- Input: a meeting of 60 s, with speech at -40 dB over room noise at -70 dB. Main changes file at
  10, and its 2.raw lacks its first byte. Backup has no trouble.
- Right: an alarm, and backup from 10 to 60. README.md says that such a file "is taken for a hum,
  and isn't listed".
- Seen: no alarm, and the list names 2.raw with no remark. The recording has 50 s of noise at -7 dB
  in place of the speech. Both commands exit with 0.
- With speech at -26 dB, backup is listed, but there's still no alarm. With backup down, s24le
  that's cut into files of 512 KiB is listed and joined in the same way, from its second file.

**8. A stuck input counts as mended, and as captured, after a restart or a change of file.**
- Input: a meeting of 50 s. From 15, main repeats its last 1.5 s. Backup records up to 20. The
  watcher is killed at 32, and run again at 34. Join with `--omit` from 10 to 20.
- Right: one alarm that stands, and 20 to 50 `NOT CAPTURED`. "A loop never counts as captured"
  (NOTES.md). That's the result without the restart.
- Seen: "main is no longer stuck" at 34, and a new alarm at 42. The list gives 30.5 to 32 to main.
  So the recording has 1.5 s of the closed session, from position 19.5 (rule 9).
- It needs no restart if main writes ten times a second, and loses 0.2 s at each change of file.
  Each change then gave a false "ok", and put 0.5 to 0.6 s of the session in the recording.

**9. Overwriting the middle of a file raises no alarm, and the list calls it captured.**
- Input: a meeting of 40 s. Main writes 1.raw up to 30, and then 2.raw. Backup records up to 5, and
  from 32. At 35, run `dd if=/dev/zero of=a/1.raw bs=16000 seek=2 count=26 conv=notrunc`.
- Right: an alarm, 5 to 28 `NOT CAPTURED`, and exit code 1. A file that's overwritten "raises an
  alarm. What it has lost counts as not captured" (NOTES.md).
- Seen: no word of it. The list names 1.raw from 0 to 30, says that the whole meeting was captured,
  and exits with 0. Only `join` finds the loss. It's the same for the file that's being written.

**10. Correcting `--files` lets an earlier meeting into this one.**
- Input: a meeting of 35 s, watched with `--files '*.pcm'` by mistake. dec.raw has 60 s, and its
  time is years old. Both recorders begin a 1.raw at 15. After the alarms for stalls, press Ctrl-C
  at 22, and at 25 run `watch` again with `--files '*.raw'`.
- Right: 0 to 15 is `NOT CAPTURED`, since what files "held when the meeting began is left out"
  (NOTES.md). That's the result with the right pattern from the start. Or else refuse the change.
- Seen: the list gives 0 to 15 to dec.raw, with no remark, and says that the whole meeting was
  captured. The recording begins with the earlier meeting's last 15 s. Both commands exit with 0.

**11. An ordinary change of file raises an alarm for a stall, while bursts are being learned.**
- Input: main is already running, and writes every 10 s, first at 1. At 4.2 it writes the rest of
  1.raw, and goes on in 2.raw at 14.2, 24.2 and so on. It loses nothing.
- Right: no alarm (SPEC.md, and rule 1). There's none without the change of file.
- Seen: "main has written nothing since" at 13, and an "ok" at 14.
- It also happens late in a meeting. Main was off from 70 to 380, wrote at 390 and 400, and changed
  file at 401. The alarm came at 405.

### For the owner to decide
README.md or NOTES.md names the rule behind each of these, and each could hurt.
- **A recorder that writes over last month's files, while the watcher is away.** Its files all had
  10 s, and the watcher was off from 8 to 45. The three that were written meanwhile were never read,
  so 10 to 40 was `NOT CAPTURED` and was joined as silence, with all of it in the folder. It was the
  same for a recorder that deletes its oldest file to make each new one, under a new name.
- **A recorder that keeps crashing gets no alarm.** Both began a new file every 0.8 s, with 0.05 s
  of sound in it. They lost 56 s of a minute, and only the list said so.
- **A loop of over 2 s passes for speech.** Main stuck on 3 s of a closed session. There was no
  alarm, and `join` repeated those 3 s from the cut to the end, in place of backup's good speech.
  The exit code was 0.
- **Stereo can lose all its speech.** With main's two channels in opposite phase, as from a balanced
  microphone in a stereo socket, the whole recording was zeros, with no note and exit code 0. With
  speech on one channel and a louder hiss on the other, main got an alarm and counted as dead. Once
  backup had stopped, that speech was `NOT CAPTURED`, and was joined as silence.
- **A date that's behind after a power cut hides the outage.** I imitated that by moving the
  journal's start. Neither recorder ran for 20 s, but the whole meeting was said to be captured.
- **A recorder that keeps 1.5 s back, and writes it when it closes a file.** It lost nothing, but
  each change of file raised an alarm (rule 1). With backup down, each also got 1.5 s of silence.
- **Two files with the same time,** as FAT's steps of 2 s can give while the watcher is away. 10.raw
  was listed and joined before 9.raw (rule 10). The watch had an alarm for too much sound.
- **Main is kept through 9 s of lost speech that backup has,** with no remark. That's if main has
  zeros while the speech is at -52 dB, or a hiss that moves by 3.5 dB while the speech is normal.
