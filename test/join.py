#!/usr/bin/env python3
# Joins a long meeting with the built program, from real files. HOURS sets how long, up to 12.
import json, os, random, re, signal, subprocess, time, wave, zlib

program = os.environ["PROGRAM"]
minutes = int(float(os.environ.get("HOURS", "0.25")) * 20) * 3
recorders = [("main", "a", 96_000), ("backup", "b", 32_000)]
join = [program, "join", "a", "b", "--meeting", "m"]
os.environ["TZ"] = "UTC"


# Returns the exit code, what was printed, and the most memory that was used, in bytes.
def run(*options):
    began = time.monotonic()
    child = subprocess.Popen(join + list(options), stdout=subprocess.PIPE, stderr=subprocess.STDOUT)
    output = child.stdout.read().decode()
    _, status, usage = os.wait4(child.pid, 0)
    print(f"join: {time.monotonic() - began:.1f} s, {usage.ru_maxrss // 1024} MB")
    return os.waitstatus_to_exitcode(status), output, usage.ru_maxrss * 1024


def save(entry):
    print(json.dumps(entry), file=journal, flush=True)


# Each recorder writes four times a second, and changes its file every minute. Main's clock is fast
# by 0.025%, so it has 15 ms more in each file than there was time for.
for folder in "abm":
    os.mkdir(folder)
journal = open("m/journal.jsonl", "w")
limits = {"silence": 10_000, "stall": 20_000, "slack": 500}
setup = {"main_format": "s16le,48000,1", "backup_format": "s16le,16000,1", "limits": limits}
save({"started": {"began": "2027-01-09T00:00:00Z", "main_folder": "a", "backup_folder": "b", "setup": setup}})
for minute in range(minutes):
    for side, folder, per_second in recorders:
        size = per_second // 4 + (6 if side == "main" else 0)
        save({"saw": {"file": [side, {"id": minute, "name": f"{minute}.raw", "inode": 0, "followed": 0}]}})
        with open(f"{folder}/renamed-{minutes - minute}", "wb") as file:
            for part in range(240):
                frames = random.randbytes(size)
                file.write(frames)
                place = {"from": part * size, "to": (part + 1) * size}
                marks = [{**place, "checksum": zlib.crc32(frames)}] if part > 0 else []
                at = minute * 60_000 + (part + 1) * 250
                write = {"file": minute, **place, "at": at, "sounds": ["voice"], "marks": marks}
                save({"saw": {"wrote": [side, write]}})
save({"stopped": minutes * 60_000})

code, output, memory = run()
assert code == 0 and output == open("m/meeting.txt").read(), output
listed = subprocess.run([program, "list", "m"], capture_output=True, text=True).stdout
ranges = [line.split()[6].split("-") for line in listed.splitlines() if "  main  " in line]
assert len(ranges) == minutes
with wave.open("m/meeting.wav") as recording:
    assert recording.getparams()[:3] == (1, 2, 48_000)
    for minute, (start, end) in enumerate(ranges):
        expected = open(f"a/renamed-{minutes - minute}", "rb").read()[int(start) : int(end)]
        assert recording.readframes(len(expected) // 2) == expected
    assert recording.tell() == recording.getnframes()
assert memory < os.path.getsize("m/meeting.wav") / 2
assert output.splitlines()[5].split()[:2] == ["0:02:00.03", "00:02:00.00"], output[:500]

# With each of main's files cut in half, backup fades in once a minute. Main's files begin with its
# parts, so they have nothing to fade in with.
for minute in range(minutes):
    os.truncate(f"a/renamed-{minutes - minute}", 120 * 24_006)
code, plain_index, _ = run()
os.rename("m/meeting.wav", "plain.wav")
faded_code, output, memory = run("--fade", "5s")
remark = r" +faded in over 5\.00 s"
assert code == faded_code == 0 and re.subn(remark, "", output) == (plain_index, minutes), output
assert memory < os.path.getsize("m/meeting.wav") / 2
with wave.open("plain.wav") as plain, wave.open("m/meeting.wav") as faded:
    for minute, (start, _) in enumerate(ranges):
        on_main = 120 * 12_003 - int(start) // 2
        for frames, is_same in [(on_main - 240_000, True), (240_000, False), (1_440_000, True)]:
            assert (plain.readframes(frames) == faded.readframes(frames)) == is_same, minute
    assert plain.tell() == plain.getnframes() == faded.getnframes()
os.remove("plain.wav")

# Without main's files all of it has to be converted, which takes long enough to be interrupted.
os.rename("a", "gone")
earlier = os.stat("m/meeting.wav")
child = subprocess.Popen(join, stderr=subprocess.DEVNULL)
while not os.path.exists("m/.meeting.wav.draft"):
    assert child.poll() is None
    time.sleep(0.001)
child.send_signal(signal.SIGINT)
assert child.wait() == -signal.SIGINT
assert sorted(os.listdir("m")) == ["journal.jsonl", "meeting.txt", "meeting.wav"]
assert os.path.samestat(os.stat("m/meeting.wav"), earlier)

code, output, memory = run("--omit", "00:01:00-00:01:59")
assert code == 0 and os.path.getsize("m/meeting.wav") == 44 + (minutes - 1) * 60 * 96_000, output
assert memory < os.path.getsize("m/meeting.wav") / 2

# At 48 kHz, a WAV holds 12 hours and 25 minutes.
save({"stopped": (12 * 60 + 26) * 60_000})
code, output, _ = run()
assert code == 2 and "4 GiB" in output, output
