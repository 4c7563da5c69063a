#!/usr/bin/env python3
# Runs a long meeting through the built program: a journal of twelve hours, and then a watcher that
# comes back to hours of sound that it missed. HOURS sets how many.
import datetime, json, os, random, resource, shutil, subprocess, time

PER_SECOND = 96_000
program = os.environ["PROGRAM"]


def run(*arguments):
    began = time.monotonic()
    result = subprocess.run([program, *arguments], capture_output=True, text=True)
    memory = resource.getrusage(resource.RUSAGE_CHILDREN).ru_maxrss // 1024
    print(f"{arguments[0]}: {time.monotonic() - began:.1f} s, {memory} MB at most so far")
    return result


def begin_journal(folder, began):
    os.mkdir(folder)
    limits = {"silence": 10_000, "stall": 20_000, "slack": 500}
    setup = {"main_format": "s16le,48000,1", "backup_format": "s16le,48000,1", "limits": limits}
    date = datetime.datetime.fromtimestamp(began, datetime.timezone.utc).isoformat()
    first = {"began": date, "main_folder": "a", "backup_folder": "b", "setup": setup}
    journal = open(f"{folder}/journal.jsonl", "w")
    print(json.dumps({"started": first}), file=journal)
    return journal


# Each recorder writes five times a second, and changes its file every ten minutes.
with begin_journal("day", 0) as journal:
    size = PER_SECOND // 5
    for step in range(12 * 3600 * 5):
        number, part = divmod(step, 3000)
        for side, delay in [("main", 0), ("backup", 70)]:
            if part == 0:
                file = {"id": number, "name": f"{number}.raw", "inode": number, "followed": 0}
                print(json.dumps({"saw": {"file": [side, file]}}), file=journal)
            write = {"file": number, "from": part * size, "to": (part + 1) * size}
            write.update(at=(step + 1) * 200 + delay, sounds=["voice"])
            write["marks"] = [{"from": write["from"], "to": write["to"], "checksum": 2**31 + step}]
            print(json.dumps({"saw": {"wrote": [side, write]}}), file=journal)
    print(json.dumps({"stopped": 12 * 3600 * 1000}), file=journal)

day = run("list", "day")
assert day.returncode == 0 and day.stdout.count("  main  ") == 72, day

# The main recorder has one file, whose second half is zeros. The backup has ten.
seconds = int(float(os.environ.get("HOURS", "0.25")) * 360) * 10
began = int(time.time()) - seconds
begin_journal("missed", began).close()
os.mkdir("a")
os.mkdir("b")


def record(path, start, end, silent_from):
    with open(path, "wb") as file:
        for second in range(start, end):
            file.write(random.randbytes(PER_SECOND) if second < silent_from else bytes(PER_SECOND))
    os.utime(path, (began + end, began + end))


record("a/all.raw", 0, seconds, seconds // 2)
for part in range(10):
    record(f"b/{part}.raw", seconds * part // 10, seconds * (part + 1) // 10, seconds)

missed = run("watch", "a", "b", "--meeting", "missed", "--for", "1s")
print(missed.stdout)
assert "ALARM  main has been flat" in missed.stdout, missed
rows = [line.split() for line in missed.stdout.splitlines() if "  backup    " in line]
size = seconds // 10 * PER_SECOND
assert [(row[4], row[6]) for row in rows] == [(f"{part}.raw", f"0-{size}") for part in range(10)]

# Reading this backlog takes longer than --stall, and the watch has to wait for it all the same.
begin_journal("late", int(time.time()) - 2 * 3600).close()
for folder in ["a", "b"]:
    shutil.rmtree(folder)
    os.mkdir(folder)
with open("a/zeros.raw", "wb") as file:
    file.truncate(2 * 3600 * PER_SECOND)

late = run("watch", "a", "b", "--meeting", "late", "--for", "1ms", "--stall", "3s")
assert "main: input flat" in late.stdout, late
