#!/usr/bin/env python3
# Runs the built program beside two recorders that write real files in real time, at 48 kHz.
import os, random, signal, subprocess, threading, time

RATE, STEP, LENGTH = 48_000, 0.1, 26
STEP_BYTES = int(RATE * STEP) * 2


def speech(step):
    samples = bytearray(random.randbytes(STEP_BYTES))
    if step % 2:
        samples[1::2] = bytes(STEP_BYTES // 2)
    return bytes(samples)


def record(folder, buffer_bytes, steps_per_file, is_dead, is_off):
    file, began = None, time.monotonic()
    for step in range(int(LENGTH / STEP)):
        time.sleep(max(0, began + (step + 1) * STEP - time.monotonic()))
        if step % steps_per_file == 0:
            if file:
                file.close()
            file = open(f"{folder}/{step // steps_per_file}.raw", "wb", buffering=buffer_bytes)
        if not is_off(step * STEP):
            file.write(bytes(STEP_BYTES) if is_dead(step * STEP) else speech(step))
    file.close()


os.mkdir("a")
os.mkdir("b")
program = os.environ["PROGRAM"]
watch = [program, "watch", "a", "b", "--meeting", "m", "--silence", "4s"]
watcher = subprocess.Popen(watch, stdout=subprocess.PIPE, text=True)
try:
    assert "Watching" in watcher.stdout.readline()

    # The main recorder's microphone is dead from 5 s to 18 s, and the backup is off from 11 s to 17 s.
    recorders = [
        threading.Thread(target=record, args=("a", 65_536, 40, lambda t: 5 <= t < 18, lambda t: False)),
        threading.Thread(target=record, args=("b", 4096, 70, lambda t: False, lambda t: 11 <= t < 17)),
    ]
    for recorder in recorders:
        recorder.start()
    time.sleep(LENGTH - 3)
    watcher.send_signal(signal.SIGINT)
    output = watcher.communicate(timeout=60)[0]
finally:
    watcher.kill()

print(output)
assert watcher.returncode == 1
alarms = sorted(" ".join(line.split()[2:5]) for line in output.splitlines() if "ALARM" in line)
assert alarms[:1] + alarms[2:] == ["backup has written", "main has been"], alarms
assert alarms[1].startswith("backup lost "), alarms

[gap] = [line for line in output.splitlines() if "  neither  " in line]
assert abs(float(gap.split()[2].split(":")[2]) - 6) <= 0.5, gap
assert gap.endswith("main: input flat; backup: nothing recorded")

again = subprocess.run([program, "list", "m"], capture_output=True, text=True)
assert again.stdout == open("m/list.txt").read() and output.endswith(again.stdout)
