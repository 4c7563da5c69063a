// The lengths of time that the clerk may choose.
import json { Json }
import time

pub data Limits {
  // How long an input may be dead before it's reported.
  silence: time.Milliseconds = 10s,
  // A recorder that writes nothing for longer than this has stalled, whatever its habits.
  stall: time.Milliseconds = 20s,
  // How far a recorder may fall behind through jitter or an ordinary change of file.
  slack: time.Milliseconds = 500ms,
} where silence > 0s and stall > 0s and slack > 0s

pub Limits is Json
