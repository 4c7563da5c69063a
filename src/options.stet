// The command line.
import cli
import ./follower { Source }
import ./limits { Limits }
import ./meeting { Setup }
import ./omissions { Range }
import ./pcm { Format }
import ./sound { Levels }
import ./spans { Side }

// Watches two recorders during a meeting, and lists which file best covers each stretch of it.
pub data Options { command: Command }

pub type Command =
  // watch two recorders' folders until Ctrl-C
  | watch(main: cli.File, backup: cli.File, WatchOptions)
  | list(meeting: cli.File)  // print a meeting's list again, from its journal
  // join a meeting into meeting.wav, from the folders that the recorders' files are in now
  | join(main: cli.File, backup: cli.File, JoinOptions)

pub Options is cli.Cli { command as "COMMAND" }

type Positive = Duration where it > 0s, "must be more than 0s"
type FadeLength = Duration where 0s <= it <= 5s, "must be from 0s to 5s"
type Decibels = Int where it < 0, "must be below 0, which is full scale"

const defaults = Limits {}

pub data WatchOptions {
  meeting: cli.File,  // the folder for this meeting's journal and list
  // the samples' encoding (s16le, s24le, s32le or f32le), rate and channels
  format: Format = Format { encoding: :s16le, rate: 48_000, channels: 1 },
  backup_format: Format?,                // the backup's format, if it's different
  files: Text = "*",                     // the names of recordings, such as '*.raw'
  silence: Positive = defaults.silence,  // how long an input may be dead
  stall: Positive = defaults.stall,      // the longest that a recorder may ever go without writing
  slack: Positive = defaults.slack,      // how much time jitter or a change of file may lose
  silence_level: Decibels = -60,         // below this is silence
  sound_level: Decibels = -45,           // from this up is sound
  length: Positive?,                     // stop after this long
} where silence_level <= sound_level, "--silence-level is above --sound-level"

pub WatchOptions is cli.Cli {
  meeting as "--meeting FOLDER"
  format as "--format FORMAT"
  backup_format as "--backup-format FORMAT"
  files as "--files PATTERN"
  silence_level as "--silence-level DB"
  sound_level as "--sound-level DB"
  length as "--for TIME"
}

pub data JoinOptions {
  meeting: cli.File,  // the folder that has the meeting's journal, and gets the recording
  omit: List<Range>,  // leave out these times of day, such as 19:40:00-20:15:00
  // blend the recorders over this long before a change from one to the other
  fade: FadeLength = 0s,
}

pub JoinOptions is cli.Cli {
  meeting as "--meeting FOLDER", omit as "--omit FROM-TO", fade as "--fade TIME"
}

pub fn WatchOptions.setup(self) -> Setup {
  Setup {
    main_format: @format,
    backup_format: @backup_format else @format,
    limits: Limits { silence: @silence, stall: @stall, slack: @slack },
  }
}

pub fn WatchOptions.source(self, side: Side, folder: Path) -> Source {
  levels = Levels { silence: @silence_level, sound: @sound_level }
  Source { side, folder, names: @files, format: @setup().format(side), levels }
}
