// Decides what goes in the recording for each moment of the meeting.
import ./coverage { Failure, Quality }
import ./salvage { Choice }
import ./spans { Side }
import ./track { FileId }

// A `gap` becomes silence.
pub type Content =
  | sound(Side, FileId, Quality, is_hushed: Bool)
  | gap(main: Failure, backup: Failure)

// One line of the index.
pub data Part { start: Duration, end: Duration, content: Content }

pub fn divide(choices: [Choice]) -> List<Part> {
  var parts = List<Part>()
  for choice in choices {
    add(edit parts, Part {
      start: choice.stretch.start,
      end: choice.stretch.end,
      content: content_of(choice),
    })
  }

  parts
}

fn add(edit parts: List<Part>, part: Part) {
  if parts.last()?.content == part.content {
    parts[parts.size - 1].end = part.end
  } else {
    parts.push(part)
  }
}

fn content_of(choice: Choice) -> Content {
  match choice.stretch.pick(choice.listed) {
    :neither(main, backup) => :gap(main, backup)
    :file(side, file, quality) => :sound(side, file, quality, choice.stretch.is_hushed)
  }
}
