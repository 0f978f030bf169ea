// What a song's author is told to change, when no allowance would fit the song.
must only panic explicitly

import ./contents { Name }

// A rest goes after the mark, or with none, before the line.
pub type Remedy =
  | rest_for_words(mark: Name?)
  | rest_for_count(mark: Name?)
  | rests_for_caption
  | longer_caption

pub fn Remedy.advice(self) -> Text {
  change: Text = match self {
    :rest_for_words(mark) => "add a rest {after(mark) else "before this line"}"
    :rest_for_count(mark) =>
      "add a rest {after(mark) else "before its line"}, or shorten or drop this count"
    :rests_for_caption => "add a line of rests before this caption's notes"
    :longer_caption => "give this caption more time"
  }

  "No allowance fits the whole song: {change}"
}

fn after(mark: Name?) -> Text? { "after mark {try mark}" }
