// Turns what's written after `words` or `caption` into the text that's shown. Words are also split
// into syllables, and set to their notes.
must only panic explicitly

import ./font
import ./melody { Note }
import ./mistake { complain }
import ./song { Syllable, is_drawable, max_letters, syllables_are_in_order }
import ./timeline { samples_per_sector }

pub fn caption_text(words: [Str]) -> Text {
  claim if succeeds { 1 <= result.size <= max_letters and is_drawable(result) }

  var text = ""
  for word in words {
    require_drawable(word)
    if not text.is_empty() { text.push(' ') }
    text.add(word)
  }

  if text.is_empty() { complain("a caption needs some text") }
  require_row_holds(text)
  text
}

fn require_drawable(word: Str) {
  if not is_drawable(word) {
    complain("\"{word}\" can't be drawn, since the font has only printable ASCII")
  }
}

fn require_row_holds(text: Str) {
  if text.size > max_letters {
    complain("\"{text}\" cannot fit: it has {text.size} letters, and a row holds {max_letters}")
  }
}

// What's sung to one note: new letters of the line, or more of the syllable before.
type Piece = letters(first: Size, after: Size) | hold

spec fn are_pieces_of(pieces: [Piece], text: Str) -> Bool {
  (every byte in text.bytes { font.Letter.of(byte) is not none }) and every piece in pieces {
    if piece is :letters(first, after) { first < after <= text.size }
  }
}

// Returns the text that's shown, and its syllables.
pub fn set_to_notes(words: [Str], notes: [Note]) -> (Text, List<Syllable>) {
  proved require words.size > 0 and melody.are_in_order(notes)
  claim if succeeds {
    (shown, sung) = result
    1 <= shown.size <= max_letters
      and is_drawable(shown)
      and (every syllable in sung { syllable.after <= shown.size })
      and syllables_are_in_order(sung)
      and notes.size > 0
      and sung.size > 0
      and sung[0].start == notes[0].start / samples_per_sector
      and sung[sung.size - 1].end == notes[notes.size - 1].end / samples_per_sector
  }

  (text, pieces) = split_words(words)
  require_row_holds(text)
  if pieces.size != notes.size {
    complain("the words need {pieces.size.with_noun("note", "notes")}, but have {notes.size}")
  }

  var syllables = List<Syllable>()
  for at, piece in pieces {
    invariant syllables_are_in_order(syllables) and syllables.is_empty() == (at == 0)
    invariant every syllable in syllables { syllable.after <= text.size }
    invariant if at > 0 {
      syllables[0].start == notes[0].start / samples_per_sector
        and syllables[syllables.size - 1].end == notes[at - 1].end / samples_per_sector
    }

    (start, end) = (notes[at].start / samples_per_sector, notes[at].end / samples_per_sector)
    match piece {
      :letters(first, after) => syllables.push(Syllable { first, after, start, end })
      :hold => {
        held = syllables.pop() else complain("a _ needs a syllable before it")
        syllables.push(Syllable { ..held, end })
      }
    }
  }

  (text, syllables)
}

// Returns the text that's shown, and its pieces.
fn split_words(words: [Str]) -> (Text, List<Piece>) {
  claim if succeeds {
    are_pieces_of(result.1, result.0) and (words.is_empty() or result.1.size > 0)
  }

  var text = "", pieces = List<Piece>()
  for at, word in words {
    invariant are_pieces_of(pieces, text) and (at == 0 or pieces.size > 0)

    require_drawable(word)

    // Each empty part is a hyphen to show. A word of nothing but hyphens would have one too many.
    spelling = if word.bytes.all(byte => byte == '-') { word.trim_prefix("-") } else { word }
    var needs_space = not text.is_empty()
    for part in spelling.split('-') {
      invariant are_pieces_of(pieces, text)

      if part == "_" {
        pieces.push(:hold)
        continue
      }

      if needs_space { text.push(' ') }
      needs_space = false
      if part == "" {
        text.push('-')
        extend_last_syllable(edit pieces, text.size)
      } else {
        pieces.push(:letters(text.size, text.size + part.size))
        text.add(part)
      }
    }
  }

  (text, pieces)
}

fn extend_last_syllable(edit pieces: [Piece], end: Size) {
  for edit piece in reverse pieces {
    if piece is :letters(first, _) {
      piece = :letters(first, end)
      return
    }
  }

  complain("a - needs a syllable before it")
}
