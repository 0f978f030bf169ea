// What's wrong with a song, as its author is told.
must only panic explicitly

pub data Mistake { line_number: Size, message: Text }

// A mistake whose line isn't known yet.
pub data Complaint { message: Text }

pub fn complain(take message: Text) -> never { fail Complaint { message } }
