// A game as it's saved.
import ../share/board { Board }

pub type Title = Text
  where not it.is_blank() and it.char_count() <= 60, "Give the game a name of up to 60 characters."

pub data Game { title: Title, host_id: Text, board: Board, changed_at: Moment }
