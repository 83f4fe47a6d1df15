// What a box's contents inherit from it and from the boxes around it.
import ./direction { Direction }
import ./findings { Cause }
import ./layout { Pair }

pub data Context {
  keeps_direction: Bool = false,
  has_flip: Bool = false,      // a flip was added or removed, here or further out
  is_reflected: Bool = false,  // there's an odd number of those
  is_backwards: Bool = false,  // the edition has an odd number of flips, whatever the original has
}

pub fn Context.inside(self, pair: Pair) -> Context {
  is_marked = pair.original.keeps_direction or pair.edition.keeps_direction
  Context {
    keeps_direction: @keeps_direction or is_marked,
    has_flip: @has_flip or pair.changes_flip(),
    is_reflected: @is_reflected != pair.changes_flip(),
    is_backwards: @is_backwards != pair.edition.is_flipped,
  }
}

// Whether this box is marked, and no box around it is.
pub fn Context.begins_marked_group(self, pair: Pair) -> Bool {
  @inside(pair).keeps_direction and not @keeps_direction
}

pub fn Context.direction(self) -> Direction {
  if @keeps_direction { :left_to_right } else { :right_to_left }
}

// Explains anything here that runs in the opposite direction. If a flip has mirrored it and it
// still looks like the original, then something else has mirrored it too.
pub fn Context.cause(self) -> Cause {
  if @keeps_direction { :not_kept } else if @has_flip { :mirrored_twice } else { :not_mirrored }
}
