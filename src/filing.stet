// A place in the alphabetical order of headings, and the direction to go from it.
import ./words { Key }

pub type Direction = from | after | before

pub data Cursor { direction: Direction, key: Key }

// Returns the first of these keys that the cursor would come to.
pub fn Cursor.nearest(self, keys: [Key]) -> Key? {
  match @direction {
    :from => keys.filter(key => key >= @key).min()
    :after => keys.filter(key => key > @key).min()
    :before => keys.filter(key => key < @key).max()
  }
}

pub fn Cursor.past(self, key: Key) -> Cursor {
  Cursor { direction: if @direction is :before { :before } else { :after }, key }
}
