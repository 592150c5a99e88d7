// Where the bowler is: on duty or off, and on which floor of the shift. Each tab has its own post.
import json { Json }
import storage
import ./bookkeeper

// `level` is the bowler's floor in the shift that has this serial.
data Post { is_on_duty: Bool = false, serial: Int = 0, level: Int = 0 }
Post is Json

// This alone says where the bowler is. The copies below are read only as the game opens.
var post = Post {}

live for_reload = storage.slot("own-post", Post {}, area: :session)
live for_new_tabs = storage.slot("post", Post {}, area: :unsent)
live from_earlier_versions = storage.slot("last-post", Post {})

pub live is_on_duty = @post.is_on_duty

// In a shift that the bowler hasn't been in yet, they're on its first floor.
pub live level = match bookkeeper.book.shift {
  some(shift) if @post.serial != bookkeeper.book.serial or not shift.levels().has(@post.level) =>
    shift.first_level()
  else => @post.level
}

// A reload comes back to this tab's own post, and a new tab opens at the last that any tab took.
pub fn restore() {
  @post = @for_reload.found else @for_new_tabs.found else @from_earlier_versions.value
  @for_reload.set(@post)
}

pub fn move_to(level: Int, is_on_duty: Bool) {
  @post = Post { is_on_duty, serial: bookkeeper.book.serial, level }
  @for_reload.set(@post)
  @for_new_tabs.set(@post)
}
