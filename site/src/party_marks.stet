// How a party is told apart on every screen: by a color, and by initials for those who can't rely
// on color.
import ../../share/parties { Paint, Party }

pub fn color_of(party: Party) -> Literal {
  if party.paint is some(paint) { return paint_color(paint) }
  if party.owner is :landowner { "#8fcb7b" } else { "#c4c1ba" }
}

// These are all light, so that dark initials can be read on them.
pub table paint_color(paint: Paint) -> Literal {
  :blue   => "#86b7f5"
  :orange => "#f7a95c"
  :purple => "#c2a3f0"
  :teal   => "#6fd3c9"
  :yellow => "#f2d655"
  :pink   => "#f5a8cf"
  :brown  => "#c9a584"
}

pub fn initials_of(party: Party) -> Text {
  if party.owner is :unknown { return "?" }
  var initials = ""
  for word in party.name.split(' ') {
    for letter in word.chars {
      if initials.char_count() < 2 { initials.push_char(letter) }
      break
    }
  }

  initials
}

pub view PartyMark(party: Party) {
  <span class="party-mark" style.background-color={color_of(party)} aria-hidden="true">
    {initials_of(party)}
  </span>
}
