// What the lines of the screen are made of, around the basin and in the boxes.
import extra/tui { Run, Style }

// Words and numbers that belong together, such as a key and what it does.
pub type Phrase = List<Run>

pub fn words(text: Str, style: Style = Style {}) -> Phrase { [Run { text, style }] }

// Puts spaces before a phrase. If they have the style of the words beside them, the terminal is
// spared a change of style.
pub fn after_gap(spaces: Size, take phrase: Phrase, style: Style = Style {}) -> Phrase {
  phrase.insert(0, Run { text: " ".repeat(spaces), style })
  phrase
}
