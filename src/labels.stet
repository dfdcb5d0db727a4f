// How a boat, a place and a time are written, both around the basin and in the boxes.
import extra/tui { Run, Style }
import ./heat { Heat, name_of, player }
import ./picture
import ./race { Entry }

pub const bold = Style { bold: true }
pub const muted = Style { dim: true }

pub const places: [Str; race.boat_count] = ["1st", "2nd", "3rd", "4th"]

pub fn own_place(heat: Heat) -> Str { places[heat.race.place_of(player)] }

pub fn name_run(entry: Entry) -> Run {
  // The player's boat is white, which wouldn't show on a light background.
  color: tui.Color = if entry == player { :usual } else { picture.boat_color(entry) }
  Run { text: name_of(entry).pad_end(4), style: Style { color, bold: true } }
}

pub fn clock(ticks: Size) -> Text {
  hundredths = ticks * 100 / race.ticks_per_second
  "{hundredths / 6000}:{(hundredths / 100 % 60).zero_pad(2)}.{(hundredths % 100).zero_pad(2)}"
}

expect clock(0) == "0:00.00" and clock(1501) == "1:15.05"
