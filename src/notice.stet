// A box of words over the basin. It wraps them to the screen, and pages through what doesn't fit.
import extra/term_ui as ui
import extra/tui { Run, Style }
import ./phrase { Phrase, after_gap, words }

const full_width = 64

// What the border and its margin take up.
const edge_columns = 4
const edge_rows = 2

const more_below = "Page Down shows more"
const more_above = "Page Up goes back"

pub data Notice { heading: Text, lines: List<Line> }

// Phrases with `gap` spaces between them. One is split only if it's too long for a row of its own.
pub data Line { phrases: List<Phrase>, gap: Size = 0 }

pub fn text(said: Str, style: Style = Style {}) -> Line { Line { phrases: [words(said, style)] } }

pub fn blank() -> Line { text("") }

// Each of these is a key and what it does.
pub fn keys(offered: [Str]) -> Line { Line { phrases: offered.map(key => words(key)), gap: 4 } }

fn Line.rows(self, columns: Size) -> List<List<Run>> {
  var rows = List<List<Run>>(), row = List<Run>()
  for phrase in @phrases {
    if row.is_empty() {
      row = phrase
    } else if tui.row_width(row) + @gap + tui.row_width(phrase) <= columns {
      row += after_gap(@gap, phrase)
    } else {
      rows.push(replace(edit row, phrase))
    }
  }

  rows.push(row)
  rows.flat_map(runs => if tui.row_width(runs) <= columns {
    [runs]
  } else {
    tui.wrap(runs, columns)
  })
}

// A box that's covered isn't drawn, but keeps its page.
pub fn Notice.show(self, screen: (Size, Size), is_covered: Bool = false) {
  // This keeps the first row in view. A dialog can scroll by itself, but won't say if there's more.
  ui.with_state(
    "notice",
    @heading,
    u32(0),
    kept => kept.le32(0),
    (scroll, edit kept) => kept.put_le32(scroll),
    (edit scroll) => if not is_covered { @show_page(screen, edit scroll) },
  )
}

fn Notice.show_page(self, screen: (Size, Size), edit scroll: u32) {
  columns = max(min(screen.0, full_width) - edge_columns, 1)
  rows = @lines.flat_map(line => line.rows(columns))
  room = max(screen.1 - edge_rows, 1)

  // The hint takes the last row of a page, or the heading's place if a page has just one.
  has_hint_row = 1 < room < rows.size
  height = if has_hint_row { room - 1 } else { min(room, rows.size) }
  last_top = rows.size - height
  top = min(Int(scroll), last_top)
  has_more = top < last_top
  heading = if has_more and not has_hint_row { more_below } else { @heading[..] }

  ui.dialog("notice", heading, width: :fixed(full_width), () => {
    // Pages overlap by a row, to keep the reader's place.
    step = max(height - 1, 1)
    if ui.is_pressed(:page_down) { scroll = u32(min(top + step, last_top)) }
    if ui.is_pressed(:page_up) { scroll = u32(max(top - step, 0)) }

    ui.canvas(height: :fixed(height), (edit frame) => {
      for at, runs in rows[top..top + height] { frame.put_row(0, at, runs) }
    })

    if has_hint_row {
      ui.label(if has_more { more_below } else { more_above }, style: Style { reverse: true })
    }
  })
}
