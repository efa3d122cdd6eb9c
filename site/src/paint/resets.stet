// Noticing that the browser has reset its graphics, which wipes the sheets that are painted only
// once. There are two signs of it, and each catches what the other misses:
// - A canvas on the page gets an event. That says nothing about when the sheets are wiped, since
//   the browser resets each canvas in its own time, and may reset a sheet alone.
// - A sheet's pen loses its round cap. That misses a sheet that's blanked but keeps its pen.
// site/test/graphics_reset.py has a case for each.
import browser
import ./brushes { Pen }

// How many times the browser has given one of the page's canvases its context back.
var events = 0

// Call this once for each canvas on the page.
pub fn listen_to(canvas: HTMLCanvasElement) { canvas.on_contextrestored(_ => @events += 1) }

// Some sheets that have just been painted.
pub type Watch { sheets: List<HTMLCanvasElement>, events_seen: Int }

pub fn Watch.new(sheets: List<HTMLCanvasElement>) -> Watch {
  Watch { sheets, events_seen: @events }
}

pub fn Watch.has_seen_a_reset(self) -> Bool {
  @events_seen != resets.events or @sheets.any(sheet => sheet.get_context("2d")?.line_cap != :round)
}

// Not every browser can be asked.
pub fn can_draw(pen: Pen) -> Bool {
  not (pen.is_context_lost() catch _ { false })
}
