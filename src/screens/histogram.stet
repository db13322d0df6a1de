// How long the page's requests took, with the chosen range picked out.
import extra/term_ui as ui
import extra/tui { Frame }
import ../filter { Selection }
import ../span { Micros }
import ../units
import ./look

const height = 2
const eighths: List<Text> = [" ", "▁", "▂", "▃", "▄", "▅", "▆", "▇", "█"]

pub fn show(selection: Selection) {
  durations = selection.page_durations
  shortest = durations.first() else return
  longest = durations[durations.size - 1]

  ui.canvas(height: :fixed(height), (edit frame) => draw(edit frame, selection))
  ui.row(style: look.faint, () => {
    ui.label(units.time(shortest), width: :fill)
    ui.label("durations, on a log scale")
    ui.label(units.time(longest), align: :right, width: :fill)
  })
}

fn draw(edit frame: Frame, selection: Selection) {
  columns = buckets(selection.page_durations, frame.columns)
  tallest = columns.map(bucket => bucket.size).max() else return
  for column, bucket in columns {
    // This rounds up, so that a lone slow request still shows.
    level = (bucket.size * height * 8).ceil_div(tallest)
    too_short = bucket.partition_point(duration => duration < selection.range.low)
    is_chosen = too_short < bucket.size and selection.range.has(bucket[too_short])
    style = if is_chosen { look.filter } else { look.faint }
    for row in 0..height {
      frame.put(column, height - 1 - row, eighths[(level - row * 8).clamp(0, 8)], style)
    }
  }
}

// Splits some sorted durations into buckets that are equally wide on a log scale.
fn buckets(durations: [Micros], count: Size) -> List<[Micros]> {
  require durations.size > 0

  low = log_scale(durations[0])
  width = log_scale(durations[durations.size - 1]) - low
  var found = List<[Micros]>(), start = 0
  for at in 1..=count {
    edge = low + width * F64(at) / F64(count)
    end = if at == count {
      durations.size
    } else {
      durations.partition_point(duration => log_scale(duration) <= edge)
    }

    found.push(durations[start..end])
    start = end
  }

  found
}

fn log_scale(duration: Micros) -> F64 { (F64(Int(duration)) + 1).ln() }

test "every duration is in one bucket" {
  durations: List<Micros> = [0, 5, 50, 60, 999]
  expect buckets(durations, 3).map(bucket => bucket.size) == [2, 2, 1]
  expect buckets(durations[..1], 3).map(bucket => bucket.size) == [1, 0, 0]
}
