// Writes the map as Esri ASCII grids, for a GIS.
import io
import parallel
import ./frame { Frame }
import ./threshold { Band, Threshold }

pub type Quantity = band | rain

const no_data = "-9999"
const cells_per_job = 1 << 15
const jobs_per_batch = 64

table band_code(band: Band) -> Str {
  :always_unstable => "1"
  :up_to_10        => "2"
  :up_to_25        => "3"
  :up_to_50        => "4"
  :up_to_100       => "5"
  :up_to_200       => "6"
  :over_200        => "7"
  :always_stable   => "8"
  :unknown         => no_data
}

pub fn write(quantity: Quantity, whole: Frame, solved: [Threshold], add: fn([u8]) fails io.Error) {
  add(whole.header(no_data))
  job_count = solved.size.ceil_div(cells_per_job)
  for first_job in 0..job_count by jobs_per_batch {
    pieces = parallel.filled_by(min(jobs_per_batch, job_count - first_job), job => {
      first = (first_job + job) * cells_per_job
      piece(
        quantity,
        solved[first..].first_items(cells_per_job),
        first % whole.columns,
        whole.columns,
      )
    })

    for text in pieces { add(text) }
  }
}

fn piece(quantity: Quantity, cells: [Threshold], first_column: Int, columns: Int) -> Text {
  var text = "", column = first_column
  for cell in cells {
    match quantity {
      :band => text.add(band_code(cell.band()))
      :rain => add_rain(edit text, cell)
    }

    column += 1
    if column == columns { column = 0 }
    text.push(if column == 0 { '\n' } else { ' ' })
  }

  text
}

fn add_rain(edit text: Text, cell: Threshold) {
  match cell.class() {
    :always_unstable => text.add("0")
    :rain_dependent => text.add("{cell.rain}")  // Rounding could take it into another band.
    :always_stable => text.add("-1")
    :unknown => text.add(no_data)
  }
}
