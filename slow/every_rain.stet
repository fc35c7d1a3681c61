// Compares the SIMD text with the library's for every float that gets a slot, and some beyond.
//
//     stet build slow/every_rain.stet && tmp/every_rain
import parallel
import /src/rain_text { Speller }
import /src/threshold { Threshold }

const cells_per_job = 4096

fn is_right(first_bits: Int) -> Bool {
  cells = List.filled_by(cells_per_job, i => Threshold { rain: F32.from_bits(u32(first_bits + i)) })
  var speller = Speller(), out = List.filled(cells.size * rain_text.max_cell_bytes, u8(0))
  end = speller.write(cells, edit out, 0)
  out[..end] == cells.map(cell => rain_text.text(cell) + " ").join("").bytes
}

fn main() -> u8 {
  (first, last) = (Int(F32(0.0005).bits()), Int(F32(20_000).bits()))
  jobs = (last - first) / cells_per_job
  wrong = parallel.filled_by(jobs, job => Int(not is_right(first + job * cells_per_job))).sum()
  Console.print("{wrong} of {jobs} stretches of {cells_per_job} floats differ")
  if wrong == 0 { 0 } else { 1 }
}
