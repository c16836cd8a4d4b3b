// An ENVI image that has each listed site's number on its forest, and 0 elsewhere.
import cores
import ./change { Verdict }
import ./envi { Header, SampleType }
import ./ground { Span }
import ./kept_rows { Row }
import ./output { Draft }
import ./rectangle { Rectangle }

pub const pixel_bytes = SampleType.unsigned32.bytes

pub fn header_text(source: Header) -> Text {
  extras: List<(Str, Text)> = [("file type", "ENVI Standard"), ("band names", "\{site}")]
  source.in_same_place(1, :unsigned32).format(extras)
}

// A core takes about this many pixels at a time.
const job_size = 1 << 18

pub fn write(source: Header, rows: [Row], lines: [List<Span>], draft: Draft) {
  row_bytes = source.width * pixel_bytes
  jobs = Rectangle.whole(source).cut(job_size.ceil_div(source.width))
  _ = cores.map(jobs, job => {
    var bytes = List.filled(job.row_count * row_bytes, u8(0))
    for y in job.first_row..job.end() {
      encode(rows[y].verdicts, lines[y], edit bytes.chunk(y - job.first_row, row_bytes))
    }

    draft.write_at(job.first_row * row_bytes, bytes)
  })
}

// `bytes` has to start as zeros.
simd fn encode(verdicts: [Verdict], line: [Span], edit bytes: [u8]) {
  require bytes.size == verdicts.size * pixel_bytes

  for span in line {
    for column in Int(span.start)..span.end {
      bytes.store_le32(
        column * pixel_bytes,
        if verdicts[column].was_forest() { span.site } else { 0 },
      )
    }
  }
}
