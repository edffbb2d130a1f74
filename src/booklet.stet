// The one file that a judge prints, where each poem starts a new page under its number.
import ./copies
import ./register { Released }
import ./screening

pub const file_name = "booklet.txt"

const page_break = "\n\u{c}"

fn heading(number: Int) -> Text { "poem-{number}\n\n" }

// Anything but plain text could garble the other poems on a printer.
fn body(poem: Released) -> List<u8> {
  if screening.is_plain_text(poem.text) {
    poem.text
  } else {
    "See {copies.copy_name(poem.number)}\n".into_bytes()
  }
}

pub fn compose(poems: [Released]) -> List<u8> {
  poems.map(poem => concat([heading(poem.number), body(poem)])).join(page_break)
}
