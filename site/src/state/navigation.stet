// Which part of the page is open.

pub table Section | label: Str {
  street          | "Street"
  lanterns        | "Lanterns"
  compare         | "Compare"
  report          | "Report"
}

pub var section = Section.compare

pub fn open(next: Section) { @section = next }
