// A set of widths, written as in `8,12-16,24`.
import ./fixed_point { Width }

// The widths are in rising order, with no repeats.
pub data Widths { list: List<Width> }

pub const usual = Widths { list: List.filled_by(31, i => Width(i + 2)) }

pub Widths is Shown, FromText {
  misfit = "must list widths from 2 to 65535, as in 8,12-16"

  fn text(self) -> Text {
    var runs = List<Text>(), start = 0
    for i, width in @list {
      if i + 1 < @list.size and @list[i + 1] == width + 1 { continue }
      runs.push(if i == start { "{width}" } else { "{@list[start]}-{width}" })
      start = i + 1
    }

    runs.join(",")
  }

  fn read(text: Str) -> Widths? {
    var chosen = Set<Width>()
    for run in text.split(',') {
      (before, after) = run.cut('-')
      first = try parse_width(before)
      last = try parse_width(after else before)
      if first > last { return none }
      for width in first..=last { chosen.add(width) }
    }

    Widths { list: chosen.keys().sorted() }
  }
}

pub fn parse_width(text: Str) -> Width? { Width.of(try text.trim().parse_digits(10)) }
