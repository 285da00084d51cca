// These run a little past what a calendar and a clock allow.
pub data Written {
  year: Year,
  month: Month,
  day: Day,
  hour: Hour,
  minute: Sixtieth,
  second: Sixtieth,
}

pub type Year = Int where 0 <= it <= 9999
pub type Month = Int where 0 <= it <= 13
pub type Day = Int where 0 <= it <= 32
pub type Hour = Int where 0 <= it <= 24
pub type Sixtieth = Int where 0 <= it <= 60

pub fn Written.date(self) -> Text {
  "{@year.zero_pad(4)}-{@month.zero_pad(2)}-{@day.zero_pad(2)}"
}

pub fn Written.time(self, between: Str) -> Text {
  [@hour, @minute, @second].map(part => part.zero_pad(2)).join(between)
}

fn Written.is_real(self) -> Bool {
  is_leap = @year % 4 == 0 and (@year % 100 != 0 or @year % 400 == 0)
  lengths = [31, if is_leap { 29 } else { 28 }, 31, 30, 31, 30, 31, 31, 30, 31, 30, 31]
  1 <= @month <= 12
    and 1 <= @day <= lengths[@month - 1]
    and @hour < 24
    and @minute < 60
    and @second < 60
}

test "a tag has a real date and time" (at: Written, hash: u32) {
  expect is_tag("{at.date()}_{at.time("")}_{Int(hash).hex(8)}.pdf") == at.is_real()
}

test "a tag has only the characters that one is given" (drawn: Char) {
  stem = "2020-01-01_101010_3fa9c2d1"
  for at, kind in "9999-19-39_295959_ffffffff".char_list() {
    for c in [drawn] + "0139afgAF-_+: Té".char_list() {
      fits = match kind {
        '-' | '_' => c == kind
        'f' => c is '0'..='9' | 'a'..='f'
        else => '0' <= c <= kind
      }

      if not fits { expect not is_tag("{stem[..at]}{c}{stem[at + 1..]}.pdf") }
    }
  }
}

test "a name divides where it was joined, though one piece begins with another" {
  pieces: List<Text> = ["p", "p_1", "p_1_2027-01-05", "p_"]
  (piece, tag) = (each(pieces), "2027-01-05_140309_3fa9c2d1.tar.gz")
  expect split(join(piece, tag), pieces) == (piece[..], tag)
  expect stamp_of(tag) == "2027-01-05_140309"
}

test "a file is named after a copy only if it holds that copy's piece, time and hash" {
  (time, hash) = ("2027-01-05_171000", "af658c44")
  pieces: List<Text> = ["1", "2", "d", "draft", "final draft"]
  (name, expected) = each(
    ("donedraft_{time}_{hash}.pdf", "draft"),
    ("done final draft_{time}_{hash}", "final draft"),
    ("1_{time}_{hash} (2).pdf", "1"),
    ("{hash} {time} draft.pdf", "draft"),
    ("2 - 10 marks {time}_{hash}.pdf", "2"),
    ("1_{time}_{hash}.mp2", "1"),
    ("1_2_{time}_{hash}.pdf", "1;2"),
    ("1_{time}_{hash} and 2.pdf", "1;2"),
    ("draft and final draft_{time}_{hash}.pdf", "draft;final draft"),
    ("final draft_{time}_{hash} redrafted.pdf", "final draft"),
    ("notes_{time}_{hash}.pdf", ""),
    ("Draft_{time}_{hash}.pdf", ""),
    ("draft_{time}.pdf", ""),
    ("draft_2027-01-05_171001_{hash}.pdf", ""),
  )
  expect pieces.filter(piece => is_named_after(name, piece, "{time}_{hash}.docx", pieces)).join(";")
    == expected
}
