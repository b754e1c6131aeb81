// Values that several modules' tests share.
import time
import ./alerts { Alert }
import ./matchers { Matcher, Operator }

pub fn alert(labels: [(Text, Text)]) -> Alert { Alert { labels: Map.of(labels, label => label) } }

pub fn every_char() -> List<Char> {
  List.filled_by(0x110000, code => code).filter_map(code => Char.of(u32(code)))
}

// Unicode's default ignorable characters, written out so as to share nothing with the code.
pub fn is_ignorable(c: Char) -> Bool {
  code = Int(c)
  code is 0xad | 0x34f | 0x61c | 0x115f | 0x1160 | 0x17b4 | 0x17b5 | 0x180b..=0x180f
    or code is 0x200b..=0x200f | 0x202a..=0x202e | 0x2060..=0x206f | 0x3164
    or code is 0xfe00..=0xfe0f | 0xfeff | 0xffa0 | 0xfff0..=0xfff8
    or code is 0x1bca0..=0x1bca3 | 0x1d173..=0x1d17a | 0xe0000..=0xe0fff
}

pub fn matcher(name: Str, operator: Operator, value: Str) -> Matcher {
  Matcher { name, operator, value }
}

pub fn moment(text: Str) -> Moment { time.parse(text) else panic("a test's time is valid") }
