// Phrases that several screens use.
import ../../src/rows { Milepost }

pub fn place(milepost: Milepost, landowner: Str) -> Text {
  if landowner.is_empty() { "Mile {milepost}" } else { "Mile {milepost} · {landowner}" }
}
