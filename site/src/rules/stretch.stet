// Beats, and the stretches in which they're heard.
import json { Json }

pub const stretch_size = 12

// Every tower's pattern has begun again long before this beat.
pub const last_beat = 999_999_999_999

pub type Beat = Int where 1 <= it <= last_beat, "Enter a beat from 1 to 999,999,999,999."

pub data Stretch { key start: Beat }
pub Stretch is Json

pub fn Stretch.last(self) -> Size { @start + stretch_size - 1 }

pub fn Stretch.has(self, beat: Int) -> Bool { @start <= beat <= @last() }

// Its first and last beats, such as "1,000–1,011".
pub fn Stretch.span(self) -> Text { "{@start.with_commas()}–{@last().with_commas()}" }

pub fn Stretch.beats(self) -> List<Size> {
  claim result.size == 12
  claim every i, beat in result { beat == @start + i }

  List.filled_by(stretch_size, i => Size(@start + i))
}
