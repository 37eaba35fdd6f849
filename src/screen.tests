// Reads a side's points off the screen.
pub fn points_of(side: Str, shown: Str) -> Int {
  shown.cut_text("{side} (").1?.cut(' ').0.to_int() else panic("no points for {side} in: {shown}")
}
