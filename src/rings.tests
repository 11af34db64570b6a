// Cameras whose writer keeps a fixed number of frames, while the frame rate changes.
import ./films { arrivals, healthy, holding, outline }

test "a full ring of 300 is a steady turnover, though the camera slows or speeds up" {
  rates = each([30, 15], [30, 24], [15, 30])
  expect outline(holding(arrivals(rates, start: -21_000), :oldest, _ => 300)) == healthy
}
