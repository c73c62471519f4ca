// How heights and positions are written for people.
import ./rules/outlook { Gap }
import ./rules/sheet { Height }
import ./rules/zones { Border }

// A height in meters, to the centimeter, as in "1.50".
pub fn figure(height: Int) -> Text {
  "{if height < 0 { "−" } else { "" }}{height.abs() / 100}.{(height.abs() % 100).zero_pad(2)}"
}

pub fn meters(height: Int) -> Text { "{figure(height)} m" }

// A contour's height has no needless zeros, as in "2 m" or "1.5 m".
pub fn round_meters(height: Height) -> Text {
  full = figure(height)
  "{full.strip_suffix(".00") else full.strip_suffix("0") else full} m"
}

expect [0, 5, -35, 1050].map(it => meters(it)) == ["0.00 m", "0.05 m", "−0.35 m", "10.50 m"]
expect [0, 150, -125, 1000].map(it => round_meters(it)) == ["0 m", "1.5 m", "−1.25 m", "10 m"]

// Why a spot is flagged.
pub fn conflict(border: Border) -> Text {
  match border.side {
    :uphill => "too low to be uphill of the {round_meters(border.height)} line"
    :downhill => "too high to be downhill of the {round_meters(border.height)} line"
  }
}

// Gaps are lettered from A, and after Z from A2.
pub fn gap_letter(position: Size) -> Text {
  letter = Char(u8(65 + position % 26))
  if position < 26 { "{letter}" } else { "{letter}{position / 26 + 1}" }
}

// The letter of the gap that lets the water in to a house, if one does.
pub fn gap_name_for(house: Size, gaps: [Gap]) -> Text? {
  gaps.find_where(gap => gap.houses.has(house)).map(gap => gap_letter(gap))
}

expect [gap_letter(0), gap_letter(25), gap_letter(26)] == ["A", "Z", "A2"]
