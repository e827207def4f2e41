// The hours of the night, and the stain that darkens with them.

pub const breakfast_time = 7 * 60

// Minutes since midnight.
pub type Minute = Int where 0 <= it <= breakfast_time

pub table Stain | from: Minute | color: Str {
  pale          | 0            | "pale orange"
  rust          | 120          | "rust red"
  dark          | 240          | "nearly black"
}

pub fn stain_at(now: Minute) -> Stain {
  if now >= Stain.dark.from { :dark } else if now >= Stain.rust.from { :rust } else { :pale }
}

// The night stops at breakfast, however long the last thing took.
pub fn after(now: Minute, minutes: Size) -> Minute { min(now + minutes, breakfast_time) }

pub fn on_the_clock(now: Minute) -> Text {
  hour = if now < 60 { 12 } else { now / 60 }
  "{hour}:{(now % 60).zero_pad(2)}"
}

pub proof fn the_stain_never_fades(earlier: Minute, later: Minute) {
  require earlier <= later
  claim Int(stain_at(earlier)) <= Int(stain_at(later))
}

expect [0, 119, 120, 239, 240].map(now => stain_at(now)) == [:pale, :pale, :rust, :rust, :dark]
expect on_the_clock(5) == "12:05" and on_the_clock(250) == "4:10"
expect after(415, 10) == breakfast_time
