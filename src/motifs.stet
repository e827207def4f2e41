import ./cast { Man }

// The pictures on her hands. Each is a memory, which stars `relative` on the nights when it doesn't
// star the groom.
pub table Motif | relative: Man | place: Str {
  peacock       | :father       | "left palm"
  mango         | :grandfather  | "right palm"
  bicycle       | :brother      | "left wrist"
  kite          | :brother      | "right forefinger"
  umbrella      | :father       | "left thumb"
  train         | :grandfather  | "right wrist"
  key           | :brother      | "left ring finger"
  radio         | :grandfather  | "back of the right hand"
  moon          | :father       | "back of the left hand"
  fish          | :brother      | "right thumb"
}
