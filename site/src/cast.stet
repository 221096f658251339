// The ten regulars, in the order of their seats. Each has a different initial, which is their key.
import ./deal { Seat }

pub type Hat = top_hat | bowler | flat_cap | boater | bun | curls | scarf | bald
pub type Feature = plain | moustache | beard | spectacles

// Their coats are dull, so that their gloves stand out.
pub table Regular | called: Str | hat: Hat | feature: Feature | skin: Literal | hair: Literal
    | coat: Literal {
  agnes  | "Agnes"  | :bun      | :spectacles | "#f2c9a6" | "#d9d4cf" | "#6d4a63"
  basil  | "Basil"  | :top_hat  | :moustache  | "#e9b48c" | "#4a2c1c" | "#3d4256"
  cora   | "Cora"   | :curls    | :plain      | "#9a623f" | "#2b1a16" | "#8a4a45"
  dudley | "Dudley" | :flat_cap | :beard      | "#f0bd9b" | "#b4562a" | "#5b5f48"
  edith  | "Edith"  | :boater   | :plain      | "#d9a276" | "#5a3320" | "#4c5a70"
  fergus | "Fergus" | :bald     | :moustache  | "#f3c3a8" | "#eee9e2" | "#70523c"
  greta  | "Greta"  | :scarf    | :plain      | "#f5d0b0" | "#d9a53f" | "#46585a"
  horace | "Horace" | :bowler   | :beard      | "#8a5636" | "#d9d4cf" | "#5c4660"
  ida    | "Ida"    | :curls    | :spectacles | "#eebf98" | "#a33f2c" | "#4f4a63"
  jasper | "Jasper" | :flat_cap | :moustache  | "#bf8557" | "#241815" | "#75484c"
}

pub fn at(seat: Seat) -> Regular { Regular.all[seat] }

pub fn name(seat: Seat) -> Text { at(seat).called }
