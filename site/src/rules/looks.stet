// The words for how a bird looks. They're cases rather than free text, so that each can be drawn,
// and so that "grey" can never be taken for a different color from "gray".

pub table Build | label: Str {
  songbird      | "Songbird"
  flycatcher    | "Flycatcher"
  woodpecker    | "Woodpecker"
  hawk          | "Hawk or falcon"
  shorebird     | "Shorebird"
  heron         | "Heron or egret"
  gull          | "Gull or tern"
  duck          | "Duck"
}

pub type Color =
  | black
  | gray
  | white
  | brown
  | rufous
  | buff
  | olive
  | green
  | yellow
  | orange
  | red
  | pink
  | blue

pub type Bill = straight | upturned | downcurved | conical | dagger | hooked | flat
pub type Head = rounded | peaked | crested
pub type Face = plain | eyebrow | eye_ring | eye_line | mask
pub type Breast = plain | streaked | spotted | barred
pub type Wing = plain | barred | spotted | white_patched
pub type Tail = square | rounded | notched | forked | pointed

// The word that stands for a case in a record and on a plate.
pub fn word_for(case_name: Str) -> Text { case_name.replace("_", " ") }

pub fn case_name_for(word: Str) -> Text { word.replace(" ", "_") }
