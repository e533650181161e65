// How a plumage is drawn. Where a trait takes several forms, the first that was recorded is used.
import ../rules/looks { Bill, Breast, Color, Face, Head, Tail, Wing, case_name_for }
import ../rules/plumage { Plumage }
import ../rules/traits { Standard }
import ./shapes { Paint, paint_of }

pub data Appearance {
  bill: Bill?,
  head: Head,
  face: Face,
  breast: Breast,
  wing: Wing,
  tail: Tail,
  bill_paint: Paint,
  leg_paint: Paint,
  crown_paint: Paint,
  cheek_paint: Paint,
  throat_paint: Paint,
  breast_paint: Paint,
  back_paint: Paint,
}

pub fn of(bird: Plumage) -> Appearance {
  Appearance {
    bill: Bill.from_name(form(bird, :bill_shape)),
    head: Head.from_name(form(bird, :head_shape)) else :rounded,
    face: Face.from_name(form(bird, :face)) else :plain,
    breast: Breast.from_name(form(bird, :breast_pattern)) else :plain,
    wing: Wing.from_name(form(bird, :wing_pattern)) else :plain,
    tail: Tail.from_name(form(bird, :tail_shape)) else :square,
    bill_paint: paint(bird, :bill_color),
    leg_paint: paint(bird, :leg_color),
    crown_paint: paint(bird, :crown_color),
    cheek_paint: paint(bird, :cheek_color),
    throat_paint: paint(bird, :throat_color),
    breast_paint: paint(bird, :breast_color),
    back_paint: paint(bird, :back_color),
  }
}

// The name of the case to draw, which is empty if the trait is unknown.
fn form(bird: Plumage, trait: Standard) -> Text {
  words = bird.words(trait.name)
  case_name_for(words.first() else return "")
}

fn paint(bird: Plumage, trait: Standard) -> Paint { paint_of(Color.from_name(form(bird, trait))) }
