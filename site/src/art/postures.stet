// The pose in which each build of bird is drawn. They all face left. The numbers have no unit,
// since a figure is resized to its species' length.
import ../rules/looks { Bill, Build }
import ./geometry { Axis, Point, at, points }

pub type Perch = ground | twig | trunk

pub data Posture {
  // The head, neck and body are one curve through these points.
  outline: List<Point>,
  head: Point,
  head_radius: F64,
  // A bird is measured laid straight, so its length follows these bends from the bill to the tail.
  bends: List<Point> = [],
  bill: Axis,
  usual_bill: Bill,
  back: Axis,
  breast: Axis,
  wing: Axis,
  tail: Axis,
  hip: Point,
  heel: Point,
  foot: Point,
  perch: Perch = :ground,
}

pub fn of(build: Build) -> Posture {
  match build {
    :songbird => songbird
    :flycatcher => flycatcher
    :woodpecker => woodpecker
    :hawk => hawk
    :shorebird => shorebird
    :heron => heron
    :gull => gull
    :duck => duck
  }
}

// The length from the base of the bill to the tip of the tail.
pub fn Posture.body_length(self) -> F64 {
  var length = 0.0, last = @bill.from
  for point in @bends {
    length += last.distance(point)
    last = point
  }

  length + last.distance(@tail.to)
}

fn axis(ends: Str, width: F64) -> Axis {
  [from, to] = points(ends) else panic("an axis has two ends")
  Axis { from, to, width }
}

const songbird = Posture {
  outline: points(
    "10,18 13,11 21,8.5 29,11.5 35,18 46,23 59,31 70,39 74,43 70,47 58,51 44,55 30,52 19,43 14,32 10.5,24"
  ),
  head: at(20, 20),
  head_radius: 11,
  bill: axis("11,20.5 3,21", 5),
  usual_bill: :conical,
  back: axis("22,14 90,48", 25),
  breast: axis("18,32 48,54", 17),
  wing: axis("29,28 77,47", 19),
  tail: axis("66,41 103,55", 10),
  hip: at(45, 51),
  heel: at(48, 58),
  foot: at(41, 68),
  perch: :twig,
}

const flycatcher = Posture {
  outline: points(
    "10.5,14 13,7 21,4 29,8 33,17 41,26 48,39 53,53 55,60 50,61 40,60 27,55 17,44 13,30 11.5,20"
  ),
  head: at(20, 15),
  head_radius: 10,
  bends: points("22,20"),
  bill: axis("11.5,15 3.5,15.3", 4.5),
  usual_bill: :straight,
  back: axis("24,8 60,68", 24),
  breast: axis("16,27 34,58", 16),
  wing: axis("27,24 55,67", 18),
  tail: axis("49,53 68,89", 9),
  hip: at(33, 55),
  heel: at(35, 60),
  foot: at(29, 65),
  perch: :twig,
}

const woodpecker = Posture {
  outline: points(
    "14.5,11 18,4.5 26,3 33,8 35,17 39,28 41,42 37,58 29,72 24,72 19,62 14,48 14,35 17,25 15,17"
  ),
  head: at(24, 13),
  head_radius: 10,
  bends: points("25,19 28,58"),
  bill: axis("15.5,13 5,11.5", 3.8),
  usual_bill: :dagger,
  back: axis("38,12 33,82", 20),
  breast: axis("19,28 21,66", 13),
  wing: axis("31,26 29,80", 20),
  tail: axis("28,65 12,96", 10),
  hip: at(21, 54),
  heel: at(15, 56),
  foot: at(9, 49),
  perch: :trunk,
}

const hawk = Posture {
  outline: points(
    "12,9 15,4 22,2.5 28.5,6 31,14 38,22 44,36 47,52 48,64 42,66 33,62 22,54 14,40 12,27 13.5,19 12,14"
  ),
  head: at(20, 11),
  head_radius: 8.5,
  bends: points("21,15"),
  bill: axis("13,11 7,12.5", 4.6),
  usual_bill: :hooked,
  back: axis("25,5 52,72", 20),
  breast: axis("16,21 31,61", 17),
  wing: axis("26,19 53,77", 21),
  tail: axis("42,58 55,102", 12),
  hip: at(28, 55),
  heel: at(29, 63),
  foot: at(25, 72),
  perch: :twig,
}

const shorebird = Posture {
  outline: points(
    "14,10 16,5 21,3.5 26,6.5 28,14 31,21 40,24 54,26 68,33 80,39 80,42 68,46 54,52 40,52 27,46 20,36 19,25 18.5,17 15,13.5"
  ),
  head: at(20.5, 10),
  head_radius: 6.5,
  bends: points("22,13 31,30"),
  bill: axis("15,11.3 -2,15.5", 3.4),
  usual_bill: :straight,
  back: axis("24,18 92,40", 22),
  breast: axis("19,22 42,52", 16),
  wing: axis("31,31 89,39", 18),
  tail: axis("73,39 89,43", 6),
  hip: at(48, 49),
  heel: at(51, 65),
  foot: at(48, 82),
}

const heron = Posture {
  outline: points(
    "17,6 20,3 25,2.8 29,6 30,12 27,20 25,27 28,32 36,32 47,36 58,46 66,58 64,61 52,60 39,56 28,48 20,38 18,28 21,19 24,13 22,10.8 17.5,9"
  ),
  head: at(22.5, 7),
  head_radius: 4.6,
  bends: points("27,9 21,29 35,43"),
  bill: axis("18,7.3 4,9", 3),
  usual_bill: :dagger,
  back: axis("30,28 74,62", 18),
  breast: axis("21,31 42,56", 11),
  wing: axis("32,37 69,63", 17),
  tail: axis("60,55 71,66", 6),
  hip: at(45, 56),
  heel: at(47, 76),
  foot: at(44, 97),
}

const gull = Posture {
  outline: points(
    "10.5,13 13.5,7 20,5 26.5,8.5 30,16 38,20 52,22 66,27 76,31 75,35 62,39 46,44 30,43 18,36 14,26 13,19 11,16.5"
  ),
  head: at(18.5, 13),
  head_radius: 8,
  bill: axis("11.5,14.5 -1,16.5", 3.8),
  usual_bill: :dagger,
  back: axis("28,21 78,27", 15),
  breast: axis("16,24 42,44", 14),
  wing: axis("27,28 95,26", 16),
  tail: axis("70,32 93,34", 7),
  hip: at(42, 41),
  heel: at(43, 47),
  foot: at(42, 54),
}

const duck = Posture {
  outline: points(
    "11,13 14,5 21,2.5 28,6 30,14 29,23 35,27 48,25 64,27 78,32 85,35 82,41 70,49 50,54 28,51 16,44 14,35 18,26 17,20.5 12,18"
  ),
  head: at(20.5, 12),
  head_radius: 9.5,
  bends: points("22,15 30,35"),
  bill: axis("11.5,15 -2,19.5", 6),
  usual_bill: :flat,
  back: axis("30,29 92,33", 20),
  breast: axis("15,35 56,52", 15),
  wing: axis("33,35 85,31", 17),
  tail: axis("78,38 95,32", 8),
  hip: at(52, 51),
  heel: at(54, 57),
  foot: at(51, 64),
}
