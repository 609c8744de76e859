// The species of loaf, and how to tell them apart.
import ./dough { Loaf }

pub table Family | label: Str {
  hurried        | "hurried"
  good           | "good"
  blown          | "overblown"
  monster        | "monstrous"
}

pub table Species | family: Family | title: Str                | latin: Str {
  doorstop        | :hurried       | "Lesser Doorstop"         | "Obex minor"
  brick           | :hurried       | "Common Brick"            | "Later vulgaris"
  cob             | :hurried       | "Split-sided Cob"         | "Panis impatiens"
  shiverer        | :hurried       | "Leather-backed Shiverer" | "Panis tremulus"
  cottager        | :good          | "Neat Cottager"           | "Panis modestus"
  goldcrust       | :good          | "Morning Goldcrust"       | "Panis matutinus"
  nightjar        | :good          | "Blistered Nightjar"      | "Panis hibernus"
  puffin          | :blown         | "Portly Puffin"           | "Panis inflatus"
  bittern         | :blown         | "Sour Bittern"            | "Panis acerbus"
  lingerer        | :monster       | "Hollow-crowned Lingerer" | "Cunctator cavus"
  bloomer         | :monster       | "Great Collapsed Bloomer" | "Ruina magnifica"
}

// A loaf that has met this much chill wears its winter plumage.
pub const winter_chill = 400

pub fn identify(loaf: Loaf) -> Species {
  claim (result.family == :hurried) == (loaf.rise() < 80)
  claim (result.family == :good) == (80 <= loaf.rise() < 125)
  claim (result.family == :monster) == (loaf.rise() >= 170)

  // The cold has three species of its own, and makes no difference to a doorstop or a monster.
  claim (result is :shiverer | :nightjar | :bittern)
    == (loaf.chill >= 400 and 20 <= loaf.rise() < 170)

  by_marks(loaf.rise(), loaf.chill >= winter_chill)
}

table by_marks(rise: Int, is_wintry: Bool) -> Species {
  ..20  | _     => :doorstop
  ..80  | true  => :shiverer
  ..48  | false => :brick
  ..80  | false => :cob
  ..125 | true  => :nightjar
  ..100 | false => :cottager
  ..125 | false => :goldcrust
  ..170 | true  => :bittern
  ..170 | false => :puffin
  ..230 | _     => :lingerer
  _     | _     => :bloomer
}
