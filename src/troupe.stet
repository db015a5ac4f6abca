// The people of the troupe.
import ./music { Tenths }

pub type Stride = Tenths where 3 <= it <= 7

// A stride is how long one tiptoed pace takes.
pub table Person | called: Str | title: Str | instrument: Str | stride: Stride {
  karto          | "Karto"     | "Mbah"     | "gong"          | 7
  sri            | "Sri"       | "Bu"       | "kenong"        | 3
  joko           | "Joko"      | "Mas"      | "kempul"        | 4
  ratna          | "Ratna"     | "Mbak"     | "suling"        | 5
  harjo          | "Harjo"     | "Pak"      | "rebab"         | 6
  endang         | "Endang"    | "Bu"       | "gambang"       | 5
  dimas          | "Dimas"     | "Dik"      | "bonang"        | 4
  wulan          | "Wulan"     | "Mbak"     | "siter"         | 5
  tari           | "Tari"      | "Bu"       | "drums"         | 5
  darmo          | "Darmo"     | "Ki"       | "puppets"       | 5
}

// These two never have their hands free, so they're witnesses and not suspects.
pub const drummer: Person = :tari
pub const puppeteer: Person = :darmo

pub fn Person.full_name(self) -> Text { "{@title} {@called}" }
