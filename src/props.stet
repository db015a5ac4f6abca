// The food and the furniture.
import ./music { Tenths }

pub type ServingTime = Tenths where 5 <= it <= 25

// Each snack leaves its own trace on the fingers.
pub table Snack | serving_time: ServingTime | trace: Str {
  klepon        | 10                        | "palm sugar"
  satay         | 15                        | "peanut sauce"
  tempeh        | 5                         | "chili oil"
  lemper        | 25                        | "sticky rice"
  martabak      | 20                        | "melted chocolate"
  krupuk        | 15                        | "prawn-pink crumbs"
}

pub type Prop =
  | stool
  | ladder
  | broom
  | bucket
  | mat
  | bicycle
  | parasol
  | melon
  | bench
  | plank
  | deckchair
