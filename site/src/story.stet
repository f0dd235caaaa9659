// What the page says when an expedition is over.
import ./rules/verdict { Verdict, allowance }

pub fn headline(verdict: Verdict) -> Text {
  if verdict.rating == :wrong {
    return "The sled was lost in {verdict.sled_year}, not {verdict.answer}."
  }

  "Yes, the sled was lost in {verdict.sled_year}."
}

pub fn reason(verdict: Verdict) -> Text {
  cores = verdict.cores.with_noun("core", "cores")
  match verdict.rating {
    :wrong => "You were {(verdict.answer - verdict.sled_year).abs().with_noun("year", "years")} out. Your cores now lie at their true years."
    :guessed => "A good guess! An unbroken bridge would have proved it."
    :bridged =>
      "You bridged it with {cores}. Do it with {verdict.par + allowance} for the third star."
    :thrifty => "You bridged it with {cores}, where par is {verdict.par}."
  }
}

const cargoes: List<Text> = [
  "Under its tarpaulin is a sack of mail. The top letter begins, “Home by spring.”",
  "It holds a surveyor's notebook, with a half-finished map of these two glaciers.",
  "Lashed to it is an accordion. Thawed out, it still has most of its notes.",
  "It carries eleven tins of peaches, and no can opener.",
  "On it lies an ice drill much like yours. Somebody else was counting stripes.",
  "There's a camera in its bag, and the last picture is of nine dogs asleep in the sun.",
  "It holds a chess set, with the pieces frozen in the middle of a game. White was winning.",
  "A red mitten is tied to its handle. You write to the address that's stitched inside.",
]

pub fn cargo(valley_number: Int) -> Text { cargoes[(valley_number - 1) % cargoes.size] }
