// The player, and every name that a robot can have. Each season deals the names out afresh.
pub table Seller | title: Str {
  you            | "You"
  acme           | "Acme"
  blotter        | "Blotter"
  cursive        | "Cursive"
  doodle         | "Doodle"
  foolscap       | "Foolscap"
  gumdrop        | "Gumdrop"
  jotter         | "Jotter"
  kraft          | "Kraft"
  legible        | "Legible"
  margin         | "Margin"
  nib            | "Nib"
  octavo         | "Octavo"
  quill          | "Quill"
  ream           | "Ream"
  serif          | "Serif"
  tally          | "Tally"
  vellum         | "Vellum"
}

// A seller's name in the middle of a sentence.
pub fn name_of(seller: Seller) -> Str {
  if seller == :you { "you" } else { seller.title }
}
