// The units that a pack code can name, and how buyers spell them.

// What a unit measures. The base units are the gram, the milliliter and the piece.
pub type Dimension = weight | volume | count

// Ten places hold each legal definition below exactly.
pub type Factor = Decimal(10)

// A unit's name is its house spelling. The volumes are US measures.
pub table Unit | dimension: Dimension | base_units: Factor {
  g            | :weight              | 1
  kg           | :weight              | 1000
  wtoz         | :weight              | 28.349523125
  lb           | :weight              | 453.59237
  ml           | :volume              | 1
  cl           | :volume              | 10
  l            | :volume              | 1000
  floz         | :volume              | 29.5735295625
  pt           | :volume              | 473.176473
  qt           | :volume              | 946.352946
  gal          | :volume              | 3785.411784
  ct           | :count               | 1
  dz           | :count               | 12
}

// A unit as a code gives it. It takes an ingredient's details to settle the last two.
pub type WrittenUnit =
  | clear(Unit)
  | ounce  // "oz", which may be a weight or a volume
  | bare   // no unit at all

// Reads any spelling of a unit. Capitals, spaces and periods don't matter, as in "Fl. Oz.".
pub fn WrittenUnit.read(spelling: Str) -> WrittenUnit? {
  word = spelling.lower_ascii().replace(".", "").replace(" ", "")
  match word {
    "" => :bare
    "oz" => :ounce
    "gm" | "gram" | "grams" => :clear(:g)
    "kgs" | "kilo" | "kilos" => :clear(:kg)
    "lbs" | "#" => :clear(:lb)
    "ozwt" => :clear(:wtoz)
    "lt" | "ltr" => :clear(:l)
    "ea" | "each" | "pc" | "pcs" => :clear(:ct)
    "doz" | "dozen" => :clear(:dz)
    else => :clear(try Unit.from_name(word))
  }
}

pub fn WrittenUnit.spelling(self) -> Text {
  match self {
    :clear(unit) => unit.name
    :ounce => "oz"
    :bare => ""
  }
}
