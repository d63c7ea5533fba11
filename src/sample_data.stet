// A made-up book, for a store near Nantes. The phone numbers are from the range that France keeps
// for fiction.
import ../share/prices { Price }
import ../share/stages { Stage }
import ../share/weekly { Crates }

pub table Farm | title: Str                   | town: Str                   | distance: Int | contact: Str {
  bel_air      | "Ferme de Bel-Air"           | "Carquefou"                 | 9             | "Hélène Guérin"
  loire        | "Serres de la Loire"         | "Saint-Julien-de-Concelles" | 16            | "Marc Bouyer"
  coteaux      | "Les Coteaux Rouges"         | "Vallet"                    | 27            | "Inès Moreau"
  moulin       | "Jardins du Moulin"          | "Clisson"                   | 31            | "Paul Rineau"
  retz         | "Maraîchers du Pays de Retz" | "Machecoul"                 | 38            | "Yann Le Gall"
  sables       | "GAEC des Sables"            | "Saint-Brevin"              | 54            | "Claire Padioleau"
  erdre        | "Vergers de l'Erdre"         | "Nort-sur-Erdre"            | 29            | "Luc Ménard"
  goulaine     | "Potager de Goulaine"        | "Haute-Goulaine"            | 12            | "Samira Benali"
  chenes       | "Clos des Trois Chênes"      | "Ancenis"                   | 41            | "Odile Terrien"
  lac          | "Primeurs de Grand-Lieu"     | "Saint-Philbert"            | 24            | "Théo Garnier"
}

// `starts` is the number of the season's first week.
pub table Produce | title: Str        | crate: Str           | starts: Int | weeks: Int | peak: Crates {
  strawberries    | "Strawberries"    | "8 punnets of 250 g" | 14          | 24         | 120
  asparagus       | "White asparagus" | "5 kg"               | 12          | 12         | 45
  tomatoes        | "Tomatoes"        | "6 kg"               | 22          | 20         | 150
  apples          | "Apples"          | "13 kg"              | 35          | 34         | 70
  leeks           | "Leeks"           | "10 kg"              | 38          | 30         | 60
  mache           | "Lamb's lettuce"  | "1 kg"               | 42          | 25         | 80
}

// `after` counts weeks from the start of the season, and `said` is the note of the latest talk.
pub data Harvest {
  farm: Farm,
  after: Int,
  weeks: Int,
  peak: Crates,
  price: Price,
  stage: Stage,
  said: Text,
}

fn harvest(
  farm: Farm,
  timing: (Int, Int),
  peak: Crates,
  price: Price,
  stage: Stage,
  said: Str,
) -> Harvest {
  Harvest { farm, after: timing.0, weeks: timing.1, peak, price, stage, said }
}

pub fn Produce.harvests(self) -> List<Harvest> {
  match self {
    :strawberries => [
      harvest(:bel_air, (0, 12), 75, 17.50, :signed, "Gariguette, picked the same morning."),
      harvest(:goulaine, (4, 12), 60, 16.00, :signed, "Delivers on Tuesdays and Fridays."),
      harvest(:loire, (4, 9), 200, 13.50, :negotiating, "Plenty in May, and keen to sell it all."),
      harvest(
        :coteaux,
        (13, 11),
        85,
        19.00,
        :ready,
        "Mara des Bois until September. Price agreed.",
      ),
      harvest(:moulin, (11, 9), 60, 18.00, :contacted, "Wants to see our delivery hours first."),
      harvest(:sables, (0, 6), 50, 21.00, :to_approach, ""),
      harvest(:chenes, (15, 9), 60, 18.50, :refused, "Sells everything at the Ancenis market."),
    ]
    :asparagus => [
      harvest(:sables, (0, 12), 45, 42.00, :signed, "The same terms as last year."),
      harvest(:retz, (3, 6), 30, 39.00, :to_approach, ""),
    ]
    :tomatoes => [
      harvest(:loire, (0, 14), 130, 12.00, :signed, "From unheated glasshouses."),
      harvest(:moulin, (10, 10), 70, 15.50, :negotiating, "Old varieties. Wants crates returned."),
      harvest(:lac, (5, 7), 160, 11.00, :contacted, "Only sells by the pallet."),
      harvest(:goulaine, (15, 5), 40, 14.00, :to_approach, ""),
    ]
    :apples => [
      harvest(:erdre, (0, 25), 70, 19.50, :signed, "Their cold store empties in February."),
      harvest(:chenes, (18, 16), 45, 22.00, :ready, "Keeps Goldrush until April."),
      harvest(:coteaux, (2, 10), 40, 18.00, :refused, "Under contract to a cider maker."),
    ]
    :leeks => [
      harvest(:retz, (0, 21), 55, 14.00, :signed, "Washed and trimmed."),
      harvest(:lac, (16, 12), 40, 15.00, :negotiating, "Can lift in frost, for a little more."),
      harvest(:bel_air, (22, 8), 20, 16.00, :to_approach, ""),
    ]
    :mache => [
      harvest(:lac, (0, 25), 60, 6.50, :signed, "Grown on sand, under tunnels."),
      harvest(:goulaine, (8, 17), 30, 7.00, :contacted, "Will know more after the next sowing."),
    ]
  }
}
