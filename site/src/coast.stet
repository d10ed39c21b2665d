// The beaches that were drawn by hand, from the easiest to the hardest.
import ./beach { Beach, from_chart }
import ./game { Game }
import ./models { model_for }
import ./rack { Rack }
import ./wall { Placement }

// The seed deals the letters, and par is how many words a good player needs to keep everyone dry.
// The model is one way to do it.
pub data Site {
  name: Text,
  notice: Text,
  seed: Int,
  par: Int?,
  model: List<Placement>?,
  beach: Beach,
}

// The bare beach, with the first letters that it deals.
pub fn Site.opening_game(self) -> Game { Game(@beach, Rack(@seed)) }

pub fn site_after(site: Site) -> Site? {
  sites.get((try sites.find_where(other => other.name == site.name)) + 1)
}

pub const sites: List<Site> = [
  Site {
    name: "Bucket Cove",
    notice: "Wall off the cove from rock to rock. The first tide falls short of the tents.",
    seed: 29,
    par: 6,
    model: model_for("Bucket Cove"),
    beach: from_chart("""
      0  0  0  0  0  0  0  0  0  0  0  0  0  0  0
      1  1  1  1  1  0  0  0  0  0  1  1  1  1  1
      2  2  1  1  1  1  1  1  1  1  1  1  2  2  2
      3  3  2  2  1  1  1  1  1  1  2  2  2  3  3
      4  4  3# 2  2  1  1  1  1  2  2  3  3  3# 4
      5  5  3  3  2  2  2  2  2  2  3  3  3  4  5
      5  5  4  3  3  2  2^ 2  2  3  3  3^ 4  4  5
      5  5  4  4^ 3  3  3  3  3  3  4  4  4  5  5
      5  5  5  4  4  4  3  3  4  4  4  5  5  5  5
      5  5  5  5  5  4  4  4  4  5  5  5  5  5  5
      """),
  },
  Site {
    name: "Soggy Bottom",
    notice: "A ridge shelters the hollow, but a vowel will carry the water right over it.",
    seed: 16,
    par: 8,
    model: model_for("Soggy Bottom"),
    beach: from_chart("""
      0  0  0  0  0  0  0  0  0  0  0  0  0  0  0
      0  0  0  1  1  1  1  1  1  1  1  1  0  0  0
      0  0  1  1  2  2  3  3  3  2  2  1  1  0  0
      0  1  1  2  2  3  4  5  4  3  2  2  1  1  0
      0  1  2  2  3  3  5  5  5  3  3  3  2  1  0
      1  1  2  3  3  2  2  2  2  2  2  3  2  1  1
      1  2  2  2  2  1^ 1  1  1  1^ 2  3  2  2  1
      2  2  3  3  2  1  1  1^ 1  1  2  3  3^ 2  2
      3  3  3  4  3  2  2  2  2  2  3  4  3  3  3
      4  4  4  5  5  4  3  3  3  4  5  5  4  4  4
      """),
  },
  Site {
    name: "The Stepping Stones",
    notice: "The rocks have made a start. Corners count, so join the dots.",
    seed: 15,
    par: 8,
    model: model_for("The Stepping Stones"),
    beach: from_chart("""
      0  0  0  0  0  0  0  0  0  0  0  0  0  0  0
      1  1  1  1  1  1  1  1  1  1  1  0  0  0  0
      2  2  2  1  1  1  1  1  1  1  1  1  1  1  0
      3  3# 2  2  2  1  1# 1  1  1  1  1  1  1  1
      3  3  3  2  2  2  1  1  1^ 1  1# 1  2  2  2
      4  3  3^ 3  2  2  2  2  2  2  2  2  2  2  3#
      4  4  3  3  3  3  2  2  2  3  3  2  2^ 3  3
      5  4  4  4  4  3  3  3  3  3  3  3  3  3  4
      5  5  5  4  4  4^ 4  4  4  4  4  4  4  4  5
      5  5  5  5  5  5  5  5  4  4  5  5  5  5  5
      """),
  },
  Site {
    name: "Sea View",
    notice: "Somebody wanted to be near the water. You have three words to do something about it.",
    seed: 53,
    par: 9,
    model: model_for("Sea View"),
    beach: from_chart("""
      0  0  0  0  0  0  0  0  0  0  0  0  0  0  0
      0  1  1  1  1  1  0  0  0  0  1  1  1  1  0
      0  1  1  1  1  1  1  0  0  1  1  2  2  1  1
      1  1# 1  1^ 1  1  1  0  0  1  2  2  2  2  1
      1  2  2  2  2  2  1  1  1  1  2  3  3  2# 2
      2  2  3  3  3  2  2  1  1  2  2  3^ 3  3  3
      3  3  3^ 3  3  3  2  2  2  2  3  3  4  4  4
      4  4  4  4  4  3  3  3^ 3  3  3  4  4^ 4  5
      5  5  4  4  4  4  4  4  4  4  4  4  5  5  5
      5  5  5  5  5  5  4  4  5  5  5  5  5  5  5
      """),
  },
  Site {
    name: "Two Creeks",
    notice: "The water comes up both sides of the knoll, and your words all have to join.",
    seed: 27,
    par: 10,
    model: model_for("Two Creeks"),
    beach: from_chart("""
      0  0  0  0  0  0  0  0  0  0  0  0  0  0  0
      1  1  1  0  0  1  1  1  1  1  0  0  1  1  1
      2  2  1  1  0  1  2  2  2  1  0  1  1  2  2
      2  2  2  1  0  1  2  2^ 2  1  0  1  2  2  3
      3  2  2  1  0  1  2  3  2  1  0  1  2  3  3
      3  3  2# 1  1  1  3  4  3# 1  1  1  2  3  4
      4  3  3^ 2  1  2  3  4  3  2  1  2  3  3# 4
      4  4  3  3  2  3  3  4  3  3  2  3  3  4  4
      5  4  4  4^ 3  3  4  5  4  3  3^ 3  4  4^ 5
      5  5  5  4  4  4  5  5  5  4  4  4  5  5  5
      """),
  },
  Site {
    name: "Canute's Point",
    notice: "Sea on three sides. The last man to try words here got his feet wet.",
    seed: 39,
    par: 11,
    model: model_for("Canute's Point"),
    beach: from_chart("""
      0  0  0  0  0  0  0  0  0  0  0  0  0  0  0
      0  0  0  1  1  1  1  1  1  1  1  1  0  0  0
      0  0  1  1  1  1# 1  1  1  2  2  1  1  0  0
      0  1  1  2  2  2  1^ 2  2  2  2  2# 1  1  0
      0  1  2  2  3  3  3  3  3  3  2^ 2  2  1  0
      0  1  2# 3  3^ 4  4  5  4  3  3  2  2  1  0
      0  1  2  2  3  3  4^ 4  4  3^ 3  2  1  1  0
      0  1  1  2  2  3  3  3  3  3  2  2# 1  0  0
      0  0  1  1  1# 2  2  2  2  2  1  1  1  0  0
      0  0  0  1  1  1  1  1  1  1  1  0  0  0  0
      """),
  },
]
