// The guide that someone sees on their first visit.
import ../rules/bird { BirdId }
import ../rules/guide { Guide }
import ../rules/plate { Plate }
import ./sample_birds

fn ids(names: [Text]) -> List<BirdId> {
  names.map(name => BirdId { species: sample_birds.named(name).id })
}

pub const first_guide = Guide {
  species: sample_birds.all,
  own_traits: [],
  last_id: sample_birds.all.size,
  plates: [
    Plate {
      id: 1,
      title: "Shorebirds of the Mudflats",
      bird_ids: ids(["Whimbrel", "Willet", "Greater Yellowlegs"]),
      blocks: [:silhouettes, :seasons],
    },
    Plate {
      id: 2,
      title: "White Egrets",
      bird_ids: ids(["Great Egret", "Snowy Egret", "Cattle Egret"]),
      blocks: [:silhouettes, :comparison, :seasons],
      pinned: ["bill_color"],
    },
    Plate {
      id: 3,
      title: "Hawks at the Feeder",
      bird_ids: ids(["Sharp-shinned Hawk", "Cooper's Hawk"]),
      blocks: [:silhouettes, :flight, :note],
      pinned: ["tail_shape", "length"],
      note: "Females are much larger than males, so a big Sharp-shinned comes close to a small Cooper's. Look at the tail first.",
    },
    Plate {
      id: 4,
      title: "Confusing Flycatchers",
      bird_ids: ids(["Eastern Phoebe", "Alder Flycatcher", "Willow Flycatcher"]),
      blocks: [:silhouettes, :seasons],
    },
  ],
}
