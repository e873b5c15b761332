// The made-up province of Aldermere.

// `column` and `row` place a seat on the map, where each seat is two columns wide.
pub data Place { name: Text, column: Int, row: Int }

pub const places: List<Place> = [
  Place { name: "Skarrow", column: 1, row: 0 },
  Place { name: "High Fell", column: 3, row: 0 },
  Place { name: "Tern Bay", column: 0, row: 1 },
  Place { name: "Ashcombe", column: 2, row: 1 },
  Place { name: "Ironvale", column: 4, row: 1 },
  Place { name: "Eastmoor", column: 6, row: 1 },
  Place { name: "Larkfield", column: 1, row: 2 },
  Place { name: "Old Alder", column: 3, row: 2 },
  Place { name: "Millrace", column: 5, row: 2 },
  Place { name: "Saltings", column: 0, row: 3 },
  Place { name: "Wyeford", column: 2, row: 3 },
  Place { name: "Kingsmead", column: 4, row: 3 },
  Place { name: "Dunmarsh", column: 6, row: 3 },
  Place { name: "Port Ives", column: 3, row: 4 },
  Place { name: "The Ness", column: 5, row: 4 },
]

// Every seat has one district of each kind. `lean` is added to Harbor's share there, and `delay`
// is how many minutes longer it takes to count.
pub table District | voters: Int | lean: Int | delay: Int {
  town             | 13_000      | 100       | 55
  suburb           | 11_000      | 10        | 30
  village          | 8_000       | -60       | 10
  country          | 7_000       | -130      | 0
}

pub fn District.names(self) -> List<Text> {
  match self {
    :town => ["Old Town", "Dockside", "Market Cross", "College Hill", "Foundry Row"]
    :suburb => ["Elm Park", "Northgate", "New Meadows", "Southbank", "The Crescents"]
    :village => ["Little Wick", "Chapel End", "Stonebridge", "Nether Ley", "Three Wells"]
    :country => ["The Downs", "Far Acres", "Blackwood", "Long Marsh", "Crag Farms"]
  }
}

pub const first_names: List<Text> = [
  "Ada", "Amir", "Bea", "Cal", "Dara", "Elio", "Esme", "Femi", "Gus", "Hana", "Idris", "Ines",
  "Jonah", "Kaia", "Leon", "Lucia", "Mara", "Milo", "Nadia", "Noor", "Omar", "Petra", "Ravi",
  "Rosa", "Sam", "Tess", "Theo", "Uma", "Wren", "Yusuf",
]

pub const surnames: List<Text> = [
  "Abara", "Bellamy", "Castell", "Dunne", "Eklund", "Farrow", "Galloway", "Haddad", "Ibarra",
  "Jessop", "Kovac", "Lindqvist", "Marlowe", "Nakano", "Okafor", "Pryce", "Quill", "Rahman", "Sato",
  "Thorne", "Underhill", "Varga", "Whitlock", "Yardley", "Zielinski", "Moreau", "Osei", "Petrov",
  "Reyes", "Tran",
]
