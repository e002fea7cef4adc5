import ../rules/ranks { Member }
import ../rules/samples { threes }

fn list_of(names: [Str]) -> Text {
  ranks = Ranks { ..threes(), members: names.map(name => Member { name }) }
  some_of(ranks, List.filled_by(names.size, member => member))
}

test list_of {
  [""]                          => "Rank 1, file 1"
  ["", "Bob"]                   => "Rank 1, file 1 and Bob"
  ["Ann", " ", "Cy"]            => "Ann; Rank 1, file 2 and Cy"
  ["Ann", "Bob", "Cy", ""]      => "Ann; Bob; Cy and Rank 2, file 1"
  ["Ann", "Bob", "", "Dee", ""] => "Ann; Bob; Rank 1, file 3 and 2 others"
  ["Ann", "Bob", "Cy", "", ""]  => "Ann, Bob, Cy and 2 others"
  ["Ann", "Bob, Jr", "Cy"]      => "Ann, Bob, Jr and Cy"
}
