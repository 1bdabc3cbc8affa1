// The order in which a search takes the original's parts.

import ./tree { Place, Tree }

// A part of the original, with every place where it occurs.
internal data Part { value: Tree, places: List<Place> }

// The largest come first, so a part is always tried before anything inside it.
internal fn parts_of(original: Tree) -> List<Part> {
  var places_by_value = Map<Tree, List<Place>>()
  for place in original.places() {
    places_by_value.get_or_insert(original.part(place), []).push(place)
  }

  places_by_value
    .map((value, places) => Part { value, places })
    .sorted_by(part => -part.value.node_count())
}
