import ../rules/nests { Species, suitable_nests }
import ../rules/stacks { Stack }
import ./geometry { body_of }

test "a route runs from the water to the nest, and never through rock" {
  airways = Airways(each(Stack.arch, Stack.sisters).cliff())
  for nest in Species.all.flat_map(species => suitable_nests(airways, species)) {
    landing = body_of(nest)
    route = Route.to(airways, nest.place(), landing, 0.4) else panic("there's no route")
    expect route.at(0.0).y > sea_level and (route.at(1.0) - landing).length() < 0.01
    for step in 0..=40 {
      expect airways.cliff.at(place_under(route.at(F64(step) / 40.0))).is_open
    }
  }
}
