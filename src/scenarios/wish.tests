// The tests of `wish`, `favorite` and `drop`.
import server/scenarios
import ./tool { refusal, says, with_list }

test "favorites come first, and a dropped show keeps its place" with scenarios {
  with_list(() => {
    _ = says("watched Harbor S1E2")
    expect says("drop Harbor") == "Harbor won't be planned. Your place in it is kept."
    expect refusal("drop Orbit") == "you aren't following Orbit"
    expect says("wish Moss") == "Moss is a wish. It isn't in the list, so check the spelling."
    expect says("favorite orbit") == "Orbit is a favorite."
    _ = says("wish Fern --first")
    expect says("status").ends_with("""
      Shows
        Orbit   favorite   starting at S1E1   10 left
        Fern    wish       starting at S1E1   0 left
        Moss    wish       starting at S1E1   0 left
        Harbor  unplanned  seen through S1E2  14 left
      """)
  })
}
