import server/scenarios
import ./scene { with_server }

test "a page has 1 to 200 items" with scenarios {
  with_server(() => {
    kai = scene.home().kai
    for list in ["/disputes", "/notices", "/apartments"] {
      for (limit, status) in [(0, 400), (200, 200), (201, 400)] {
        expect kai.get("{list}?limit={limit}").status() == status
      }
    }
  })
}
