import /test/sample_rings { path }
import ./model { Fiber }
import ./occupancy { Direction }

fn ring_of(lightpaths: [Lightpath]) -> Ring {
  Ring(Occupancy { nodes: 5, channels: 4, lightpaths: copy lightpaths })
}

test "two lightpaths on one channel are accepted just when their links differ" {
  (a_from, a_to, b_from, b_to) = (each(1..=5), each(1..=5), each(1..=5), each(1..=5))
  if a_from == a_to or b_from == b_to { return }
  for a_way in Direction.all {
    for b_way in Direction.all {
      (a, b) = (path("a", a_from, a_to, 2, a_way), path("b", b_from, b_to, 2, b_way))
      var fiber = Fiber(5)
      if fiber.light(a, 2) and fiber.light(b, 2) {
        expect ring_of([a, b]).lightpaths == [a, b]
      } else {
        expect ring_of([a, b]) fails :clash(1, 0, link)
          and model.links_of(5, a).has(link)
          and model.links_of(5, b).has(link)
      }
    }
  }
}

test "a lightpath has to fit the ring" {
  expect ring_of([path("a", 1, 2, 1), path("b", 2, 6, 1)]) fails :no_such_node(1)
  expect ring_of([path("a", 6, 2, 1)]) fails :no_such_node(0)
  expect ring_of([path("a", 3, 3, 1)]) fails :same_endpoints(0)
  expect ring_of([path("a", 1, 2, 5)]) fails :no_such_channel(0)
}

test "no two lightpaths may have the same id, however far apart they are" {
  expect ring_of([path("a", 1, 2, 1), path("b", 2, 3, 1), path("a", 3, 4, 2)]) fails :duplicate_id(
    2
  )
  expect ring_of([path("a", 1, 2, 1), path("A", 2, 3, 1)]).lightpaths.size == 2
}
