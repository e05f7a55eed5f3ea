// Sorts points into groups that are joined by sides or corners.

import ./grid { Point, Rect }

// `numbers` says which group each point is in.
pub data Groups { members: List<List<Point>>, numbers: Map<Point, Int> }

// The groups are in the order of their first points.
pub fn Groups.new(points: [Point]) -> Groups {
  wanted = Set.of(points)
  var members = List<List<Point>>(), numbers = Map<Point, Int>()
  for start in points {
    if numbers.has(start) { continue }
    var group: List<Point> = [start], done = 0
    numbers[start] = members.size
    while done < group.size {
      Rect.square(group[done], 1).widened(1).each_point(near => {
        if not wanted.has(near) or numbers.has(near) { return }
        numbers[near] = members.size
        group.push(near)
      })

      done += 1
    }

    members.push(group)
  }

  Groups { members, numbers }
}

pub fn Groups.group_of(self, at: Point) -> List<Point>? { @members[try @numbers.get(at)] }
