import random
import ./trail { Spark }
import ./valley

fn touches_box(spark: Spark, center: Point, width: F64, height: F64) -> Bool {
  offset = spark.center - center
  outside = Point(max(offset.x.abs() - width / 2.0, 0.0), max(offset.y.abs() - height / 2.0, 0.0))
  outside.length() < spark.radius
}

// These sizes are taken from the painting, and not from the code that steers a trail.
fn covers_a_label(spark: Spark, villager: Villager, signs: Int) -> Bool {
  step = doorstep(villager)
  spark.center.distance_to(step + Point(-50.0, -14.0)) < 29.0 + spark.radius
    or touches_box(spark, step + Point(10.0, 18.0), 80.0, 30.0)
    or (signs > 0 and touches_box(spark, step + Point(0.0, 49.0), F64(signs) * 27.0 - 5.0, 20.0))
}

// `signs` says how many each villager knows.
fn expect_clear_trails(signs: [Int]) {
  labels = Villager.all.flat_map(villager => room_for_labels(villager, signs[Int(villager)]))
  for teller in Villager.all {
    for hearer in Villager.all.filter(other => other != teller) {
      sparks = trail_between(teller, hearer, labels).sparks()
      var last = doorstep(teller) + Point(27.0, -88.0)
      for spark in sparks {
        expect Villager.all.filter(
          villager => covers_a_label(spark, villager, signs[Int(villager)])
        ) == []
        expect 0.0 < spark.center.x < valley.size and 0.0 < spark.center.y < valley.size
        expect last.distance_to(spark.center) < 24.0
        last = spark.center
      }

      expect last.distance_to(doorstep(hearer) + Point(-12.0, -92.0)) < 24.0
    }
  }
}

test "every trail can be followed from house to house, and covers no name, face or sign" {
  expect_clear_trails(List.filled(Villager.all.size, each(0..=Sign.all.size)))
}

test "the trails are as clear when some villagers know more signs than others" {
  set_time_limit(2m)
  var rng = random.new(each(0..60))
  expect_clear_trails(Villager.all.map(_ => rng.below(Sign.all.size + 1)))
}

test "a trail that crosses the village doesn't seem to end at the house in the middle" {
  labels = Villager.all.flat_map(villager => room_for_labels(villager, 1))
  for spark in trail_between(:wren, each(Villager.odo, Villager.tobias), labels).sparks() {
    expect spark.center.distance_to(perch(:aldous)) > 36.0
  }
}
