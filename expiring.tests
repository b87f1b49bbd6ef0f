fn at(seconds: Int) -> Moment { Moment.from_seconds(seconds) }

fn empty() -> ExpiringMap<Text, Int> { ExpiringMap.new() }

test "an entry is found until its deadline, and not at it" {
  var map = empty()
  map.put("invitation", 1, at(0), deadline: at(10))
  expect map.get("invitation", at(10) - 1us) == 1 and map.has("invitation", at(10) - 1us)
  expect map.get("invitation", at(10)) is none and not map.has("invitation", at(10))
  expect map.get("other", at(0)) is none
}

test "an entry with no limits stays until it's removed" {
  var map = empty()
  map.put("user", 1, at(0))
  end_of_time = at(0) + Duration.from_seconds(Int.max_value())
  expect map.remove("user", end_of_time) == 1
  expect map.get("user", end_of_time) is none
}

test "put and remove return a live value, but not a lapsed one" {
  var map = empty()
  expect map.put("a", 1, at(0), deadline: at(10)) is none
  expect map.put("a", 2, at(5), deadline: at(20)) == 1
  expect map.put("a", 3, at(20), deadline: at(30)) is none
  expect map.get("a", at(20)) == 3
  expect map.remove("a", at(30)) is none
}

test "a value can be changed in place" {
  var map = empty()
  map.put("a", 1, at(0), deadline: at(10))
  if edit map.get("a", at(5)) is some(value) { value += 1 }
  expect map.get("a", at(9)) == 2 and map.get("a", at(10)) is none
}

test "a time before the latest change counts as the time of that change" {
  var map = empty()
  map.put("a", 1, at(-20), deadline: at(-10))
  expect map.has("a", at(-15))
  map.put("b", 2, at(-10))
  expect not map.has("a", at(-15))
}
